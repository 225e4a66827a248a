// What a volunteer has seen of one detail, which decides whether the server accepts their presses.
// `calls.deciding_on` wouldn't do, since that forgets someone else's change after ten minutes, and
// a volunteer can be on hold for longer.
import calls { Seen }
import router
import ../../share/details { Detail }
import ../../src/call_sheet { SeenDetail }
import ../../src/pantry { Revision }

// A volunteer who is `behind` has been shown a change, and hasn't yet said that they've seen it.
// They stay behind even if a restore undoes that change, since they may have read it out.
type Sighting = saw(Revision) | behind

// Back and Forward can draw a sheet as it was left, and then start it over when newer details come.
// A view's own vars don't outlast that, so each sighting is kept here too, by pantry and detail.
var remembered = Map<(Text, Detail), Sighting>()

// `shown` is the detail that's on the screen now.
pub helper sighting_of(shown: SeenDetail) {
  var sighting = on_arrival(shown)
  pub live is_behind = @sighting != :saw(shown.revision)

  // This goes with each press.
  // allow(unchecked-edit): a refresh never brings this up to date, and only `catch_up` does.
  pub live seen = Seen.of(SeenDetail { ..shown, revision: revision_to_send(@sighting) })

  // The volunteer has either said that they've seen this, or saved it themselves.
  pub fn catch_up(latest: SeenDetail) { @sighting = :saw(latest.revision) }

  task keep_track {
    restart on shown, @sighting

    if @is_behind { @sighting = :behind }
    @remembered[(shown.pantry_id, shown.detail)] = @sighting
  }
}

fn on_arrival(shown: SeenDetail) -> Sighting {
  if router.arrival is :back_forward
      and @remembered.get((shown.pantry_id, shown.detail)) is some(earlier) {
    copy earlier
  } else {
    :saw(shown.revision)
  }
}

// Every press has to name a revision, and a restore could make any real one current again. No
// detail ever has this one, since their numbers start at 1, so the server always refuses it.
const no_revision = Revision { number: 0, change_id: "" }

fn revision_to_send(sighting: Sighting) -> Revision {
  match sighting {
    :saw(revision) => revision
    :behind => no_revision
  }
}
