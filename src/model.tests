// Plays generated steps on the real server and on a plain model that's written from NOTES.md, and
// compares what they say after each one. The proofs are each about one call, and this is about how
// the calls fit together.
import calls { Edit, Seen }
import server/scenarios { TestClient, anonymous, kill, start, wait }
import ../share/details { Detail, Value }
import ../share/freshness { TrustPeriods }
import ../share/hours { Weekday, opening }
import ./account { joined, signed_in }
import ./call_list
import ./call_sheet { SeenDetail, look }
import ./directory
import ./history { Event }
import ./main { play }
import ./pantries { Profile, add_pantry, neighborhood_id }
import ./pantry { PantryName }
import ./policy { set_policy }
import ./reports

type Name = abbey | bethel | canal
type Place = east | west
type Days = Int where 1 <= it <= 3

// With `is_behind`, the volunteer goes by a sheet that they opened at the last `open_sheets`.
type Step =
  | confirm(Name, Detail, is_behind: Bool)
  | correct(Name, Detail, is_behind: Bool)
  | doubt(Name, Detail, is_behind: Bool)
  | open_sheets
  | report(Name, Detail)
  | take_off_or_put_back(Name)
  | move(Name)
  | set_periods(hours: Days, address: Days, phone: Days)
  | wait_eight_hours(times: Days)
  | restart

type Steps = List<Step> where it.size <= 24

// ## The model

// A time is the whole hours that have been waited, and then the number of the step.
type Time = (Int, Int)

// Each detail has two values, and a correction goes from one to the other.
data ModelDetail {
  is_second: Bool = false,
  confirmed: Time?,
  is_reported: Bool = false,
  has_changed: Bool = false,
}

data ModelPantry {
  name: Name,
  place: Place,
  details: List<ModelDetail>,
  is_retired: Bool = false,
  history: List<Event> = [],
}

data Model { pantries: List<ModelPantry>, days: List<Int> = [30, 180, 90], hour: Int = 0 }

fn value_for(detail: Detail, is_second: Bool) -> Value {
  match detail {
    :hours => :hours([opening(if is_second { :friday } else { :monday }, "09:00", "12:00")])
    :address => :address(if is_second { "9 Elm St" } else { "12 Mill St" })
    :phone => :phone(if is_second { "555-0199" } else { "555-0100" })
  }
}

// Whether a detail has been confirmed, and less than this many thirds of its period have gone by.
fn Model.is_within(self, thirds: Int, pantry: ModelPantry, detail: Detail) -> Bool {
  (hour, _) = pantry.details[Int(detail)].confirmed else return false
  @hour - hour < @days[Int(detail)] * 8 * thirds
}

fn Model.is_shown(self, pantry: ModelPantry) -> Bool {
  not pantry.is_retired and @is_within(3, pantry, :hours) and @is_within(3, pantry, :address)
}

fn Model.search(self, place: Place?, day: Weekday?) -> (List<Card>, Int) {
  nearby = @pantries.filter(it => not it.is_retired and (place is none or place == it.place))
  cards = nearby
    .filter(it => @is_shown(it))
    .filter(
      it => day is none or day == if it.details[0].is_second { Weekday.friday } else { :monday }
    )
    .map(it => Card {
      name: it.name.name,
      lines: Detail.all
        .filter(detail => @is_within(3, it, detail))
        .map(
          detail => (
            value_for(detail, it.details[Int(detail)].is_second),
            not @is_within(2, it, detail),
          )
        ),
    })

  (cards, nearby.count(it => not @is_shown(it)))
}

fn Model.call_list(self) -> List<CallRow> {
  @pantries.filter(it => not it.is_retired).sorted_by(it => @urgency(it)).map(it => CallRow {
    name: it.name.name,
    group: @urgency(it).0,
    questions: Detail.all.filter(detail => not @is_within(2, it, detail)),
    reported: Detail.all.filter(detail => it.details[Int(detail)].is_reported),
  })
}

fn Model.urgency(self, pantry: ModelPantry) -> (Int, Bool, Time) {
  neighbors =
    @pantries.count(it => it.name != pantry.name and it.place == pantry.place and @is_shown(it))
  (is_shown, is_reported) = (@is_shown(pantry), pantry.details.any(it => it.is_reported))
  needs_call = is_reported or Detail.all.any(detail => not @is_within(2, pantry, detail))
  shown_here = @pantries.filter(it => it.place == pantry.place and @is_shown(it))
  are_all_aging =
    shown_here.all(it => not @is_within(2, it, :hours) or not @is_within(2, it, :address))
  groups = [
    needs_call and is_shown and neighbors == 0,
    not is_shown and neighbors == 0,
    is_shown and is_reported,
    is_shown and shown_here.size >= 2 and are_all_aging,
    not is_shown,
    needs_call,
    true,
  ]

  deadline = min(@deadline(pantry, :hours), @deadline(pantry, :address))
  (groups.find(true) else never, not (is_shown and neighbors == 0), deadline)
}

fn Model.deadline(self, pantry: ModelPantry, detail: Detail) -> Time {
  (hour, step) = pantry.details[Int(detail)].confirmed else return (0, 0)
  (hour + 24 * @days[Int(detail)], step)
}

// Returns whether the step is accepted.
fn Model.apply(edit self, step: Step, number: Int) -> Bool {
  match step {
    :confirm(name, detail, is_behind)
        | :correct(name, detail, is_behind)
        | :doubt(name, detail, is_behind) => {
      now = (@hour, number)
      edit pantry = @pantries[Int(name)]
      was = copy pantry.details[Int(detail)]
      if pantry.is_retired or (is_behind and was.has_changed) { return false }
      is_second = was.is_second != (step is :correct(_, _, _))
      pantry.details[Int(detail)] = ModelDetail {
        is_second,
        confirmed: if step is :doubt(_, _, _) { none } else { now },
        has_changed: was.has_changed or step is not :confirm(_, _, _),
      }

      pantry.history.push(match step {
        :confirm(_, _, _) => :confirmed(detail)
        :doubt(_, _, _) => :doubted(detail)
        else => :corrected(value_for(detail, was.is_second), value_for(detail, is_second))
      })
    }
    :open_sheets => for edit pantry in @pantries {
      for edit detail in pantry.details { detail.has_changed = false }
    }
    :report(name, detail) => {
      if not @is_shown(@pantries[Int(name)]) { return false }
      @pantries[Int(name)].details[Int(detail)].is_reported = true
    }
    :take_off_or_put_back(name) => {
      was = copy @pantries[Int(name)]
      @pantries[Int(name)].is_retired = not was.is_retired
      if was.is_retired and was.details[Int(Detail.hours)].confirmed is not none {
        return @apply(:doubt(name, :hours, false), number)
      }
    }
    :move(name) => @pantries[Int(name)].place = if @pantries[Int(name)].place is :east {
      :west
    } else {
      :east
    }
    :set_periods(hours, address, phone) => @days = [hours, address, phone]
    :wait_eight_hours(times) => @hour += 8 * times
    :restart => {}
  }

  true
}

// ## The server

// Each line is a value, and whether it has a caution.
data Card { name: Text, lines: List<(Value, Bool)> }
data CallRow { name: Text, group: Int, questions: List<Detail>, reported: List<Detail> }

data Site {
  admin: TestClient,
  ann: TestClient,
  ids: List<Text>,
  place_ids: List<Text>,
  sheets: List<List<Seen<SeenDetail>>> = [],
}

fn Site.search(self, place: Place?, day: Weekday?) -> (List<Card>, Int) {
  found = anonymous().send(Server.directory.search(place.map(it => copy @place_ids[Int(it)]), day))
  cards = found.listings.map(it => {
    var lines: List<(Value, Bool)> = [
      (:hours(it.hours.value), it.hours.is_aging),
      (:address(it.address.value), it.address.is_aging),
    ]
    if it.phone is some(phone) { lines.push((:phone(phone.value), phone.is_aging)) }
    Card { name: it.name, lines }
  })

  (cards.sorted_by(it => it.name[..]), found.hidden_count)
}

fn Site.call_list(self) -> List<CallRow> {
  @ann.send(Server.call_list.get()).map(it => CallRow {
    name: it.name,
    group: Int(it.reason),
    questions: it.questions.map(question => question.detail),
    reported: it.reported.sorted_by(detail => Int(detail)),
  })
}

fn Site.seen(self, name: Name, detail: Detail, is_behind: Bool) -> Seen<SeenDetail> {
  if is_behind { @sheets[Int(name)][Int(detail)] } else { look(@ann, @ids[Int(name)], detail) }
}

// `model` is as it was before the step. This fails if the server refuses.
fn Site.apply(edit self, step: Step, model: Model) {
  match step {
    :confirm(name, detail, is_behind) =>
      @ann.send(Server.call_sheet.confirm(@seen(name, detail, is_behind)))
    :correct(name, detail, is_behind) => {
      value = value_for(detail, not model.pantries[Int(name)].details[Int(detail)].is_second)
      _ = @ann.send(Server.call_sheet.correct(@seen(name, detail, is_behind), value))
    }
    :doubt(name, detail, is_behind) =>
      _ = @ann.send(Server.call_sheet.doubt(@seen(name, detail, is_behind)))
    :open_sheets => @sheets = @ids.map(id => Detail.all.map(detail => look(@ann, id, detail)))
    :report(name, detail) => anonymous().send(Server.reports.add(@ids[Int(name)], detail))
    :take_off_or_put_back(name) => @admin.send(
      Server.pantries.set_retired(@ids[Int(name)], not model.pantries[Int(name)].is_retired)
    )
    :move(name) => {
      was = @admin.send(Server.pantries.get(@ids[Int(name)])).profile
      moved = Profile {
        ..was,
        neighborhood_id: @place_ids[1 - Int(model.pantries[Int(name)].place)],
      }

      _ = @admin.send(Server.pantries.set_profile(@ids[Int(name)], Edit.of(was, moved)))
    }
    :set_periods(hours, address, phone) =>
      set_policy(@admin, "UTC", TrustPeriods { hours, address, phone })
    :wait_eight_hours(times) => wait(8h * times)
    :restart => {
      kill()
      start([])
    }
  }
}

// ## The comparison

// Generated steps would seldom get a pantry shown, so they start from a town where all three are.
fn opening_steps() -> List<Step> {
  first: List<Step> = [:set_periods(1, 2, 1), :open_sheets]
  first + Name.all.flat_map(name => Detail.all.map(detail => Step.confirm(name, detail, false)))
}

fn compare(steps: [Step]) {
  play(() => {
    (admin, places) = (signed_in("admin"), [Place.east, :east, :west])
    ids = Name.all.map(
      name => add_pantry(admin, PantryName.of(name.name) else never, places[Int(name)].name)
    )
    var site = Site {
      admin,
      ann: joined("ann"),
      ids,
      place_ids: Place.all.map(it => neighborhood_id(admin, it.name)),
    }

    var model = Model {
      pantries: Name.all.map(name => ModelPantry {
        name,
        place: places[Int(name)],
        details: List.filled(3, ModelDetail { confirmed: none }),
      }),
    }

    opening = opening_steps()
    for number, step in opening + steps {
      is_accepted = {
        site.apply(step, model)
        true
      } catch _ {
        false
      }

      expect is_accepted == model.apply(step, number)
      if number + 1 < opening.size { continue }

      expect site.call_list() == model.call_list()
      expect site.search(none, none) == model.search(none, none)
      expect site.search(:east, :monday) == model.search(:east, :monday)
      expect site.search(:west, :friday) == model.search(:west, :friday)
    }

    for pantry in model.pantries {
      history = site.ann.send(Server.call_sheet.get(site.ids[Int(pantry.name)])).history
      expect history.reversed().map(it => it.event) == pantry.history
    }
  })
}

test "the server agrees with a plain model" (steps: Steps) with scenarios {
  set_time_limit(5m)
  compare(steps)
}

test "they agree on a pantry's whole life, which passes through every group of the call list"
    with scenarios {
  compare([
    :report(:abbey, :phone),
    :wait_eight_hours(2),
    :correct(:abbey, :hours, false),
    :correct(:abbey, :hours, false),
    :confirm(:abbey, :hours, true),
    :confirm(:abbey, :phone, true),
    :wait_eight_hours(1),
    :report(:canal, :hours),
    :restart,
    :move(:abbey),
    :set_periods(3, 3, 1),
    :doubt(:canal, :address, true),
    :take_off_or_put_back(:abbey),
    :confirm(:abbey, :address, false),
    :correct(:canal, :hours, false),
    :open_sheets,
    :confirm(:canal, :address, true),
    :take_off_or_put_back(:abbey),
  ])
}
