// One detail on the call sheet, with the buttons that say what the volunteer heard.
import calls { Seen }
import form_state
import icons { Icon }
import router
import time { Date }
import widgets/dialog
import widgets/toasts
import ../../share/details { Detail, Value }
import ../../share/special_dates { SpecialDate }
import ../../src/call_sheet { SeenDetail, SheetDetail }
import ./clock
import ./correction_form { CorrectionForm }
import ./freshness_badge { FreshnessBadge }
import ./hours_list { HoursList }
import ./special_dates_panel { SpecialDatesPanel }
import ./wording

// Back and Forward can draw a sheet as it was left, and then start it over when newer details come.
// A card's own vars don't outlast that, so this has each card's `seen` too, by pantry and detail.
var last_seen = Map<(Text, Detail), SeenDetail>()

fn first_seen(drawn: SeenDetail) -> SeenDetail {
  if router.arrival is :back_forward
      and @last_seen.get((drawn.pantry_id, drawn.detail)) is some(earlier) {
    copy earlier
  } else {
    copy drawn
  }
}

// The special dates are on the hours' card, since a change to either is a change to both.
pub view DetailCard(
  shown: SheetDetail,
  special_dates: [SpecialDate],
  today: Date?,
  is_locked: Bool,
) {
  live detail = shown.seen.detail

  // This is the detail as it first appeared, and the server refuses a press that's based on it once
  // someone else has changed it. `calls.deciding_on` wouldn't do, since that forgets a change after
  // ten minutes, and a volunteer can be on hold for longer.
  var seen = first_seen(shown.seen)

  // A restore can undo a change that the volunteer has been shown, and the server then knows
  // nothing of either. So once this is behind, it takes a number that no revision has, and stays
  // behind.
  task stay_behind {
    restart on shown.seen, @seen

    if shown.seen != @seen { @seen.revision.number = 0 }
  }

  task remember {
    restart on @seen

    @last_seen[(@seen.pantry_id, @seen.detail)] = @seen
  }

  // allow(unchecked-edit): a refresh doesn't change `seen`, and only the volunteer's own press does.
  live decision = Seen.of(@seen)

  // What the correction form started from, or none if that isn't open.
  var form_start: Value? = none
  var was_typing_cleared = false

  fn start_form() {
    @form_start = shown.value
    @was_typing_cleared = false
  }

  // The hours are saved whole, so a form that kept its old rows would undo the change in those that
  // the volunteer hasn't touched.
  fn see_the_change() {
    @seen = shown.seen
    is_form_behind = @form_start is some(:hours(_)) and @form_start != shown.value
    @was_typing_cleared = is_form_behind and form_state.is_dirty("correction-hours")
    if is_form_behind { @form_start = shown.value }
  }

  fn confirm() {
    await Server.call_sheet.confirm(@decision)
    toasts.show("{@detail.label} confirmed", kind: :success)
  }

  fn corrected(saved: SeenDetail) {
    @seen = saved
    @form_start = none
    toasts.show("{@detail.label} saved and confirmed", kind: :success)
  }

  fn doubt() {
    title = "Mark the {@detail.noun} as doubtful?"
    if await dialog.confirm(
      title,
      effect_of_doubt(@detail),
      accept: "Mark as doubtful",
      is_destructive: true,
    ) {
      @seen = await Server.call_sheet.doubt(@decision)
    }
  }

  <li class="card detail detail-{@detail.name}">
    <div class="row">
      <h2>{@detail.label}</h2>
      <FreshnessBadge freshness={shown.trust.freshness}/>
    </div>
    <div class="value"><ValueText value={shown.value}/></div>
    <p class="trust muted">{trust_text(shown, clock.now)}</p>
    if shown.is_reported {
      <p class="alert danger">"A visitor says that this is wrong."</p>
    }
    if shown.seen != @seen {
      <div class="alert warning changed" role="alert">
        <p>"This has changed since you opened the pantry. Go by what it says now."</p>
        <button aria-label="I've seen the change to the {@detail.noun}" on.click={see_the_change()}>
          "I've seen the change"
        </button>
      </div>
    }
    if @form_start is some(start) {
      if @was_typing_cleared {
        <p class="alert warning" role="alert">
          "The hours changed, so your typing was cleared. This form now has the new hours."
        </p>
      }
      <CorrectionForm
        key="{start}"
        seen={@decision}
        current={if start is :hours(_) { start } else { shown.value }}
        on.save={corrected(value)}
        on.cancel={@form_start = none}
      />
    } else if not is_locked {
      <div class="row">
        <button
          class={if shown.trust.freshness is not :fresh { "primary" }}
          aria-label="Confirm the {@detail.noun}"
          on.click={await confirm()}
        >
          <Icon name={icons.check}/>"Confirm"
        </button>
        <button aria-label="Change the {@detail.noun}" on.click={start_form()}>
          <Icon name={icons.pencil}/>"Change"
        </button>
        if shown.trust.freshness is not :doubtful {
          <button
            class="ghost small end"
            aria-label="Mark the {@detail.noun} as doubtful"
            on.click={await doubt()}
          >
            "Mark as doubtful"
          </button>
        }
      </div>
    }
    if @detail is :hours {
      <SpecialDatesPanel
        seen={@decision}
        listed={special_dates}
        today={today}
        is_locked={is_locked}
        on.save={@seen = value}
      />
    }
  </li>
}

table effect_of_doubt(detail: Detail) -> Str {
  :hours or :address => "Visitors won't see this pantry until someone confirms or corrects it."
  :phone             => "Visitors won't see the number until someone confirms or corrects it."
}

fn trust_text(shown: SheetDetail, now: Moment) -> Text {
  by: Text = if shown.checked_by is some(name) { " by {name}" } else { "" }
  if shown.trust.freshness is :doubtful { return "Marked as doubtful{by}." }
  (some(at), some(deadline)) =
    (shown.trust.confirmed_at, shown.trust.deadline) else return "Nobody has confirmed this yet."
  verb = if shown.trust.freshness is :expired { "Expired" } else { "Expires" }
  "Confirmed {wording.day_from_now(at, now)}{by}. {verb} {wording.day_from_now(deadline, now)}."
}

pub view ValueText(value: Value) {
  match value {
    :hours(hours) => <HoursList hours={hours}/>
    :address(address) => "{address}"
    :phone(phone) => "{phone}"
  }
}
