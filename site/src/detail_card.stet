// One detail on the call sheet, with the buttons that say what the volunteer heard.
import icons { Icon }
import time { Date }
import widgets/dialog
import widgets/toasts
import ../../share/details { Detail, Value }
import ../../share/special_dates { SpecialDate }
import ../../src/call_sheet { SeenDetail, SheetDetail }
import ./clock
import ./correction_form { CorrectionForm, correction_of }
import ./freshness_badge { FreshnessBadge }
import ./hours_list { HoursList }
import ./sighting { sighting_of }
import ./special_dates_panel { SpecialDatesPanel }
import ./wording

// The special dates are on the hours' card, since a change to either is a change to both.
pub view DetailCard(
  shown: SheetDetail,
  special_dates: [SpecialDate],
  today: Date?,
  is_locked: Bool,
) {
  live detail = shown.seen.detail
  live sighting = sighting_of(shown.seen)
  live correction = correction_of(shown.value)

  fn see_the_change() {
    @sighting.catch_up(shown.seen)
    @correction.catch_up()
  }

  fn confirm() {
    await Server.call_sheet.confirm(@sighting.seen)
    toasts.show("{@detail.label} confirmed", kind: :success)
  }

  fn corrected(saved: SeenDetail) {
    @sighting.catch_up(saved)
    @correction.close()
    toasts.show("{@detail.label} saved and confirmed", kind: :success)
  }

  fn doubt() {
    title = "Mark the {@detail.noun} as doubtful?"
    if await dialog.confirm(
      title,
      effect_of_doubt(@detail),
      accept: "Mark as doubtful",
      is_destructive: true,
    ) {
      @sighting.catch_up(await Server.call_sheet.doubt(@sighting.seen))
    }
  }

  <li class="card detail detail-{@detail.name}">
    <div class="row">
      <h2>{@detail.label}</h2>
      <FreshnessBadge freshness={shown.trust.freshness}/>
    </div>
    <div class="value"><ValueText value={shown.value}/></div>
    <p class="trust muted">{trust_text(shown, clock.now)}</p>
    if shown.is_reported {
      <p class="alert danger">"A visitor says that this is wrong."</p>
    }
    if @sighting.is_behind {
      <ChangeNotice detail={@detail} on.see={see_the_change()}/>
    }
    if @correction.is_open {
      if @correction.was_typing_cleared {
        <p class="alert warning" role="alert">
          "The hours changed, so your typing was cleared. This form now has the new hours."
        </p>
      }
      <CorrectionForm
        key="{@correction.started_from}"
        seen={@sighting.seen}
        start={@correction.start}
        on.save={corrected(value)}
        on.cancel={@correction.close()}
      />
    } else if not is_locked {
      <div class="row">
        <button
          class={if shown.trust.freshness is not :fresh { "primary" }}
          aria-label="Confirm the {@detail.noun}"
          on.click={await confirm()}
        >
          <Icon name={icons.check}/>"Confirm"
        </button>
        <button aria-label="Change the {@detail.noun}" on.click={@correction.open()}>
          <Icon name={icons.pencil}/>"Change"
        </button>
        if shown.trust.freshness is not :doubtful {
          <button
            class="ghost small end"
            aria-label="Mark the {@detail.noun} as doubtful"
            on.click={await doubt()}
          >
            "Mark as doubtful"
          </button>
        }
      </div>
    }
    if @detail is :hours {
      <SpecialDatesPanel
        seen={@sighting.seen}
        listed={special_dates}
        today={today}
        is_locked={is_locked}
        on.save={@sighting.catch_up(value)}
      />
    }
  </li>
}

view ChangeNotice(detail: Detail, on.see) {
  <div class="alert warning changed" role="alert">
    <p>"This has changed since you opened the pantry. Go by what it says now."</p>
    <button aria-label="I've seen the change to the {detail.noun}" on.click={on.see()}>
      "I've seen the change"
    </button>
  </div>
}

table effect_of_doubt(detail: Detail) -> Str {
  :hours or :address => "Visitors won't see this pantry until someone confirms or corrects it."
  :phone             => "Visitors won't see the number until someone confirms or corrects it."
}

fn trust_text(shown: SheetDetail, now: Moment) -> Text {
  by: Text = if shown.checked_by is some(name) { " by {name}" } else { "" }
  if shown.trust.freshness is :doubtful { return "Marked as doubtful{by}." }
  (some(at), some(deadline)) =
    (shown.trust.confirmed_at, shown.trust.deadline) else return "Nobody has confirmed this yet."
  verb = if shown.trust.freshness is :expired { "Expired" } else { "Expires" }
  "Confirmed {wording.day_from_now(at, now)}{by}. {verb} {wording.day_from_now(deadline, now)}."
}

pub view ValueText(value: Value) {
  match value {
    :hours(hours) => <HoursList hours={hours}/>
    :address(address) => "{address}"
    :phone(phone) => "{phone}"
  }
}
