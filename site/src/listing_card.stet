// One pantry, as a visitor sees it.
import icons { Icon }
import locale
import time { Date }
import ../../share/details { Detail }
import ../../share/schedule { When }
import ../../src/listing { Listing, Published, Status }
import ./clock
import ./hours_list { HoursList }
import ./phone_link { PhoneLink }
import ./report_menu { ReportMenu }
import ./special_dates_list { SpecialDatesList }
import ./wording

pub view ListingCard(listing: Listing, when: When, today: Date?) {
  live phone = if listing.phone is some(phone) and clock.now < phone.deadline {
    phone
  } else {
    none
  }

  live advice = if @phone is none { "This may have changed." } else { "Please call before you go." }
  live status = if listing.status is some(status) and clock.now < status.good_until {
    status
  } else {
    none
  }

  live opens_on = if @status?.door is some(:opens(session, _)) { session.date } else { none }

  <li class="card listing">
    <hgroup><h3>{listing.name}</h3><p>{listing.neighborhood}</p></hgroup>
    if @status is some(status) {
      if status.is_too_far_ahead {
        <p class="door caution"><Icon name={icons.triangle_alert}/>{door_text(status)}</p>
      } else {
        <p class="door badge" class.success={status.door is :open(_)}>{door_text(status)}</p>
      }
    }
    <Line icon={icons.clock} detail={:hours}>
      <HoursList hours={listing.hours.value} when={when}/>
      <Age detail={listing.hours} advice={@advice}/>
      if today is some(date) {
        <SpecialDatesList
          special_dates={listing.special_dates}
          today={date}
          visit_dates={[when.chosen_date(), @opens_on].filter_map(it => it)}
        />
      }
    </Line>
    <Line icon={icons.map_pin} detail={:address}>
      <a
        href="https://www.openstreetmap.org/search?query={listing.address.value}"
        target="_blank"
        rel="noreferrer"
      >
        {listing.address.value}
      </a>
      <Age detail={listing.address} advice={@advice}/>
    </Line>
    <Line icon={icons.phone} detail={:phone}>
      if @phone is some(phone) {
        <PhoneLink phone={phone.value}/>
        <Age detail={phone} advice="This may have changed."/>
      } else {
        <span class="muted">"We don't have a confirmed number."</span>
      }
    </Line>
    if not listing.visitor_note.is_blank() { <p class="visitor-note">{listing.visitor_note}</p> }
    <div class="report">
      <ReportMenu pantry_id={listing.id} name={listing.name} has_phone={@phone is not none}/>
    </div>
  </li>
}

fn door_text(status: Status) -> Text {
  match status.door {
    :open(until) => "Open now, until {locale.time(until)}"
    :opens(session, days_ahead) => {
      day: Text = match days_ahead {
        0 => "today"
        1 => "tomorrow"
        else => wording.day_and_date(session.date)
      }

      start = "{day} at {locale.time(session.opens)}"
      if status.is_too_far_ahead {
        "May open {start}. Not confirmed that far ahead."
      } else {
        "Opens {start}"
      }
    }
  }
}

view Line(icon: icons.Drawing, detail: Detail, children: view()) {
  <div class="line line-{detail.name}" role="group" aria-label={detail.label}>
    <Icon name={icon}/>
    <div>children()</div>
  </div>
}

view Age<T: Equal + Owned + Copy>(detail: Published<T>, advice: Str) {
  day = wording.day_from_now(detail.confirmed_at, clock.now)

  if detail.is_aging or clock.now >= detail.aging_from {
    <p class="caution"><Icon name={icons.triangle_alert}/>"Last confirmed {day}. {advice}"</p>
  } else {
    <p class="confirmed">"Confirmed {day}"</p>
  }
}
