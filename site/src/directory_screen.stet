// The visitors' search. What they choose is kept in the address, so that it can be passed on.
import icons { Icon }
import locale
import time { Date, TimeOfDay }
import ../../share/hours { Weekday }
import ../../share/schedule { Schedule, When }
import ../../share/special_dates { is_too_far_off, max_days_ahead }
import ../../src/directory { Calendar }
import ../../src/listing { Listing }
import ../../src/neighborhoods
import ./clock
import ./layout { Layout }
import ./listing_card { ListingCard }
import ./wording

view DirectoryScreen(
  edit neighborhood: Text = "",
  edit day: Weekday? = none,
  edit date: Date? = none,
) at "/" in Layout {
  live choices = await Server.neighborhoods.list()
  live found = await Server.directory.search(
    if @neighborhood != "" { @neighborhood } else { none },
    @day,
    date: @date,
  )

  // The server only sends what's trustworthy, but a phone that has lost its signal goes on showing
  // the last answer. So the deadlines are tested here too, and so is whether an opening has ended.
  live in_date =
    @found.listings.filter(it => clock.now < it.hours.deadline and clock.now < it.address.deadline)
  live hidden_count = @found.hidden_count + @found.listings.size - @in_date.size
  live local = @found.calendar.map(calendar => pantries_time(calendar, clock.now))
  live today = @local?.0
  live listings =
    @in_date.filter(it => is_still_found(it, When(@found.day, date: @found.date), @local))

  // With a weak signal, the last answer can be for an earlier search for a long time.
  live is_answered = (@found.neighborhood_id else "") == @neighborhood
    and @found.day == @day
    and @found.date == @date

  live place = @choices.first_where(it => it.id == @neighborhood)?.name

  live when = When(@day, date: @date)
  live date_problem = if @date is some(date) {
    problem_with(date, @found.calendar, @today)
  } else {
    none
  }

  fn choose(day: Weekday?, date: Date?) {
    @day = day
    @date = date
  }

  <title>"Find a food pantry"</title>
  <div class="hero">
    <hgroup>
      <h1>"Find a food pantry"</h1>
      <p>
        "Volunteers phone these pantries to check the details. We only list those that have been confirmed recently."
      </p>
    </hgroup>
    <div class="filters">
      <label>
        "Neighborhood"
        <select value={edit @neighborhood}>
          <option value="">"All neighborhoods"</option>
          for choice in @choices { <option value={choice.id}>{choice.name}</option> }
        </select>
      </label>
      <DayPicker when={@when} on.choose={choose(value, none)}/>
      if @today is some(today) {
        <label class="date">
          "Or a date"
          <input
            type="date"
            min={today}
            max={today.plus_days(max_days_ahead)}
            value={@date}
            on.change={choose(none, value)}
          />
        </label>
      }
    </div>
  </div>

  <h2 aria-live="polite">
    if @is_answered {
      "{@date_problem else summary(@listings.size, @place, @when)}"
    } else {
      "Searching…"
    }
  </h2>
  if not @is_answered { return }
  if @date_problem is not none {
    <div class="empty">
      if @today is some(today) {
        <p>"You can choose any date from today to {max_days_ahead} days ahead."</p>
        <button on.click={choose(none, today)}>"Search today"</button>
      } else {
        <button on.click={choose(none, none)}>"Try any day"</button>
      }
    </div>
    return
  }
  if @listings.is_empty() {
    <div class="empty">
      <p>"We have no confirmed pantry to send you to for this search."</p>
      <div class="row">
        if @when is not :any_day {
          <button on.click={choose(none, none)}>"Try any day"</button>
        }
        if @neighborhood != "" {
          <button on.click={@neighborhood = ""}>"Try all neighborhoods"</button>
        }
      </div>
    </div>
  } else {
    <Cards
      listings={@listings}
      chosen_day={if @date is none { @day } else { none }}
      chosen_date={@date}
      today={@today}
    />
  }
  if @hidden_count > 0 {
    <p class="hidden-count muted">
      <Icon name={icons.eye_off}/>
      "{@hidden_count.with_noun("pantry is", "pantries are")} hidden until a volunteer can confirm the hours and address."
    </p>
  }
}

// Returns what the pantries' calendar and clocks show, which may not be what this phone's do.
// That's never before the day that the server named, which stands in if the browser doesn't know
// the zone.
fn pantries_time(calendar: Calendar, now: Moment) -> (Date, TimeOfDay) {
  day_began = (calendar.today, TimeOfDay.from_ms_since_midnight(0))
  offset = locale.utc_offset(now, zone: calendar.time_zone) else return day_began
  max(day_began, (time.date(now + offset), time.time_of_day(now + offset)))
}

fn is_still_found(listing: Listing, when: When, local: (Date, TimeOfDay)?) -> Bool {
  (today, now) = local else return true
  Schedule { hours: listing.hours.value, special_dates: listing.special_dates, when }.is_found(
    today, now,
  )
}

// A city can have hundreds of pantries, which is more than an old phone draws quickly.
const cards_at_a_time = 24

view Cards(listings: [Listing], chosen_day: Weekday?, chosen_date: Date?, today: Date?) {
  var limit = cards_at_a_time

  <ul class="listings">
    for index, listing in listings if index < @limit {
      <ListingCard
        listing={listing}
        chosen_day={chosen_day}
        chosen_date={chosen_date}
        today={today}
      />
    }
  </ul>
  if listings.size > @limit {
    <div><button on.click={@limit += cards_at_a_time}>"Show more pantries"</button></div>
  }
}

fn summary(count: Int, place: Text?, when: When) -> Text {
  var text: Text = if count == 0 { "No pantries" } else { count.with_noun("pantry", "pantries") }
  if place is some(name) { text.add(" in {name}") }
  match when {
    :any_day => {}
    :weekday(day) => text.add(" with {day.label} hours")
    :date(date) => text.add(" with hours on {wording.day_and_date(date)}")
  }

  text
}

// Says why there's no search for that date. `today` has moved on if the server's answer is old.
fn problem_with(date: Date, calendar: Calendar?, today: Date?) -> Text? {
  (some(answered), some(latest)) = (calendar, today) else return "We can't search by date yet"
  if date < latest { return "{locale.date(date)} has passed" }
  if is_too_far_off(date, answered.today) { "{locale.date(date)} is too far ahead" } else { none }
}

view DayPicker(when: When, on.choose: Weekday?) {
  <div class="days" role="group" aria-label="Day">
    <button aria-pressed={when is :any_day} on.click={on.choose(none)}>"Any day"</button>
    for weekday in Weekday.all {
      <button
        aria-label={weekday.label}
        aria-pressed={when == :weekday(weekday)}
        on.click={on.choose(weekday)}
      >
        {weekday.short_label}
      </button>
    }
  </div>
}
