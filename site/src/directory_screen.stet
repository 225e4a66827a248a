// The visitors' search. What they choose is kept in the address, so that it can be passed on.
import icons { Icon }
import locale
import time { Date, TimeOfDay }
import ../../share/hours { Weekday }
import ../../share/schedule { Schedule, When }
import ../../src/directory { Calendar }
import ../../src/listing { Listing }
import ../../src/neighborhoods
import ./clock
import ./layout { Layout }
import ./listing_card { ListingCard }

view DirectoryScreen(edit neighborhood: Text = "", edit day: Weekday? = none) at "/" in Layout {
  live choices = await Server.neighborhoods.list()
  live found =
    await Server.directory.search(if @neighborhood != "" { @neighborhood } else { none }, @day)

  // The server only sends what's trustworthy, but a phone that has lost its signal goes on showing
  // the last answer. So the deadlines are tested here too, and so is whether an opening has ended.
  live in_date =
    @found.listings.filter(it => clock.now < it.hours.deadline and clock.now < it.address.deadline)
  live hidden_count = @found.hidden_count + @found.listings.size - @in_date.size
  live local = @found.calendar.map(calendar => pantries_time(calendar, clock.now))
  live listings = @in_date.filter(it => {
    (today, time_of_day) = @local else return true
    Schedule {
      hours: it.hours.value,
      special_dates: it.special_dates,
      when: When(@found.day),
    }.is_found(today, time_of_day)
  })

  // With a weak signal, the last answer can be for an earlier search for a long time.
  live is_answered = (@found.neighborhood_id else "") == @neighborhood and @found.day == @day

  live place = @choices.first_where(it => it.id == @neighborhood)?.name

  <title>"Find a food pantry"</title>
  <div class="hero">
    <hgroup>
      <h1>"Find a food pantry"</h1>
      <p>
        "Volunteers phone these pantries to check the details. We only list those that have been confirmed recently."
      </p>
    </hgroup>
    <div class="filters">
      <label>
        "Neighborhood"
        <select value={edit @neighborhood}>
          <option value="">"All neighborhoods"</option>
          for choice in @choices { <option value={choice.id}>{choice.name}</option> }
        </select>
      </label>
      <DayPicker day={edit @day}/>
    </div>
  </div>

  <h2 aria-live="polite">
    if @is_answered { "{summary(@listings.size, @place, @day)}" } else { "Searching…" }
  </h2>
  if not @is_answered { return }
  if @listings.is_empty() {
    <div class="empty">
      <p>"We have no confirmed pantry to send you to for this search."</p>
      <div class="row">
        if @day is not none { <button on.click={@day = none}>"Try any day"</button> }
        if @neighborhood != "" {
          <button on.click={@neighborhood = ""}>"Try all neighborhoods"</button>
        }
      </div>
    </div>
  } else {
    <Cards listings={@listings} chosen_day={@day} today={@local?.0}/>
  }
  if @hidden_count > 0 {
    <p class="hidden-count muted">
      <Icon name={icons.eye_off}/>
      "{@hidden_count.with_noun("pantry is", "pantries are")} hidden until a volunteer can confirm the hours and address."
    </p>
  }
}

// Returns what the pantries' calendar and clocks show, which may not be what this phone's do.
// That's never before the day that the server named, which stands in if the browser doesn't know
// the zone.
fn pantries_time(calendar: Calendar, now: Moment) -> (Date, TimeOfDay) {
  day_began = (calendar.today, TimeOfDay.from_ms_since_midnight(0))
  offset = locale.utc_offset(now, zone: calendar.time_zone) else return day_began
  max(day_began, (time.date(now + offset), time.time_of_day(now + offset)))
}

// A city can have hundreds of pantries, which is more than an old phone draws quickly.
const cards_at_a_time = 24

view Cards(listings: [Listing], chosen_day: Weekday?, today: Date?) {
  var limit = cards_at_a_time

  <ul class="listings">
    for index, listing in listings if index < @limit {
      <ListingCard listing={listing} chosen_day={chosen_day} today={today}/>
    }
  </ul>
  if listings.size > @limit {
    <div><button on.click={@limit += cards_at_a_time}>"Show more pantries"</button></div>
  }
}

fn summary(count: Int, place: Text?, day: Weekday?) -> Text {
  var text: Text = if count == 0 { "No pantries" } else { count.with_noun("pantry", "pantries") }
  if place is some(name) { text.add(" in {name}") }
  if day is some(weekday) { text.add(" with {weekday.label} hours") }
  text
}

view DayPicker(edit day: Weekday?) {
  <div class="days" role="group" aria-label="Day">
    <button aria-pressed={@day is none} on.click={@day = none}>"Any day"</button>
    for weekday in Weekday.all {
      <button aria-label={weekday.label} aria-pressed={@day == weekday} on.click={@day = weekday}>
        {weekday.short_label}
      </button>
    }
  </div>
}
