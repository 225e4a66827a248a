// The visitors' search. What they choose is kept in the address, so that it can be passed on.
import icons { Icon }
import locale
import time { Date }
import ../../share/hours { Weekday }
import ../../share/schedule { When }
import ../../share/special_dates { is_too_far_off, max_days_ahead }
import ../../src/directory { Calendar }
import ../../src/listing { Listing }
import ../../src/neighborhoods
import ./clock
import ./layout { Layout }
import ./listing_card { ListingCard }
import ./still_true { still_true }
import ./wording

view DirectoryScreen(
  edit neighborhood: Text = "",
  edit day: Weekday? = none,
  edit date: Date? = none,
) at "/" in Layout {
  live choices = await Server.neighborhoods.list()
  live found = await Server.directory.search(
    if @neighborhood != "" { @neighborhood } else { none },
    @day,
    date: @date,
  )

  // The address and the server have a weekday and a date apart. The drawing goes by this.
  live when = When(@day, date: @date)
  live results = still_true(@found)

  // With a weak signal, the last answer can be for an earlier request for a long time.
  live is_answered = (@found.neighborhood_id else "") == @neighborhood
    and @found.day == @day
    and @found.date == @date

  live place = @choices.first_where(it => it.id == @neighborhood)?.name

  live date_problem = if @when is :date(chosen) {
    problem_with(chosen, @found.calendar, @results.today)
  } else {
    none
  }

  fn choose(chosen: When) {
    @day = chosen.chosen_weekday()
    @date = chosen.chosen_date()
  }

  <title>"Find a food pantry"</title>
  <div class="hero">
    <hgroup>
      <h1>"Find a food pantry"</h1>
      <p>
        "Volunteers phone these pantries to check the details. We only list those that have been confirmed recently."
      </p>
    </hgroup>
    <div class="filters">
      <label>
        "Neighborhood"
        <select value={edit @neighborhood}>
          <option value="">"All neighborhoods"</option>
          for choice in @choices { <option value={choice.id}>{choice.name}</option> }
        </select>
      </label>
      <DayPicker when={@when} on.choose={choose(value)}/>
      if @results.today is some(today) {
        <label class="date">
          "Or a date"
          <input
            type="date"
            min={today}
            max={today.plus_days(max_days_ahead)}
            value={@when.chosen_date()}
            on.change={choose(When(none, date: value))}
          />
        </label>
      }
    </div>
  </div>

  <h2 aria-live="polite">
    if @is_answered {
      "{@date_problem else summary(@results.listings.size, @place, @when)}"
    } else {
      "Searching…"
    }
  </h2>
  if not @is_answered { return }
  if @date_problem is not none {
    <div class="empty">
      if @results.today is some(today) {
        <p>"You can choose any date from today to {max_days_ahead} days ahead."</p>
        <button on.click={choose(:date(today))}>"Search today"</button>
      } else {
        <button on.click={choose(:any_day)}>"Try any day"</button>
      }
    </div>
    return
  }
  if @results.listings.is_empty() {
    <div class="empty">
      <p>"We have no confirmed pantry to send you to for this search."</p>
      <div class="row">
        if @when is not :any_day {
          <button on.click={choose(:any_day)}>"Try any day"</button>
        }
        if @neighborhood != "" {
          <button on.click={@neighborhood = ""}>"Try all neighborhoods"</button>
        }
      </div>
    </div>
  } else {
    <Cards listings={@results.listings} when={@when} today={@results.today}/>
  }
  if @results.hidden_count > 0 {
    <p class="hidden-count muted">
      <Icon name={icons.eye_off}/>
      "{@results.hidden_count.with_noun("pantry is", "pantries are")} hidden until a volunteer can confirm the hours and address."
    </p>
  }
}

// A city can have hundreds of pantries, which is more than an old phone draws quickly.
const cards_at_a_time = 24

view Cards(listings: [Listing], when: When, today: Date?) {
  var limit = cards_at_a_time

  <ul class="listings">
    for index, listing in listings if index < @limit {
      <ListingCard listing={listing} when={when} today={today}/>
    }
  </ul>
  if listings.size > @limit {
    <div><button on.click={@limit += cards_at_a_time}>"Show more pantries"</button></div>
  }
}

fn summary(count: Int, place: Text?, when: When) -> Text {
  var text: Text = if count == 0 { "No pantries" } else { count.with_noun("pantry", "pantries") }
  if place is some(name) { text.add(" in {name}") }
  match when {
    :any_day => {}
    :weekday(day) => text.add(" with {day.label} hours")
    :date(date) => text.add(" with hours on {wording.day_and_date(date)}")
  }

  text
}

// Says why there's no search for that date. `today` has moved on if the server's answer is old.
fn problem_with(date: Date, calendar: Calendar?, today: Date?) -> Text? {
  (some(answered), some(latest)) = (calendar, today) else return "We can't search by date yet"
  if date < latest { return "{locale.date(date)} has passed" }
  if is_too_far_off(date, answered.today) { "{locale.date(date)} is too far ahead" } else { none }
}

view DayPicker(when: When, on.choose: When) {
  <div class="days" role="group" aria-label="Day">
    <button aria-pressed={when is :any_day} on.click={on.choose(:any_day)}>"Any day"</button>
    for weekday in Weekday.all {
      <button
        aria-label={weekday.label}
        aria-pressed={when == :weekday(weekday)}
        on.click={on.choose(:weekday(weekday))}
      >
        {weekday.short_label}
      </button>
    }
  </div>
}
