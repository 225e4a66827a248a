// A pantry's special dates, as a visitor sees them.
import time { Date }
import ../../share/special_dates { SpecialDate }
import ./wording

const shown_at_first = 3

// `visit_dates` are those on which this visitor is likely to come, however far off they are.
pub view SpecialDatesList(special_dates: [SpecialDate], today: Date, visit_dates: [Date]) {
  var is_expanded = false

  // A phone that has lost its signal may still have some that are over.
  live left = special_dates.filter(it => not it.is_over(today))
  live unfolded = never_folded(@left, today, visit_dates)
  live folded_count = @left.size - @unfolded.size

  if @left.is_empty() { return }
  <div class="special-dates">
    <ul aria-label="Special dates">
      for index, special in (if @is_expanded { @left } else { @unfolded }) key index {
        <li class.closed-today={special is :closing(closing) and closing.covers(today)}>
          {wording.special_date_text(special)}
        </li>
      }
    </ul>
    if @folded_count > 0 {
      <button class="link" aria-expanded={@is_expanded} on.click={@is_expanded = not @is_expanded}>
        if @is_expanded {
          "Show fewer dates"
        } else {
          "Show {@folded_count.with_noun("more date", "more dates")}"
        }
      </button>
    }
  </div>
}

// None of `left` is over, so one that starts within six days covers today or one of those.
fn never_folded(left: [SpecialDate], today: Date, visit_dates: [Date]) -> List<SpecialDate> {
  var kept = List<SpecialDate>()
  for index, special in left {
    is_soon = time.days_between(today, special.first_day()) <= 6
    is_on_a_visit = visit_dates.any(date => special.first_day() <= date <= special.last_day())
    if index < shown_at_first or is_soon or is_on_a_visit { kept.push(special) }
  }

  kept
}
