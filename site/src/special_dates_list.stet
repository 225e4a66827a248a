// A pantry's special dates, as a visitor sees them.
import time { Date }
import ../../share/special_dates { SpecialDate }
import ./wording

const shown_at_first = 3

pub view SpecialDatesList(special_dates: [SpecialDate], today: Date) {
  var is_expanded = false

  // A phone that has lost its signal may still have some that are over.
  live left = special_dates.filter(it => not it.is_over(today))

  if @left.is_empty() { return }
  <div class="special-dates">
    <ul aria-label="Special dates">
      for index, special in @left if @is_expanded or index < shown_at_first key index {
        <li class.closed-today={special is :closing(closing) and closing.covers(today)}>
          {wording.special_date_text(special)}
        </li>
      }
    </ul>
    if @left.size > shown_at_first {
      <button class="link" aria-expanded={@is_expanded} on.click={@is_expanded = not @is_expanded}>
        if @is_expanded {
          "Show fewer dates"
        } else {
          "Show {(@left.size - shown_at_first).with_noun("more date", "more dates")}"
        }
      </button>
    }
  </div>
}
