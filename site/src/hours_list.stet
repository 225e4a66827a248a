import ../../share/hours { Opening }
import ../../share/schedule { When }
import ./wording

// In a search for a weekday, its openings stand out from the rest.
pub view HoursList(hours: [Opening], when: When = :any_day) {
  <ul class="hours">
    for i, opening in hours key i {
      <li class.chosen={when == :weekday(opening.day)}>
        <span>"{wording.days_of(opening)} "</span>
        <span>{wording.times_of(opening.opens, opening.closes)}</span>
      </li>
    }
  </ul>
}
