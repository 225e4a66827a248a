import ../../share/hours { Opening, Weekday }
import ./wording

// The openings on `chosen_day` stand out from the rest.
pub view HoursList(hours: [Opening], chosen_day: Weekday? = none) {
  <ul class="hours">
    for i, opening in hours key i {
      <li class.chosen={chosen_day == opening.day}>
        <span>"{wording.days_of(opening)} "</span>
        <span>{wording.times_of(opening.opens, opening.closes)}</span>
      </li>
    }
  </ul>
}
