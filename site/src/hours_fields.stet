// The rows of a form that `form` reads as a parameter called `hours`.
import icons { Icon }
import ../../share/hours { Opening, Weekday, Weeks, max_openings }

// `start` is what a row's fields begin with.
data Row { key id: Int, start: Opening? }

pub view HoursFields(start: [Opening] = []) {
  var rows = first_rows(start)
  var next_id = max_openings

  fn add_row() {
    @rows.push(Row { id: @next_id, start: none })
    @next_id += 1
  }

  <fieldset name="hours">
    <legend>"Opening hours"</legend>
    for index, row in @rows {
      <RowFields
        row={row}
        number={index + 1}
        is_only={@rows.size == 1}
        on.remove={@rows.retain(other => other.id != row.id)}
      />
    }
    <button type="button" class="small" disabled={@rows.size >= max_openings} on.click={add_row()}>
      <Icon name={icons.plus}/>"Add another time"
    </button>
  </fieldset>
}

fn first_rows(start: [Opening]) -> List<Row> {
  List.filled_by(max(start.size, 1), id => Row { id, start: start.get(id) })
}

view RowFields(row: Row, number: Int, is_only: Bool, on.remove) {
  <fieldset class="opening" name="hours[{row.id}]" aria-label="Opening {number}">
    <select
      name="hours[{row.id}].weeks"
      aria-label="Weeks {number}"
      value={(row.start?.weeks else :weekly).name}
    >
      for weeks in Weeks.all { <option value={weeks.name}>{weeks.label}</option> }
    </select>
    <select
      name="hours[{row.id}].day"
      aria-label="Day {number}"
      value={(row.start?.day else :monday).name}
    >
      for day in Weekday.all { <option value={day.name}>{day.label}</option> }
    </select>
    <div>
      <span class="input">
        <span>"from"</span>
        <input
          type="time"
          name="hours[{row.id}].opens"
          aria-label="Opens {number}"
          value={row.start?.opens}
          required
        />
      </span>
    </div>
    <div>
      <span class="input">
        <span>"to"</span>
        <input
          type="time"
          name="hours[{row.id}].closes"
          aria-label="Closes {number}"
          value={row.start?.closes}
          required
        />
      </span>
    </div>
    <button
      type="button"
      class="ghost icon"
      aria-label="Remove opening {number}"
      disabled={is_only}
      on.click={on.remove()}
    >
      <Icon name={icons.x}/>
    </button>
  </fieldset>
}
