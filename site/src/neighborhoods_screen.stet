// The neighborhoods, and how well the directory serves each on each day of the week.
import calls
import editing { Draft }
import fields
import icons { Icon }
import extra/data_table { column }
import widgets/dialog
import ../../share/hours { Weekday }
import ../../src/neighborhoods { Coverage, NamedNeighborhood }
import ./layout { Field, Layout }

data Row { id: Text, name: Text, shown: Int, hidden: Int, open_on: List<Int>, may_remove: Bool }

Row is fields.Fields

fn row_for(coverage: Coverage) -> Row {
  Coverage { neighborhood, shown, hidden, open_on, may_remove } = coverage
  Row { id: neighborhood.id, name: neighborhood.name, shown, hidden, open_on, may_remove }
}

view NeighborhoodsScreen() at "/neighborhoods" in Layout {
  live all = await Server.neighborhoods.coverage()
  live columns = [
    column("name", "Neighborhood", cell_class: "wrap"),
    column("shown", "Shown"),
    column("hidden", "Hidden"),
    column("week", "By weekday", width: 400, has_data: false),
    data_table.actions_column("Actions", width: 96),
  ]
  live table = data_table.table(@all.map(row_for), row => row.id, @columns, is_paged: false)
  var renaming_id: Text? = none

  <title>"Coverage"</title>
  <header>
    <hgroup>
      <h1>"Neighborhood coverage"</h1>
      <p>"How many pantries a visitor finds in each neighborhood, on each day of the week"</p>
    </hgroup>
  </header>
  <NewNeighborhoodForm/>
  <data_table.Table table={@table} label="Coverage" empty="Add the first neighborhood above.">
    view cell(row, field) {
      if field == "week" {
        <Week counts={row.open_on}/>
      } else if field == "shown" {
        <span class="badge" class.danger={row.shown == 0} class.warning={row.shown == 1}>
          "{row.shown}"
        </span>
      } else if field == "actions" {
        <button
          class="ghost icon small"
          aria-label="Rename {row.name}"
          on.click={@renaming_id = row.id}
        >
          <Icon name={icons.pencil}/>
        </button>
        if row.may_remove {
          <RemoveButton neighborhood={NamedNeighborhood { id: row.id, name: row.name }}/>
        }
      } else {
        "{@table.cell_text(row, field)}"
      }
    }
  </data_table.Table>
  if @all.first_where(it => @renaming_id == it.neighborhood.id) is some(chosen) {
    <RenameDialog neighborhood={chosen.neighborhood} on.close={@renaming_id = none}/>
  }
}

view Week(counts: [Int]) {
  <span class="week">
    for day in Weekday.all {
      count = counts[Int(day)]
      <span class="day" class.one={count == 1} class.several={count > 1}>
        <small>"{day.short_label} "</small>"{count}"
      </span>
    }
  </span>
}

view NewNeighborhoodForm() {
  <form
    class="row compact"
    on.submit={
      _ = await Server.neighborhoods.add(form)
      form.reset()
    }
  >
    <div>
      <input name="name" aria-label="New neighborhood" placeholder="New neighborhood" required/>
    </div>
    <button class="primary">"Add"</button>
  </form>
}

view RenameDialog(neighborhood: NamedNeighborhood, on.close) {
  var draft = Draft.of(neighborhood)

  <dialog.Dialog aria-label="Rename a neighborhood" on.close={on.close()}>
    <h2>"Rename {neighborhood.name}"</h2>
    <form
      edits={edit @draft}
      key={neighborhood.id}
      on.submit={
        await Server.neighborhoods.rename(neighborhood.id, form)
        on.close()
      }
    >
      <Field label="Name" value={edit @draft.name} required autofocus/>
      <footer>
        <button class="primary">"Save"</button>
        <button type="button" on.click={on.close()}>"Cancel"</button>
      </footer>
    </form>
  </dialog.Dialog>
}

view RemoveButton(neighborhood: NamedNeighborhood) {
  live decision = calls.deciding_on(neighborhood)

  <button
    class="ghost icon small"
    aria-label="Remove {neighborhood.name}"
    on.click={
      if await dialog.confirm(
        "Remove {neighborhood.name}?",
        accept: "Remove",
        is_destructive: true,
      ) {
        await Server.neighborhoods.remove(@decision.seen)
      }
    }
  >
    <Icon name={icons.trash_2}/>
  </button>
}
