// Every pantry, with the state of each of its details.
import fields
import icons { Icon }
import extra/data_table { DataTable, column }
import ../../share/freshness { Freshness }
import ../../src/account
import ../../src/pantries { PantrySummary, Visibility }
import ./freshness_badge { FreshnessBadge }
import ./layout { Layout }

data Row {
  id: Text,
  name: Text,
  neighborhood: Text,
  status: Text,
  hours: Freshness,
  address: Freshness,
  phone: Freshness,
}

Row is fields.Fields

fn row_for(pantry: PantrySummary) -> Row {
  PantrySummary { id, name, neighborhood, visibility, hours, address, phone } = pantry
  Row { id, name, neighborhood, status: status_text(visibility), hours, address, phone }
}

table status_text(visibility: Visibility) -> Str {
  :shown   => "Shown"
  :hidden  => "Hidden"
  :retired => "Taken off"
}

view PantriesScreen() at "/pantries" in Layout {
  live me = await Server.account.profile()
  live all = await Server.pantries.list()
  live columns = [
    column("name", "Pantry", cell_class: "wrap"),
    column("neighborhood", "Neighborhood", filter: true),
    column("status", "In the directory", filter: true),
    column("hours", "Hours"),
    column("address", "Address"),
    column("phone", "Phone"),
  ]
  live table = data_table.table(@all.map(row_for), row => row.id, @columns, default_sort: "name")

  <title>"Pantries"</title>
  <header>
    <hgroup>
      <h1>"Pantries"</h1>
      <p>
        "{@all.count(it => it.visibility is :shown)} shown to visitors, and {@all.count(it => it.visibility is :hidden)} hidden"
      </p>
    </hgroup>
    if @me.is_coordinator {
      <a class="button primary" href="/new-pantry"><Icon name={icons.plus}/>"List a pantry"</a>
    }
  </header>
  <DataTable table={@table} label="Pantries" empty="No pantry has been listed yet.">
    view cell(row, field) {
      match field {
        "name" => <a class="row-link" href="/pantries/{row.id}">{row.name}</a>
        "hours" => <FreshnessBadge freshness={row.hours}/>
        "address" => <FreshnessBadge freshness={row.address}/>
        "phone" => <FreshnessBadge freshness={row.phone}/>
        else => "{@table.cell_text(row, field)}"
      }
    }
  </DataTable>
}
