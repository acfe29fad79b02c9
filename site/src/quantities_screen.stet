// The list of quantities.
import fields
import icons { Icon }
import extra/data_table { DataTable, column }
import ../../src/quantities { Summary }
import ./layout { Shell }
import ./notation { Symbol }
import ./quantity_forms { NewQuantityDialog }

data Row {
  id: Text,
  name: Text,
  symbol: Text,
  description: Text,
  papers: Int,
  accepted: Int,
  held: Int,
}

Row is fields.Fields

view QuantitiesScreen() at "/quantities" in Shell {
  live listed = await Server.quantities.list()
  live rows = @listed.map(row_for)
  live columns = [
    column("name", "Quantity", cell_class: "wrap", also_shows: ["description"]),
    column("symbol", "Symbol", sortable: false),
    column("papers", "Papers"),
    column("accepted", "Accepted links"),
    column("held", "Held"),
  ]
  live table = data_table.table(@rows, row => row.id, @columns, default_sort: "name")
  var is_adding = false

  <title>"Quantities"</title>
  <header>
    <hgroup>
      <h1>"Quantities"</h1>
      <p>"Whatever papers define with different signs or factors."</p>
    </hgroup>
    <button class="primary" on.click={@is_adding = true}>
      <Icon name={icons.plus}/>"Add a quantity"
    </button>
  </header>
  <DataTable
    table={@table}
    label="Quantities"
    empty="No quantities yet. Add one whose sign keeps catching you out."
  >
    view cell(row, field) {
      match field {
        "name" => <div>
          <a class="row-link" href="/quantities/{row.id}">{row.name}</a>
          <small class="byline">{row.description}</small>
        </div>
        "symbol" => <Symbol source={row.symbol}/>
        "held" if row.held > 0 => <span class="badge danger">"{row.held}"</span>
        else => "{@table.cell_text(row, field)}"
      }
    }
  </DataTable>
  if @is_adding { <NewQuantityDialog on.close={@is_adding = false}/> }
}

fn row_for(summary: Summary) -> Row {
  quantities.Definition { name, symbol, description } = summary.definition
  Row {
    id: summary.id,
    name,
    symbol,
    description,
    papers: summary.papers,
    accepted: summary.accepted,
    held: summary.held,
  }
}
