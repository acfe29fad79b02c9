// The list of formulas.
import fields
import icons { Icon }
import extra/data_table { DataTable, column }
import ../../src/formulas
import ./formula_view { FormulaView }
import ./layout { Shell }

data Row { id: Text, name: Text, paper: Text, author: Text, holds_everywhere: Bool }
Row is fields.Fields

view FormulasScreen() at "/formulas" in Shell {
  live listed = await Server.formulas.list()
  live rows = @listed.map(it => Row {
    id: it.id,
    name: it.name,
    paper: it.recorded.paper.name,
    author: it.author,
    holds_everywhere: it.holds_everywhere,
  })

  live columns = [
    column("name", "Formula", cell_class: "wrap"),
    column("says", "Says", cell_class: "wrap", has_data: false),
    column("paper", "From"),
    column("author", "Added by"),
  ]
  live table = data_table.table(@rows, row => row.id, @columns, default_sort: "name")

  <title>"Formulas"</title>
  <header>
    <hgroup>
      <h1>"Formulas"</h1>
      <p>"Each is as its own paper has it. Open one to get it in another's conventions."</p>
    </hgroup>
    <a class="button primary" href="/formulas/new"><Icon name={icons.plus}/>"Add a formula"</a>
  </header>
  <DataTable
    table={@table}
    label="Formulas"
    empty="No formulas yet. Add one that you'd otherwise convert by hand."
  >
    view cell(row, field) {
      match field {
        "name" => <div>
          <a class="row-link" href="/formulas/{row.id}">{row.name}</a>
          if row.holds_everywhere { <small class="byline">"Holds in every paper"</small> }
        </div>
        "says" => if @listed.first_where(it => it.id == row.id)?.recorded is some(recorded) {
          <FormulaView shown={recorded.formula} symbols={recorded.symbols}/>
        }
        else => "{@table.cell_text(row, field)}"
      }
    }
  </DataTable>
}
