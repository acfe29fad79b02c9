// Every paper's version of a quantity, in terms of one paper's.
import fields
import extra/data_table { column }
import ../../src/entry { PaperSymbol }
import ../../src/quantities { Convention }
import ./brackets { as_one_term }
import ./notation { Fraction, Symbol }

data Row { paper: Text, distance: Int?, convention: Convention }
Row is fields.Fields

pub view ConventionTable(conventions: [Convention], reference: PaperSymbol) {
  live rows = conventions.map(it => Row {
    paper: it.term.paper,
    distance: it.relation?.distance,
    convention: it,
  })

  live columns = [
    column("paper", "Paper"),
    column("relation", "Its quantity", has_data: false),
    column("distance", "Links away"),
  ]
  live table =
    data_table.table(@rows, row => row.convention.term.paper_id, @columns, default_sort: "distance")

  <data_table.Table table={@table} label="Conventions">
    view cell(row, field) {
      match field {
        "paper" => <a href="/papers/{row.convention.term.paper_id}">{row.paper}</a>
        "relation" => <RelationCell convention={row.convention} reference={reference}/>
        else => "{@table.cell_text(row, field)}"
      }
    }
  </data_table.Table>
  if @table.page_count > 1 { <data_table.Footer table={@table}/> }
}

view RelationCell(convention: Convention, reference: PaperSymbol) {
  <span class="relation">
    <Symbol source={convention.term.symbol}/>
    match convention.relation {
      none => <small class="muted">" isn't connected to {reference.paper}"</small>
      some(relation) if relation.distance == 0 => <small class="muted">" is the reference"</small>
      some(relation) => {
        " = "
        <Fraction factor={relation.factor}/>
        " × "
        <Symbol source={as_one_term(reference.symbol)}/>
        <small class="muted">" in {reference.paper}"</small>
      }
    }
  </span>
}
