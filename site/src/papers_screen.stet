// The list of papers.
import fields
import icons { Icon }
import extra/data_table { column, DataTable }
import ../../src/papers
import ./layout { Shell }
import ./paper_forms { NewPaperDialog }

data Row { id: Text, name: Text, title: Text, authors: Text, year: Text }
Row is fields.Fields

view PapersScreen() at "/papers" in Shell {
  live listed = await Server.papers.list()
  live rows = @listed.map(row_for)
  live columns = [
    column("name", "Paper"),
    column("title", "Title", cell_class: "wrap", also_shows: ["authors"]),
    column("year", "Year"),
  ]
  live table = data_table.table(@rows, row => row.id, @columns, default_sort: "name")
  var is_adding = false

  <title>"Papers"</title>
  <header>
    <hgroup>
      <h1>"Papers"</h1>
      <p>"The papers and books whose conventions the group has to reconcile."</p>
    </hgroup>
    <button class="primary" on.click={@is_adding = true}>
      <Icon name={icons.plus}/>"Add a paper"
    </button>
  </header>
  <DataTable table={@table} label="Papers" empty="No papers yet. Add two that you want to compare.">
    view cell(row, field) {
      match field {
        "name" => <a class="row-link" href="/papers/{row.id}">{row.name}</a>
        "title" => <div><cite>{row.title}</cite><small class="byline">{row.authors}</small></div>
        else => "{@table.cell_text(row, field)}"
      }
    }
  </DataTable>
  if @is_adding { <NewPaperDialog on.close={@is_adding = false}/> }
}

fn row_for(paper: papers.Paper) -> Row {
  papers.Citation { name, title, authors, year, .. } = paper.citation
  Row { id: paper.id, name, title, authors, year: year.map(it => "{it}") else "" }
}
