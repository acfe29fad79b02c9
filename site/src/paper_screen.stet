// One paper, and how it writes each quantity.
import icons { Icon }
import router
import extra/data_table { DataTable, actions_column, column }
import ../../src/papers { Citation, Usage }
import ./change_buttons { ChangeButtons }
import ./layout { Shell }
import ./notation { Symbol }
import ./paper_forms { EditPaperDialog, NotationDialog }

view PaperScreen(id: Text) at "/papers/{id}" in Shell {
  live shown = await Server.papers.get(id)
  var is_editing = false

  <title>{@shown.paper.citation.name}</title>
  <header>
    <hgroup>
      <h1>{@shown.paper.citation.name}</h1>
      <CitationLine citation={@shown.paper.citation}/>
    </hgroup>
    <ChangeButtons
      name={@shown.paper.citation.name}
      shown={@shown.paper}
      lock={@shown.lock}
      may_edit={@shown.may_edit}
      may_remove={@shown.may_remove}
      on.edit={@is_editing = true}
      on.remove={
        await Server.papers.remove(value)
        router.push("/papers")
      }
    />
    if @is_editing {
      <EditPaperDialog paper={@shown.paper} on.close={@is_editing = false}/>
    }
    <a class="button primary" href="/?from={id}">
      <Icon name={icons.arrow_left_right}/>"Convert from this"
    </a>
  </header>
  <section>
    <h2>"Its notation"</h2>
    <p class="muted">
      "A symbol in gray is the usual one. If this paper has its own, write that down, and equations will use it."
    </p>
    <UsageTable paper={id} usages={@shown.usages}/>
  </section>
}

view CitationLine(citation: Citation) {
  <p>
    if not citation.authors.is_blank() { "{citation.authors}, " }
    <cite>{citation.title}</cite>
    if citation.year is some(year) { " ({year})" }
    if safe_href(citation.url else "") is some(href) and citation.url is not none {
      " · "
      <a href={href} target="_blank" rel="noopener noreferrer">"Open the paper"</a>
    }
  </p>
}

view UsageTable(paper: Text, usages: List<Usage>) {
  live columns = [
    column("quantity", "Quantity"),
    column("symbol", "Symbol", sortable: false),
    column("notation.place", "Where it's defined", cell_class: "wrap"),
    column("accepted", "Accepted links"),
    actions_column("Edit"),
  ]
  live table =
    data_table.table(usages, usage => usage.quantity_id, @columns, default_sort: "-accepted")
  var editing_id = ""

  <DataTable table={@table} label="Quantities in this paper" empty="There are no quantities yet.">
    view cell(usage, field) {
      match field {
        "quantity" => <a href="/quantities/{usage.quantity_id}?relative_to={paper}">
          {usage.quantity}
        </a>
        "symbol" => <span class.muted={usage.notation.symbol is none}>
          <Symbol source={usage.symbol}/>
        </span>
        "actions" => <button
          class="ghost icon small"
          aria-label="Edit the notation for {usage.quantity}"
          on.click={@editing_id = usage.quantity_id}
        >
          <Icon name={icons.pencil}/>
        </button>
        else => "{@table.cell_text(usage, field)}"
      }
    }
  </DataTable>
  if usages.first_where(it => it.quantity_id == @editing_id) is some(usage) {
    <NotationDialog paper={paper} usage={usage} on.close={@editing_id = ""}/>
  }
}
