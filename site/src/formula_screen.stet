// One formula, as it was recorded.
import router
import widgets/dialog
import ../../src/entry { Heading }
import ../../src/formulas { Summary }
import ./formula_view { FormulaView }
import ./layout { Shell }
import ./notation { Symbol }

view FormulaScreen(id: Text) at "/formulas/{id}" in Shell {
  live shown = await Server.formulas.get(id)
  live summary = @shown.summary
  live recorded = @summary.recorded

  <title>{@summary.name}</title>
  <header>
    <hgroup>
      <h1>{@summary.name}</h1>
      <p>
        "From " <a href="/papers/{@recorded.paper.id}">{@recorded.paper.name}</a>
        ", added by {@summary.author}"
        if @summary.holds_everywhere { " " <span class="badge">"Holds in every paper"</span> }
      </p>
    </hgroup>
    if @shown.may_remove { <RemoveButton summary={@summary}/> }
  </header>
  <div class="blackboard recorded">
    <FormulaView class="large" shown={@recorded.formula} symbols={@recorded.symbols}/>
    <Legend quantities={@shown.quantities} symbols={@recorded.symbols}/>
  </div>
  <p class="note">{@shown.note}</p>
}

view RemoveButton(summary: Summary) {
  action remove() {
    skip if running

    if await dialog.confirm("Remove {summary.name}?", accept: "Remove it", is_destructive: true) {
      await Server.formulas.remove(summary.id)
      router.push("/formulas")
    }
  }

  <button class="ghost" on.click={remove()}>"Remove"</button>
}

view Legend(quantities: [Heading], symbols: Map<Text, Text>) {
  <ul class="legend">
    for quantity in quantities key quantity.id {
      <li>
        <Symbol source={symbols[quantity.id]}/> " "
        <a href="/quantities/{quantity.id}">{quantity.name}</a>
      </li>
    }
  </ul>
}
