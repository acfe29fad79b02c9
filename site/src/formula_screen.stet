// One formula, as it was recorded and in the paper that's chosen.
import router
import widgets/dialog
import ../../src/entry { Heading }
import ../../src/formulas { Converted, Summary, Written }
import ../../src/papers
import ./conversion_parts { ConversionList, CopyButton, Unconnected, is_disputed }
import ./formula_view { FormulaView }
import ./latex
import ./layout { Shell }
import ./notation { Symbol }
import ./picker { Picker, paper_options }

view FormulaScreen(id: Text, edit to: Text = "") at "/formulas/{id}" in Shell {
  live shown = await Server.formulas.get(id)
  live papers = await Server.papers.list()
  live converted = await Server.formulas.convert(id, @to)
  live summary = @shown.summary
  live recorded = @summary.recorded

  <title>{@summary.name}</title>
  <header>
    <hgroup>
      <h1>{@summary.name}</h1>
      <p>
        "From " <a href="/papers/{@recorded.paper.id}">{@recorded.paper.name}</a>
        ", added by {@summary.author}"
        if @summary.holds_everywhere { " " <span class="badge">"Holds in every paper"</span> }
      </p>
    </hgroup>
    if @shown.may_remove { <RemoveButton summary={@summary}/> }
  </header>
  if @shown.fails_between is some((from, to)) {
    <p class="alert danger">
      <span>
        "This fails between {from.name} and {to.name}, so either it or a link is wrong. "
        <a href="/clashes">"See the clashes"</a>
      </span>
    </p>
  }
  <div class="blackboard recorded">
    <FormulaView class="large" shown={@recorded.formula} symbols={@recorded.symbols}/>
    <Legend quantities={@shown.quantities} symbols={@recorded.symbols}/>
  </div>
  <p class="note">{@shown.note}</p>
  <div class="card">
    <Picker label="Show it in" options={paper_options(@papers)} chosen={edit @to}/>
  </div>
  if @converted is some(found) {
    <ConvertedView recorded={@recorded} converted={found}/>
    <Unconnected dictionary={found.dictionary} from={@recorded.paper.id} to={@to}/>
  }
}

view ConvertedView(recorded: Written, converted: Converted) {
  if converted.written is none {
    <p class="empty">"This can't be converted until each of its quantities is connected."</p>
  }

  written = converted.written else return

  <section class="converted">
    <header>
      <h2>
        "In {written.paper.name}"
        if converted.dictionary.conversions.any(is_disputed) {
          " " <span class="badge warning">"Disputed"</span>
        }
      </h2>
      <CopyButton
        source={latex.displayed(written.formula, written.symbols)}
        conversions={converted.dictionary.conversions}
      />
    </header>
    <div class="blackboard">
      <FormulaView
        class="large"
        shown={written.formula}
        symbols={written.symbols}
        recorded={copy recorded.formula}
      />
    </div>
    if written.paper.id != recorded.paper.id {
      <ConversionList conversions={converted.dictionary.conversions}/>
    }
  </section>
}

view RemoveButton(summary: Summary) {
  action remove() {
    skip if running

    if await dialog.confirm("Remove {summary.name}?", accept: "Remove it", is_destructive: true) {
      await Server.formulas.remove(summary.id)
      router.push("/formulas")
    }
  }

  <button class="ghost" on.click={remove()}>"Remove"</button>
}

view Legend(quantities: [Heading], symbols: Map<Text, Text>) {
  <ul class="legend">
    for quantity in quantities key quantity.id {
      <li>
        <Symbol source={symbols[quantity.id]}/> " "
        <a href="/quantities/{quantity.id}">{quantity.name}</a>
      </li>
    }
  </ul>
}
