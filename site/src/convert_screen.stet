// The first screen, which converts every quantity between two papers.
import icons { Icon }
import ../../src/conversions { Conversion }
import ../../src/overview
import ../../src/papers
import ./conversion_parts { ConversionList, CopyButton, Unconnected }
import ./latex
import ./layout { Shell }
import ./overview_view { OverviewView }
import ./picker { Picker, paper_options }

view ConvertScreen(edit from: Text = "", edit to: Text = "") at "/" in Shell {
  live papers = await Server.papers.list()
  live dictionary = await Server.conversions.between(@from, @to)
  live overview = await Server.overview.get()

  <title>"Convert"</title>
  <header>
    <hgroup>
      <h1>"Convert"</h1>
      <p>
        "Take a formula from one paper, and substitute these to get it in the other's conventions."
      </p>
    </hgroup>
    <a class="button primary" href="/record?left={@from}&right={@to}">
      <Icon name={icons.plus}/>"Record a link"
    </a>
  </header>
  <div class="card paper-pair">
    <Picker label="From" options={paper_options(@papers)} chosen={edit @from}/>
    <button
      class="icon"
      aria-label="Swap the papers"
      title="Swap the papers"
      on.click={(@from, @to) = (@to, @from)}
    >
      <Icon name={icons.arrow_left_right}/>
    </button>
    <Picker label="To" options={paper_options(@papers)} chosen={edit @to}/>
  </div>
  if @dictionary is some(found) {
    <Conversions conversions={found.conversions}/>
    <Unconnected dictionary={found} from={@from} to={@to}/>
  } else {
    <p class="muted prompt">
      "Choose two different papers. Nobody needs to have compared them directly."
    </p>
    <OverviewView shown={@overview}/>
  }
}

view Conversions(conversions: [Conversion]) {
  if conversions.is_empty() {
    <p class="empty">"No chain of accepted links connects these two papers yet."</p>
    return
  }

  <section>
    <header>
      <h2>"{conversions.size.with_noun("quantity converts", "quantities convert")}"</h2>
      <CopyButton
        source={latex.aligned(conversions.map(it => copy it.derivation.equation))}
        conversions={conversions}
      />
    </header>
    <ConversionList conversions={conversions}/>
  </section>
}
