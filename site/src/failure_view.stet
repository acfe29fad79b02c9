// A formula that fails between two papers, and the chains that make it fail.
import ../../src/clashes { FailingFormula, QuantityChain }
import ../../src/conversions
import ./formula_view { FormulaView, SideView }
import ./link_parts { StepRow }
import ./notation { EquationView, Fraction }
import ./retire_dialog { RetireButton }

pub view FailureView(failing: FailingFormula) {
  live recorded = failing.summary.recorded
  var is_expanded = false

  <article class="card stack failure">
    <hgroup>
      <h2><a href="/formulas/{failing.summary.id}">{failing.summary.name}</a></h2>
      <p>
        "This should hold in every paper, but fails from {failing.from.name} to {failing.to.name}."
      </p>
    </hgroup>
    <div class="blackboard">
      <FormulaView class="large" shown={@recorded.formula} symbols={@recorded.symbols}/>
      <div class="verdict">
        for i, term in @recorded.formula.terms() key i {
          <div>
            <span class="formula"><SideView terms={[term]} symbols={@recorded.symbols}/></span>
            <small>"is multiplied by"</small>
            <span class="multiplier"><Fraction factor={failing.multipliers[i]}/></span>
          </div>
        }
      </div>
    </div>
    if failing.chains is some(chains) {
      <ChainList chains={chains}/>
    } else if @is_expanded {
      <FetchedChains failing={failing}/>
    } else {
      <div>
        <button
          aria-label="Show the chains of {failing.summary.name}"
          on.click={@is_expanded = true}
        >
          "Show the chains"
        </button>
      </div>
    }
  </article>
}

view FetchedChains(failing: FailingFormula) {
  live dictionary = Server.conversions.between(failing.from.id, failing.to.id)

  if @dictionary is some(some(found)) {
    <ChainList
      chains={
        found.conversions
          .filter(it => failing.summary.recorded.formula.has_quantity(it.quantity.id))
          .map(it => QuantityChain { quantity: it.quantity, derivation: it.derivation })
      }
    />
  } else if @dictionary.failure is some(failure) {
    <p class="alert danger">{failure.message}</p>
  } else {
    <p class="muted" aria-busy="true">"Finding the chains…"</p>
  }
}

view ChainList(chains: [QuantityChain]) {
  for chain in chains key chain.quantity.id {
    <section aria-label={chain.quantity.name}>
      <header class="row">
        <h3><a href="/quantities/{chain.quantity.id}">{chain.quantity.name}</a></h3>
        <EquationView equation={chain.derivation.equation}/>
      </header>
      <ol class="steps">
        for step in chain.derivation.steps key step.link.number {
          <StepRow quantity={chain.quantity.id} step={step}>
            <RetireButton quantity={chain.quantity.id} link={step.link}/>
          </StepRow>
        }
      </ol>
    </section>
  }
}
