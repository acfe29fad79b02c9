// A formula that fails between two papers, and the chains that make it fail.
import ../../src/clashes { FailingFormula }
import ./formula_view { FormulaView, SideView }
import ./link_parts { StepRow }
import ./notation { EquationView, Fraction }
import ./retire_dialog { RetireButton }

pub view FailureView(failing: FailingFormula) {
  live recorded = failing.summary.recorded

  <article class="card stack failure">
    <hgroup>
      <h2><a href="/formulas/{failing.summary.id}">{failing.summary.name}</a></h2>
      <p>"This should hold in every paper, but fails from {failing.from} to {failing.to}."</p>
    </hgroup>
    <div class="blackboard">
      <FormulaView class="large" shown={@recorded.formula} symbols={@recorded.symbols}/>
      <div class="verdict">
        for i, term in @recorded.formula.terms() key i {
          <div>
            <span class="formula"><SideView terms={[term]} symbols={@recorded.symbols}/></span>
            <small>"is multiplied by"</small>
            <span class="multiplier"><Fraction factor={failing.multipliers[i]}/></span>
          </div>
        }
      </div>
    </div>
    for chain in failing.chains key chain.quantity.id {
      <section aria-label={chain.quantity.name}>
        <header class="row">
          <h3><a href="/quantities/{chain.quantity.id}">{chain.quantity.name}</a></h3>
          <EquationView equation={chain.derivation.equation}/>
        </header>
        <ol class="steps">
          for step in chain.derivation.steps key step.link.number {
            <StepRow quantity={chain.quantity.id} step={step}>
              <RetireButton quantity={chain.quantity.id} link={step.link}/>
            </StepRow>
          }
        </ol>
      </section>
    }
  </article>
}
