// A held link beside the chain that contradicts it, which together make a loop.
import ../../src/entry { Clash, Step }
import ./link_map { LinkMap }
import ./link_parts { StepRow, chain_name }
import ./notation { EquationView, Fraction }
import ./retire_dialog { RetireButton }

pub view LoopView(clash: Clash) {
  live quantity = clash.quantity.id
  live held = Step { link: clash.held, equation: clash.held.equation }
  live steps = clash.chain.steps + [@held]

  <div class="loop">
    <div class="blackboard verdict">
      <div>
        <small>"The held link says"</small>
        <EquationView class="danger" equation={clash.held.equation}/>
      </div>
      <div>
        <small>"but the {chain_name(clash.chain)} says"</small>
        <EquationView equation={clash.chain.equation}/>
      </div>
      <RoundTrip clash={clash}/>
    </div>
    <div class="loop-map">
      <LinkMap quantity={@quantity} steps={@steps} label="The loop"/>
    </div>
    <div class="loop-links">
      <h3>"Held"</h3>
      <ol class="steps held">
        <LoopStep quantity={@quantity} step={@held}/>
      </ol>
      <h3>"Accepted"</h3>
      <ol class="steps accepted">
        for step in clash.chain.steps key step.link.number {
          <LoopStep quantity={@quantity} step={step}/>
        }
      </ol>
    </div>
  </div>
}

view LoopStep(quantity: Text, step: Step) {
  <StepRow quantity={quantity} step={step}>
    <RetireButton quantity={quantity} link={step.link}/>
  </StepRow>
}

view RoundTrip(clash: Clash) {
  <div>
    <small>"Out along the chain and back by the held link"</small>
    <span class="round-trip">
      for step in clash.chain.steps key step.link.number {
        <Fraction factor={step.equation.factor}/> " × "
      }
      <Fraction factor={clash.held.equation.factor.inverse()}/>
      " = " <Fraction factor={clash.round_trip}/> " ≠ 1"
    </span>
  </div>
}
