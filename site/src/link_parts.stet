// The parts of a link that several screens show.
import ../../src/core/chains { Status }
import ../../src/entry { Derivation, Step }
import ./addresses { link_address }
import ./notation { EquationView }

pub view StatusBadge(status: Status) {
  match status {
    :accepted => <span class="badge success">"Accepted"</span>
    :held => <span class="badge danger">"Held"</span>
    :retired => <span class="badge">"Retired"</span>
  }
}

pub view StepList(quantity: Str, steps: [Step]) {
  <ol class="steps">
    for step in steps key step.link.number { <StepRow quantity={quantity} step={step}/> }
  </ol>
}

pub view StepRow(quantity: Str, step: Step, children: view()) {
  live link = step.link

  <li>
    <EquationView equation={step.equation}/>
    <div>
      <p class="note">{@link.note}</p>
      <small class="byline">
        <a href={link_address(quantity, @link.number)}>"Link {@link.number}"</a>
        ", by {@link.author}"
        if step.equation != @link.equation { ", read backward" }
        if @link.comment_count > 0 { ", {@link.comment_count.with_noun("comment", "comments")}" }
      </small>
    </div>
    children()
  </li>
}

// The names of the papers between a chain's two ends.
pub fn papers_between(derivation: Derivation) -> Text {
  derivation.steps
    .map(step => copy step.equation.left.paper)[min(1, derivation.steps.size)..]
    .join(", ")
}

// Names a chain in a sentence, after "the".
pub fn chain_name(derivation: Derivation) -> Text {
  if derivation.steps.size == 1 {
    "direct link"
  } else {
    "chain through {papers_between(derivation)}"
  }
}
