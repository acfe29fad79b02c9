// The parts of a link that several screens show.
import ../../src/core/chains { Status }
import ../../src/entry { Derivation }

pub view StatusBadge(status: Status) {
  match status {
    :accepted => <span class="badge success">"Accepted"</span>
    :held => <span class="badge danger">"Held"</span>
    :retired => <span class="badge">"Retired"</span>
  }
}

// The names of the papers between a chain's two ends.
pub fn papers_between(derivation: Derivation) -> Text {
  derivation.steps
    .map(step => copy step.equation.left.paper)[min(1, derivation.steps.size)..]
    .join(", ")
}

// Names a chain in a sentence, after "the".
pub fn chain_name(derivation: Derivation) -> Text {
  if derivation.steps.size == 1 {
    "direct link"
  } else {
    "chain through {papers_between(derivation)}"
  }
}
