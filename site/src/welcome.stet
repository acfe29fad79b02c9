// What a visitor sees.
import /share/factor
import ../../src/entry { Equation, PaperSymbol }
import ./notation { EquationView }
import ./sign_in { SignInForm }

pub view Welcome() {
  <main class="welcome">
    <div class="stack">
      <h1>"Whose Minus Sign"</h1>
      <p class="muted">
        "The group's reference of how papers' conventions differ. It converts between any two, in exact fractions, and finds the comparisons that can't all be right."
      </p>
      <div class="blackboard"><EquationView class="large" equation={example()}/></div>
    </div>
    <SignInForm/>
  </main>
}

fn example() -> Equation {
  Equation {
    left: PaperSymbol { paper_id: "", paper: "their paper", symbol: `h_{\mu\nu}` },
    factor: factor.parse("-1/2") else panic("that's a fraction"),
    right: PaperSymbol { paper_id: "", paper: "your draft", symbol: `h_{\mu\nu}` },
  }
}
