// How each quantity converts between two papers, for Convert and for a formula's screen.
import ../../src/conversions { Conversion, Dictionary }
import ./link_parts { StepList, papers_between }
import ./notation { EquationView }

pub view ConversionList(conversions: [Conversion]) {
  <div class="conversions">
    for conversion in conversions key conversion.quantity.id {
      <ConversionRow conversion={conversion}/>
    }
  </div>
}

view ConversionRow(conversion: Conversion) {
  live derivation = conversion.derivation

  <details class="conversion">
    <summary>
      <span>
        <strong>{conversion.quantity.name}</strong>
        if not conversion.disputed_by.is_empty() {
          " " <span class="badge warning">"Disputed"</span>
        }
        <small class="byline">
          if @derivation.steps.size == 1 {
            "Compared directly"
          } else {
            "Through {papers_between(@derivation)}"
          }
        </small>
      </span>
      <EquationView equation={@derivation.equation}/>
    </summary>
    for number in conversion.disputed_by {
      <p class="alert warning">
        <span>
          "Part of this chain is in a loop that "
          <a href="/quantities/{conversion.quantity.id}/links/{number}">"held link {number}"</a>
          " fails to close. The factor may change when that's settled."
        </span>
      </p>
    }
    <StepList quantity={conversion.quantity.id} steps={@derivation.steps}/>
    <a href="/quantities/{conversion.quantity.id}">"All links for {conversion.quantity.name}"</a>
  </details>
}

pub view Unconnected(dictionary: Dictionary, from: Str, to: Str) {
  if dictionary.unconnected.is_empty() { return }

  <section class="unconnected">
    <h2>"Not connected yet"</h2>
    <p class="muted">
      "If you've compared one of these in the two papers, choose it to record the link."
    </p>
    <div class="row">
      for quantity in dictionary.unconnected key quantity.id {
        <a class="button small" href="/record?quantity={quantity.id}&left={from}&right={to}">
          {quantity.name}
        </a>
      }
    </div>
  </section>
}
