// How each quantity converts between two papers, for Convert and for a formula's screen.
import icons { Icon }
import widgets/toasts
import ../../src/conversions { Conversion, Dictionary }
import ./addresses { link_address }
import ./latex
import ./link_parts { StepList, papers_between }
import ./notation { EquationView }

pub fn is_disputed(conversion: Conversion) -> Bool {
  not (conversion.disputed_by.is_empty() and conversion.failing.is_empty())
}

// `source` is LaTeX that rests on these conversions.
pub view CopyButton(source: Text, conversions: [Conversion]) {
  action copy_latex() {
    skip if running

    disputed = conversions.filter(is_disputed).map(it => copy it.quantity.name)
    if await Clipboard.write(latex.disputed_lines(disputed) + source) {
      toasts.show("Copied as LaTeX.", kind: :success)
    } else {
      toasts.show("This browser wouldn't copy it.", kind: :error)
    }
  }

  <button class="ghost" on.click={copy_latex()}>
    <Icon name={icons.clipboard_copy}/>"Copy as LaTeX"
  </button>
}

pub view ConversionList(conversions: [Conversion]) {
  <div class="conversions">
    for conversion in conversions key conversion.quantity.id {
      <ConversionRow conversion={conversion}/>
    }
  </div>
}

view ConversionRow(conversion: Conversion) {
  live derivation = conversion.derivation

  <details class="conversion">
    <summary>
      <span>
        <strong>{conversion.quantity.name}</strong>
        if is_disputed(conversion) {
          " " <span class="badge warning">"Disputed"</span>
        }
        <small class="byline">
          if @derivation.steps.size == 1 {
            "Compared directly"
          } else {
            "Through {papers_between(@derivation)}"
          }
        </small>
      </span>
      <EquationView equation={@derivation.equation}/>
    </summary>
    for number in conversion.disputed_by {
      <p class="alert warning">
        <span>
          "Part of this chain is in a loop that "
          <a href={link_address(conversion.quantity.id, number)}>"held link {number}"</a>
          " fails to close. The factor may change when that's settled."
        </span>
      </p>
    }
    for formula in conversion.failing key formula.id {
      <p class="alert warning">
        <span>
          "The formula " <a href="/formulas/{formula.id}">{formula.name}</a>
          " fails between these two papers. The factor may change when that's settled."
        </span>
      </p>
    }
    <StepList quantity={conversion.quantity.id} steps={@derivation.steps}/>
    <a href="/quantities/{conversion.quantity.id}">"All links for {conversion.quantity.name}"</a>
  </details>
}

pub view Unconnected(dictionary: Dictionary, from: Str, to: Str) {
  if dictionary.unconnected.is_empty() { return }

  <section class="unconnected">
    <h2>"Not connected yet"</h2>
    <p class="muted">
      "If you've compared one of these in the two papers, choose it to record the link."
    </p>
    <div class="row">
      for quantity in dictionary.unconnected key quantity.id {
        <a class="button small" href="/record?quantity={quantity.id}&left={from}&right={to}">
          {quantity.name}
        </a>
      }
    </div>
  </section>
}
