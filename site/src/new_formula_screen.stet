// The form for a new formula.
import icons { Icon }
import router
import widgets/combobox { Option }
import /share/factor
import /share/formula { Exponent, Formula, Power, Powers, Side, Term, max_quantities, max_terms }
import ../../src/formulas
import ../../src/papers
import ../../src/quantities
import ./formula_view { FormulaView }
import ./layout { Field, Shell }
import ./picker { Picker, paper_options, quantity_options }

// What's in the fields so far, for the preview. An id stays with its row.
data TypedPower { key id: Int, quantity: Text = "", exponent: Text = "1" }

data TypedTerm {
  key id: Int,
  coefficient: Text = "1",
  fixed: Text = "",
  powers: List<TypedPower> = [],
}

fn new_power() -> TypedPower { TypedPower { id: Random.below(1 << 50) } }
fn new_term() -> TypedTerm { TypedTerm { id: Random.below(1 << 50) } }

view NewFormulaScreen() at "/formulas/new" in Shell {
  live papers = await Server.papers.list()
  live quantities = await Server.quantities.list()
  live options = quantity_options(@quantities)
  var paper = ""
  var left: List<TypedTerm> = [TypedTerm { id: 0 }]
  var right: List<TypedTerm> = [TypedTerm { id: 0 }]

  <title>"Add a formula"</title>
  <hgroup>
    <h1>"Add a formula"</h1>
    <p>"Enter it just as its paper has it."</p>
  </hgroup>

  // allow(unchecked-edit): This form only adds, and its hidden fields hold what was just picked.
  <form
    class="card formula-form"
    on.submit={
      id = await Server.formulas.add(form)
      router.push("/formulas/{id}")
    }
  >
    <div class="columns">
      <Field
        label="Name"
        name="name"
        placeholder="Einstein's equation"
        required
        autocomplete="off"
      />
      <Picker label="From this paper" options={paper_options(@papers)} chosen={edit @paper}/>
      <input type="hidden" name="paper" value={@paper}/>
    </div>
    <SideFields label="Left side" side="left" options={@options} terms={edit @left}/>
    <SideFields label="Right side" side="right" options={@options} terms={edit @right}/>
    <div class="blackboard">
      if @paper.is_empty() {
        <span class="muted">"Choose the paper to see the formula in its symbols."</span>
      } else {
        <Preview paper={@paper} typed={formula_of(@left, @right)}/>
      }
    </div>
    <label>
      "Note"
      <textarea
        name="note"
        required
        placeholder="Where it is in the paper, and what it assumes."
      ></textarea>
    </label>
    <div>
      <label><input type="checkbox" name="holds_everywhere"/> "Holds in every paper"</label>
      <small class="byline">
        "Tick this for a definition, and the links will be checked against it."
      </small>
    </div>
    <footer>
      <button class="primary">"Add formula"</button>
      <span class="muted">"A formula can't be edited afterward, only removed."</span>
    </footer>
  </form>
}

view SideFields(label: Str, side: Literal, options: [Option], edit terms: List<TypedTerm>) {
  <fieldset class="side-fields" name={side}>
    <legend>{label}</legend>
    for i, term in @terms {
      <TermFields
        label="{label}, term {i + 1}"
        side={side}
        options={options}
        term={edit @terms[i]}
        on.remove={@terms.retain(it => it.id != term.id)}
      />
    }
    <div class="row">
      <button
        type="button"
        class="small"
        aria-label="{label}: add a term"
        disabled={@terms.size >= max_terms}
        on.click={@terms.push(new_term())}
      >
        <Icon name={icons.plus}/>"Add a term"
      </button>
      if @terms.is_empty() { <small class="muted">"This side is 0."</small> }
      if @terms.size >= max_terms {
        <small class="muted">"A side can have up to six terms."</small>
      }
    </div>
  </fieldset>
}

view TermFields(label: Str, side: Literal, options: [Option], edit term: TypedTerm, on.remove) {
  <div class="term-fields" role="group" aria-label={label}>
    <Field
      label="Coefficient"
      name="{side}[{@term.id}].coefficient"
      value="1"
      required
      autocomplete="off"
      on.input={@term.coefficient = value}
    />
    <Field
      label="Fixed TeX"
      name="{side}[{@term.id}].fixed"
      placeholder="Optional, as \\pi G"
      autocomplete="off"
      on.input={@term.fixed = value}
    />
    <fieldset class="powers" name="{side}[{@term.id}].powers" aria-label="Quantities">
      for i, power in @term.powers {
        <div class="power-fields">
          <Picker label="Quantity" options={options} chosen={edit @term.powers[i].quantity}/>
          <input
            type="hidden"
            name="{side}[{@term.id}].powers[{power.id}].quantity"
            value={power.quantity}
          />
          <Field
            label="Power"
            name="{side}[{@term.id}].powers[{power.id}].exponent"
            value="1"
            required
            autocomplete="off"
            on.input={@term.powers[i].exponent = value}
          />
          <RemoveRow
            label="{label}: remove quantity {i + 1}"
            on.click={@term.powers.retain(it => it.id != power.id)}
          >
            <Icon name={icons.x}/>
          </RemoveRow>
        </div>
      }
      <div class="row">
        <button
          type="button"
          class="small ghost"
          aria-label="{label}: add a quantity"
          disabled={@term.powers.size >= max_quantities}
          on.click={@term.powers.push(new_power())}
        >
          <Icon name={icons.plus}/>"Add a quantity"
        </button>
        if @term.powers.size >= max_quantities {
          <small class="muted">"A term can have up to four quantities."</small>
        }
      </div>
    </fieldset>
    <RemoveRow label="{label}: remove" on.click={on.remove()}>
      <Icon name={icons.trash_2}/>
    </RemoveRow>
  </div>
}

view RemoveRow(label: Str, children: view(), on.click) {
  <button type="button" class="ghost icon" aria-label={label} title={label} on.click={on.click()}>
    children()
  </button>
}

view Preview(paper: Text, typed: Formula?) {
  live source = Server.papers.get(paper)
  live symbols = Map.of(@source?.usages else [], it => (it.quantity_id, it.symbol))

  if typed is some(found) and found.quantities().all(id => @symbols.has(id)) {
    <FormulaView class="large" shown={found} symbols={@symbols}/>
  } else {
    <span class="muted">"The formula will show here once each of its terms is complete."</span>
  }
}

// Returns none while any field is unfinished or wrong.
fn formula_of(left: [TypedTerm], right: [TypedTerm]) -> Formula? {
  Formula { left: try side_of(left), right: try side_of(right) }
}

fn side_of(typed: [TypedTerm]) -> Side<Term>? {
  var terms = List<Term>()
  for term in typed {
    var powers = List<Power>()
    for power in term.powers {
      exponent = try Exponent.of(try power.exponent.trim().to_int())
      powers.push(Power { quantity: power.quantity, exponent })
    }

    terms.push(Term {
      coefficient: try factor.parse(term.coefficient),
      fixed: if term.fixed.is_blank() { none } else { term.fixed },
      powers: try Powers.of(powers),
    })
  }

  Side.of(terms)
}
