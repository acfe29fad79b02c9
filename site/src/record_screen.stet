// The form for a new link. Other screens fill in its quantity and papers through the address.
import router
import /share/factor { Factor }
import ../../src/entry { Derivation, Equation }
import ../../src/links { NewLink, TypedFactor }
import ../../src/words { Note }
import ./addresses { link_address }
import ./layout { Field, Shell }
import ./link_parts { chain_name }
import ./notation { EquationView, Fraction }
import ./paper_forms { NewPaperDialog }
import ./picker { Picker, paper_options, quantity_options }
import ./quantity_forms { NewQuantityDialog }
import ../../src/papers
import ../../src/quantities

type Adding = nothing | paper | quantity

view RecordScreen(
  edit quantity: Text = "",
  edit left: Text = "",
  edit right: Text = "",
) at "/record" in Shell {
  live papers = await Server.papers.list()
  live quantities = await Server.quantities.list()
  var typed_factor = ""
  var adding = Adding.nothing

  action record(factor: TypedFactor, note: Note) {
    skip if running

    link = NewLink { quantity: @quantity, left: @left, factor, right: @right, note }
    number = await Server.links.record(link)
    router.push(link_address(link.quantity, number))
  }

  <title>"Record a link"</title>
  <hgroup>
    <h1>"Record a link"</h1>
    <p>
      "Is something missing from the lists? "
      <button class="link" on.click={@adding = :paper}>"Add a paper"</button> " or "
      <button class="link" on.click={@adding = :quantity}>"add a quantity"</button> "."
    </p>
  </hgroup>
  <form class="card link-form" on.submit={record(form)}>
    <Picker label="Quantity" options={quantity_options(@quantities)} chosen={edit @quantity}/>
    <div class="link-fields">
      <Picker label="In this paper" options={paper_options(@papers)} chosen={edit @left}/>
      <Field
        label="equals this factor"
        name="factor"
        placeholder="-1/2"
        required
        autocomplete="off"
        on.input={@typed_factor = value}
      />
      <Picker label="times the one in" options={paper_options(@papers)} chosen={edit @right}/>
    </div>
    if @left != @right and not [@quantity, @left, @right].has("") {
      <Preview
        quantity={@quantity}
        left={@left}
        typed={factor.parse(@typed_factor)}
        right={@right}
      />
    }
    <label>
      "How did you check it?"
      <textarea
        name="note"
        required
        placeholder="Which equations you compared, so that someone else can repeat it."
      ></textarea>
    </label>
    <footer>
      <button class="primary">"Record link"</button>
      <span class="muted">"A link can't be edited afterward, only retired."</span>
    </footer>
  </form>
  if @adding is :paper { <NewPaperDialog on.close={@adding = :nothing}/> }
  if @adding is :quantity { <NewQuantityDialog on.close={@adding = :nothing}/> }
}

// Shows the link both ways round, since the usual slip is to enter a factor's inverse.
view Preview(quantity: Text, left: Text, typed: Factor?, right: Text) {
  live outlook = Server.links.outlook(quantity, left, right)

  if @outlook is some(found) and typed is some(factor) {
    <div class="blackboard">
      <EquationView
        class="large"
        equation={Equation { left: found.left, factor, right: found.right }}
      />
      <div class="row">
        <span class="muted">"and so"</span>
        <EquationView
          equation={Equation { left: found.right, factor: factor.inverse(), right: found.left }}
        />
      </div>
    </div>
    <Advice factor={factor} known={found.known}/>
  }
}

// This is only advice. Another link may arrive first, so the server decides.
view Advice(factor: Factor, known: Derivation?) {
  match known {
    none => <p class="alert" role="status">
      "Nothing connects these two papers yet, so nothing can check this link."
    </p>
    some(chain) if chain.equation.factor.equals(factor) => <p class="alert success" role="status">
      "This agrees with the {chain_name(chain)}, and will confirm it."
    </p>
    some(chain) => <p class="alert danger" role="status">
      <span>
        "The {chain_name(chain)} gives " <Fraction factor={chain.equation.factor}/>
        ". If you're sure of yours, record it. It will be held out of conversions, and the leader will be shown the loop."
      </span>
    </p>
  }
}
