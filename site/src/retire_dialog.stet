// Retiring a link, which the leader does after seeing what would follow.
import calls
import widgets/dialog { Dialog }
import widgets/toasts
import ../../src/entry { Link }
import ../../src/retiring { Consequences }
import ./notation { EquationView }

// Draws nothing for someone who may not retire this link.
pub view RetireButton(quantity: Text, link: Link) {
  var is_asking = false

  if not link.may_retire { return }
  <button class="small" aria-label="Retire link {link.number}" on.click={@is_asking = true}>
    "Retire…"
  </button>
  if @is_asking {
    <RetireDialog quantity={quantity} link={link} on.close={@is_asking = false}/>
  }
}

view RetireDialog(quantity: Text, link: Link, on.close) {
  live consequences = Server.retiring.consequences(quantity, link.number)

  <Dialog aria-label="Retire link {link.number}?" on.close={on.close()}>
    <h2>"Retire link {link.number}?"</h2>
    <div class="blackboard"><EquationView equation={link.equation}/></div>
    if @consequences is some(found) {
      <RetireForm consequences={found} on.close={on.close()}/>
    } else if @consequences.failure is some(failure) {
      <p class="alert danger">{failure.message}</p>
    } else {
      <p class="muted" aria-busy="true">"Working out what would change…"</p>
    }
  </Dialog>
}

view RetireForm(consequences: Consequences, on.close) {
  live decision = calls.deciding_on(consequences.choice)

  <form
    on.submit={
      await Server.retiring.retire(@decision.seen, form)
      toasts.show("The link has been retired.", kind: :success)
      on.close()
    }
  >
    <ul class="consequences">
      for sentence in sentences(consequences) { <li>{sentence}</li> }
    </ul>
    <label>"Why is it being retired?" <textarea name="reason" required autofocus></textarea></label>
    <footer>
      <button class="danger">"Retire for good"</button>
      <button type="button" on.click={on.close()}>"Keep it"</button>
    </footer>
  </form>
}

fn sentences(consequences: Consequences) -> List<Text> {
  Consequences { released, still_held, changed, lost, .. } = consequences
  var found = List<Text>()
  if not released.is_empty() { found.push("{links_named(released)} will be accepted.") }
  if not still_held.is_empty() { found.push("{links_named(still_held)} will still be held.") }
  if changed > 0 {
    found.push("{pairs(changed)} will convert by a different factor.")
  }

  if lost > 0 { found.push("{pairs(lost)} will no longer convert.") }
  if changed + lost == 0 { found.push("Every factor stays as it is.") }
  formulas = consequences.choice.formulas
  for it in formulas.begin_failing { found.push("The formula {it.name} will begin failing.") }
  for it in formulas.stop_failing { found.push("The formula {it.name} will stop failing.") }
  found
}

fn links_named(numbers: [Int]) -> Text {
  "{if numbers.size == 1 { "Link" } else { "Links" }} {numbers.map(it => "{it}").join(", ")}"
}

fn pairs(count: Int) -> Text { "{count.with_noun("pair", "pairs")} of papers" }
