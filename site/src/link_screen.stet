// One link, and how it was checked.
import locale
import ../../src/links
import ./layout { Shell }
import ./link_parts { StatusBadge }
import ./loop_view { LoopView }
import ./notation { EquationView }

view LinkScreen(quantity: Text, number: Int) at "/quantities/{quantity}/links/{number}" in Shell {
  live shown = await Server.links.get(quantity, number)
  live link = @shown.link

  <title>"{@shown.quantity.name}, link {number}"</title>
  <hgroup>
    <a href="/quantities/{quantity}">{@shown.quantity.name}</a>
    <h1>"Link {number} " <StatusBadge status={@link.status}/></h1>
    <p>"Recorded by {@link.author} on {locale.moment_date(@link.recorded_at)}"</p>
  </hgroup>
  <div class="blackboard"><EquationView class="large" equation={@link.equation}/></div>
  <section>
    <h2>"How it was checked"</h2>
    <p class="note">{@link.note}</p>
  </section>
  for clash in @shown.clashes key clash.held.number {
    <section>
      <h2>
        if clash.held.number == number {
          "Why it's held out of conversions"
        } else {
          "Link {clash.held.number} disputes it"
        }
      </h2>
      <LoopView clash={clash}/>
    </section>
  }
}
