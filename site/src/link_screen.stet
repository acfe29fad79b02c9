// One link, and how it was checked.
import locale
import ../../src/discussion
import ../../src/links { LinkPage }
import ./addresses { link_address }
import ./discussion_view { Discussion }
import ./layout { Shell }
import ./link_parts { StatusBadge }
import ./loop_view { LoopView }
import ./notation { EquationView }
import ./retire_dialog { RetireButton }

view LinkScreen(quantity: Text, number: Int) at "/quantities/{quantity}/links/{number}" in Shell {
  live shown = await Server.links.get(quantity, number)
  live comments = await Server.discussion.list(quantity, number)
  live link = @shown.link

  <title>"{@shown.quantity.name}, link {number}"</title>
  <header>
    <hgroup>
      <a href="/quantities/{quantity}">{@shown.quantity.name}</a>
      <h1>"Link {number} " <StatusBadge status={@link.status}/></h1>
      <p>"Recorded by {@link.author} on {locale.moment_date(@link.recorded_at)}"</p>
    </hgroup>
    <RetireButton quantity={quantity} link={@link}/>
  </header>
  <History shown={@shown}/>
  <div class="blackboard"><EquationView class="large" equation={@link.equation}/></div>
  <section>
    <h2>"How it was checked"</h2>
    <p class="note">{@link.note}</p>
  </section>
  for clash in @shown.clashes key clash.held.number {
    <section>
      <h2>
        if clash.held.number == number {
          "Why it's held out of conversions"
        } else {
          "Link {clash.held.number} disputes it"
        }
      </h2>
      <LoopView clash={clash}/>
    </section>
  }
  <Discussion quantity={quantity} number={number} comments={@comments}/>
}

view History(shown: LinkPage) {
  if shown.retirement is some(retirement) {
    <div class="alert warning">
      <div>
        <strong>
          "{retirement.leader} retired this link on {locale.moment_date(retirement.retired_at)}. No conversion uses it."
        </strong>
        <p class="note">{retirement.reason}</p>
      </div>
    </div>
  } else if shown.released_by is some(number) {
    <p class="alert">
      <span>
        "This was held until "
        <a href={link_address(shown.quantity.id, number)}>"link {number}"</a>
        " was retired."
      </span>
    </p>
  }
}
