// Every comparison that can't be right along with the rest.
import icons { Icon }
import ../../src/clashes
import ./failure_view { FailureView }
import ./layout { Shell }
import ./loop_view { LoopView }

view ClashesScreen() at "/clashes" in Shell {
  live open = await Server.clashes.list()
  live failing = await Server.clashes.failing()

  <title>"Clashes"</title>
  <hgroup>
    <h1>"Clashes"</h1>
    <p>
      "At least one link in each loop is wrong. It isn't always the one that's held."
      if not @failing.is_empty() {
        " Where a formula fails, either it or one of its links is wrong."
      }
    </p>
  </hgroup>
  if @open.is_empty() and @failing.is_empty() {
    <p class="empty">
      <Icon name={icons.circle_check}/>"No link is held. Every loop multiplies to one."
    </p>
  }
  for clash in @open key (clash.quantity.id, clash.held.number) {
    <article class="card stack">
      <h2><a href="/quantities/{clash.quantity.id}">{clash.quantity.name}</a></h2>
      <LoopView clash={clash}/>
    </article>
  }
  for it in @failing key it.summary.id { <FailureView failing={it}/> }
}
