// One quantity: every paper's convention for it, and the links that those come from.
import icons { Icon }
import ../../src/quantities
import ./convention_table { ConventionTable }
import ./layout { Shell }
import ./link_table { LinkTable }
import ./notation { Symbol }

view QuantityScreen(id: Text, edit relative_to: Text = "") at "/quantities/{id}" in Shell {
  live shown = await Server.quantities.get(id, @relative_to)
  live definition = @shown.definition

  <title>{@definition.name}</title>
  <header>
    <hgroup>
      <h1>"{@definition.name} " <Symbol source={@definition.symbol}/></h1>
      <p class="note">{@definition.description}</p>
    </hgroup>
    <a class="button primary" href="/record?quantity={id}">
      <Icon name={icons.plus}/>"Record a link"
    </a>
  </header>
  if @shown.links.is_empty() {
    <p class="empty">"Nobody has compared this between two papers yet."</p>
  }

  reference = @shown.reference else return

  <section class="conventions">
    <header>
      <h2>"Conventions"</h2>
      <label class="inline-field">
        "In terms of"
        <select value={reference.paper_id} on.change={@relative_to = value}>
          for term in @shown.conventions.map(it => copy it.term).sorted_by(it => copy it.paper) {
            <option value={term.paper_id}>{term.paper}</option>
          }
        </select>
      </label>
    </header>
    <ConventionTable conventions={@shown.conventions} reference={reference}/>
  </section>
  <section class="links">
    <h2>"Links"</h2>
    <LinkTable quantity={id} links={@shown.links}/>
  </section>
}
