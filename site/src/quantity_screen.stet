// One quantity: every paper's convention for it, and the links that those come from.
import icons { Icon }
import router
import ../../src/entry { Link, Step }
import ../../src/quantities
import ./change_buttons { ChangeButtons }
import ./convention_table { ConventionTable }
import ./layout { Shell }
import ./link_map { LinkMap }
import ./link_table { LinkTable }
import ./notation { Symbol }
import ./picker { Picker, linked_paper_options }
import ./quantity_forms { EditQuantityDialog }

view QuantityScreen(id: Text, edit relative_to: Text = "") at "/quantities/{id}" in Shell {
  live shown = await Server.quantities.get(id, @relative_to)
  live definition = @shown.definition
  var is_editing = false

  <title>{@definition.name}</title>
  <header>
    <hgroup>
      <h1>"{@definition.name} " <Symbol source={@definition.symbol}/></h1>
      <p class="note">{@definition.description}</p>
    </hgroup>
    <ChangeButtons
      name={@definition.name}
      shown={@definition}
      lock={@shown.lock}
      may_edit={@shown.may_edit}
      may_remove={@shown.may_remove}
      on.edit={@is_editing = true}
      on.remove={
        await Server.quantities.remove(id, value)
        router.push("/quantities")
      }
    />
    if @is_editing {
      <EditQuantityDialog id={id} definition={@definition} on.close={@is_editing = false}/>
    }
    <a class="button primary" href="/record?quantity={id}">
      <Icon name={icons.plus}/>"Record a link"
    </a>
  </header>
  if @shown.links.is_empty() {
    <p class="empty">"Nobody has compared this between two papers yet."</p>
  }

  held = @shown.links.count(it => it.status is :held)

  if held > 0 {
    <p class="alert warning">
      <span>
        "{held.with_noun("held link contradicts", "held links contradict")} some of the factors below. "
        <a href="/clashes">"See the clashes"</a>
      </span>
    </p>
  }

  reference = @shown.reference else return

  <div class="columns">
    <MapSection quantity={id} links={@shown.links}/>
    <section class="conventions">
      <header>
        <h2>"Conventions"</h2>
        <Picker
          label="In terms of"
          options={linked_paper_options(@shown.conventions.map(it => copy it.term))}
          chosen={edit @relative_to}
          usual={reference.paper_id}
        />
      </header>
      <ConventionTable conventions={@shown.conventions} reference={reference}/>
    </section>
  </div>
  <section class="links">
    <h2>"Links"</h2>
    <LinkTable quantity={id} links={@shown.links}/>
  </section>
}

view MapSection(quantity: Text, links: [Link]) {
  live steps = links
    .filter(it => it.status is not :retired)
    .map(link => Step { link, equation: link.equation })

  if @steps.is_empty() { return }
  <section>
    <h2>"Map"</h2>
    <LinkMap
      quantity={quantity}
      steps={@steps}
      label="The accepted and held links"
      is_zoomable={true}
    />
    <small class="muted">
      "An arrow from A to B marked 2 says that A = 2 × B. A dashed red line is held."
    </small>
  </section>
}
