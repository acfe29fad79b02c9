// The forms for a quantity's definition.
import editing { Draft }
import widgets/dialog { Dialog }
import ../../src/quantities { Definition }
import ./layout { Field, SaveOrCancel }
import ./notation { Symbol }

pub view NewQuantityDialog(on.close) {
  var draft = Draft<Definition>.blank()

  <Dialog aria-label="New quantity" on.close={on.close()}>
    <h2>"New quantity"</h2>
    <form
      edits={edit @draft}
      key={1}
      on.submit={
        _ = await Server.quantities.add(form)
        on.close()
      }
    >
      <DefinitionFields draft={edit @draft}/>
      <SaveOrCancel on.cancel={on.close()}/>
    </form>
  </Dialog>
}

pub view EditQuantityDialog(id: Text, definition: Definition, on.close) {
  var draft = Draft.of(definition)

  <Dialog aria-label="Edit quantity" on.close={on.close()}>
    <h2>"Edit quantity"</h2>
    <form
      edits={edit @draft}
      key={id}
      on.submit={
        await Server.quantities.update(id, form)
        on.close()
      }
    >
      <DefinitionFields draft={edit @draft}/>
      <SaveOrCancel on.cancel={on.close()}/>
    </form>
  </Dialog>
}

view DefinitionFields(edit draft: Draft<Definition>) {
  <Field label="Name" value={edit @draft.name} placeholder="Ricci tensor" required autofocus/>
  <div class="symbol-field">
    <Field
      label="Usual symbol, in TeX"
      value={edit @draft.symbol}
      placeholder="R_\{\\mu\\nu}"
      required
    />
    <output aria-label="Preview"><Symbol source={@draft.symbol.text()}/></output>
  </div>
  <label>
    "What exactly is compared"
    <textarea
      value={edit @draft.description}
      placeholder="Say which indices are up, if that changes the sign."
    ></textarea>
  </label>
}
