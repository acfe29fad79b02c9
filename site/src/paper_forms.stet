// The forms for a paper's citation and its notations.
import editing { Draft }
import widgets/dialog { Dialog }
import ../../src/papers { Citation, Paper, Usage }
import ./layout { Field, SaveOrCancel }
import ./notation { Symbol }

pub view NewPaperDialog(on.close) {
  var draft = Draft<Citation>.blank()

  <Dialog aria-label="New paper" on.close={on.close()}>
    <h2>"New paper"</h2>
    <form
      edits={edit @draft}
      key={1}
      on.submit={
        _ = await Server.papers.add(form)
        on.close()
      }
    >
      <CitationFields draft={edit @draft}/>
      <SaveOrCancel on.cancel={on.close()}/>
    </form>
  </Dialog>
}

pub view EditPaperDialog(paper: Paper, on.close) {
  var draft = Draft.of(paper.citation)

  <Dialog aria-label="Edit paper" on.close={on.close()}>
    <h2>"Edit paper"</h2>
    <form
      edits={edit @draft}
      key={paper.id}
      on.submit={
        await Server.papers.update(paper.id, form)
        on.close()
      }
    >
      <CitationFields draft={edit @draft}/>
      <SaveOrCancel on.cancel={on.close()}/>
    </form>
  </Dialog>
}

view CitationFields(edit draft: Draft<Citation>) {
  <Field
    label="Short name"
    value={edit @draft.name}
    placeholder="What you call it at the board"
    required
    autofocus
  />
  <Field label="Title" value={edit @draft.title}/>
  <Field label="Authors" value={edit @draft.authors}/>
  <Field label="Year" value={edit @draft.year} inputmode="numeric"/>
  <Field label="Web address" value={edit @draft.url} placeholder="https://arxiv.org/abs/…"/>
}

pub view NotationDialog(paper: Text, usage: Usage, on.close) {
  var draft = Draft.of(usage.notation)

  <Dialog aria-label="Notation" on.close={on.close()}>
    <h2>"{usage.quantity}, in this paper"</h2>
    <form
      edits={edit @draft}
      key={usage.quantity_id}
      on.submit={
        await Server.papers.set_notation(paper, usage.quantity_id, form)
        on.close()
      }
    >
      <div class="symbol-field">
        <Field
          label="Its symbol, in TeX"
          value={edit @draft.symbol}
          placeholder="The usual one"
          autofocus
        />
        <output aria-label="Preview"><Symbol source={@draft.symbol.text()}/></output>
      </div>
      <Field label="Where it's defined" value={edit @draft.place} placeholder="Eq. (2.4)"/>
      <SaveOrCancel on.cancel={on.close()}/>
    </form>
  </Dialog>
}
