// The forms for a paper's citation.
import editing { Draft }
import widgets/dialog { Dialog }
import ../../src/papers { Citation }
import ./layout { Field, SaveOrCancel }

pub view NewPaperDialog(on.close) {
  var draft = Draft<Citation>.blank()

  <Dialog aria-label="New paper" on.close={on.close()}>
    <h2>"New paper"</h2>
    <form
      edits={edit @draft}
      key={1}
      on.submit={
        _ = await Server.papers.add(form)
        on.close()
      }
    >
      <CitationFields draft={edit @draft}/>
      <SaveOrCancel on.cancel={on.close()}/>
    </form>
  </Dialog>
}

view CitationFields(edit draft: Draft<Citation>) {
  <Field
    label="Short name"
    value={edit @draft.name}
    placeholder="What you call it at the board"
    required
    autofocus
  />
  <Field label="Title" value={edit @draft.title}/>
  <Field label="Authors" value={edit @draft.authors}/>
  <Field label="Year" value={edit @draft.year} inputmode="numeric"/>
  <Field label="Web address" value={edit @draft.url} placeholder="https://arxiv.org/abs/…"/>
}
