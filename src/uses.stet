// Whether a link or a formula uses a paper or a quantity. If anyone's does, it can't be removed,
// and if someone else's does, only a leader can edit it.
part of state

// Each holds an id.
pub type Subject = paper(Text) | quantity(Text)

type Use = link | formula

// This leaves out the links and formulas of the user `except`. Held and retired links count, and
// if there are both a link and a formula, the answer is the link.
fn State.use_of(self, subject: Subject, except: Text? = none) -> Use? {
  if @is_linked(subject, except) { return :link }
  if @is_in_formula(subject, except) { :formula } else { none }
}

fn State.is_linked(self, subject: Subject, except: Text?) -> Bool {
  match subject {
    :paper(id) => @is_paper_linked(id, except)
    :quantity(id) => any index in 0..links_in(@networks.get(id)).size {
      @counts_link(id, index, except)
    }
  }
}

fn State.is_paper_linked(self, paper_id: Str, except: Text?) -> Bool {
  claim result == any id: Text { @has_link_to(id, paper_id, except) }

  ids = @networks.all().keys()
  prove every id: Text {
    if @has_link_to(id, paper_id, except) { ids.has(id) }
  }

  for at, id in ids {
    invariant every i in 0..at { not @has_link_to(ids[i], paper_id, except) }

    for index, link in links_in(@networks.get(id)) {
      if link.comparison.mentions(paper_id) and @counts_link(id, index, except) { return true }
    }
  }

  false
}

fn State.counts_link(self, quantity_id: Str, index: Int, except: Text?) -> Bool {
  except is none or @evidence.get((quantity_id, index))?.recorded_by != except
}

fn State.is_in_formula(self, subject: Subject, except: Text?) -> Bool {
  @formulas.all().values().any(it => it.added_by != except and it.mentions(subject))
}

fn RecordedFormula.mentions(self, subject: Subject) -> Bool {
  match subject {
    :paper(id) => @paper == id
    :quantity(id) => @formula.has_quantity(id)
  }
}
