// What the server saves. Rows are held in memory, and each change is synced to a log on disk before
// the reply is sent. The reference's tables are private to this module, so other code reads them
// through access.stet and writes them through changes.stet. Every change has to pass rules.stet.
part access
part changes
part rules
part saved_rows
part uses

import calls
import text_search
import server/backend { User }
import server/members
import server/saved_state
import server/store
import /share/formula { Formula, Term }
import /share/naming { name_key }
import ./core/chains { Comparison, Link, Status }
import ./core/converting
import ./core/network { Network }
import ./roles { Role }
import ./words { Line, Note, Paragraph, ShortName, Symbol, UserName, WebAddress, Year }

// `name` is what the group calls the paper, such as "MTW".
pub data Citation { name: ShortName, title: Line, authors: Line, year: Year?, url: WebAddress? }

pub data Paper { citation: Citation, added_by: Text }

// A rule keeps names with the same key apart, since a unique index would stop the server from
// starting if an earlier release had let a pair in.
pub data PaperIndexes { name: store.Index<Text> }

pub PaperIndexes is store.Indexes<Text, Paper> {
  fn add_keys(edit self, _id: Text, paper: Paper) { @name.add(name_key(paper.citation.name)) }
}

// `symbol` is in TeX.
pub data Definition { name: ShortName, symbol: Symbol, description: Paragraph }

pub data Quantity { definition: Definition, added_by: Text }

pub data QuantityIndexes { name: store.Index<Text> }

pub QuantityIndexes is store.Indexes<Text, Quantity> {
  fn add_keys(edit self, _id: Text, quantity: Quantity) {
    @name.add(name_key(quantity.definition.name))
  }
}

// A name's key alone would put "É" after "Z".
fn alphabetical_key(name: Str) -> (Text, Text) {
  (text_search.fold(name_key(name)), name_key(name))
}

// How one paper writes a quantity. `symbol` is none if it uses the usual one.
pub data Notation { symbol: Symbol? = none, place: Line = "" }

pub fn Notation.symbol_for(self, definition: Definition) -> Symbol {
  @symbol else definition.symbol
}

// How a link was checked.
pub data Evidence { note: Note, recorded_by: Text, recorded_at: Moment }

pub data EvidenceIndexes { time: store.Index<Moment> }

pub EvidenceIndexes is store.Indexes<(Text, Int), Evidence> {
  fn add_keys(edit self, _key: (Text, Int), evidence: Evidence) { @time.add(evidence.recorded_at) }
}

// `released` has the indexes of the held links that this let in.
pub data Retirement { reason: Note, retired_by: Text, retired_at: Moment, released: List<Size> }

pub data Comment { text: Note, written_by: Text, written_at: Moment }

// `paper` is the id of the one that it's from.
pub data RecordedFormula {
  name: ShortName,
  paper: Text,
  note: Note,
  formula: Formula,
  holds_everywhere: Bool,
  added_by: Text,
}

pub data FormulaIndexes { name: store.Index<Text> }

pub FormulaIndexes is store.Indexes<Text, RecordedFormula> {
  fn add_keys(edit self, _id: Text, recorded: RecordedFormula) {
    @name.add(name_key(recorded.name))
  }
}

pub type State {
  // By user id. Show these to others, and not email addresses.
  pub names: store.Table<Text, UserName> = store.Table(),

  // By their ids.
  papers: store.Table<Text, Paper, store.InMemory, PaperIndexes> = store.Table(),
  quantities: store.Table<Text, Quantity, store.InMemory, QuantityIndexes> = store.Table(),
  formulas: store.Table<Text, RecordedFormula, store.InMemory, FormulaIndexes> = store.Table(),

  // By quantity id and paper id.
  notations: store.Table<(Text, Text), Notation> = store.Table(),

  // By quantity id. A quantity's links are one row, since they have to agree with each other.
  networks: store.Table<Text, Network> = store.Table(),

  // By quantity id and the link's index in its network.
  evidence: store.Table<(Text, Int), Evidence, store.InMemory, EvidenceIndexes> = store.Table(),
  retirements: store.Table<(Text, Int), Retirement> = store.Table(),
  comments: store.Table<(Text, Int, Text), Comment> = store.Table(),  // and then by id
}

pub State is store.Tables

pub const database = saved_state.Database<State>.new()

// Users sign in with an email address that they've shown is theirs. Their session is in a cookie.
pub const store_options: saved_state.Options = saved_state.Options {
  members: members.Options {
    token_transport: :cookie,
    names: :confirmed_emails,
    top_role: Role.leader.rank(),  // so that a leader who leaves can be removed by another
  },
}
