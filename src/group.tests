// Sets up the reference for a scene, and makes the calls that change it.
import calls { Edit, ExportCall, Seen }
import server/scenarios { Reply, TestClient }
import /share/formula { Formula, Term, formula_of }
import ./clashes
import ./formulas { NewFormula, NewTerm }
import ./links { NewLink }
import ./papers { Citation, Notation, Paper }
import ./people { leader, researcher }
import ./quantities { Definition }
import ./retiring
import ./words { Note, ShortName, Symbol }

// A reference that Ann has started. `papers` has ids by letter, and `quantities` by symbol. Links
// are recorded for `quantity`.
pub data Group {
  ann: TestClient,
  papers: Map<Text, Text>,
  quantities: Map<Text, Text> = Map(),
  quantity: Text,
}

table quantity_name(symbol: Str) -> ShortName {
  "g"  => "Metric"
  "P"  => "Ricci tensor"
  "R"  => "Ricci scalar"
  "T"  => "Stress"
  "x"  => "Coupling"
  else => panic("no quantity has that symbol")
}

// Whatever their names are, tests call the papers A, B and so on. The links are for the first of
// the symbols.
pub fn Group.new(
  names: [Text] = ["A", "B", "C", "D", "E"],
  symbols: Str = "R",
  links: [Str] = [],
) -> Group {
  ann = researcher("ann")
  var papers = Map<Text, Text>(), quantities = Map<Text, Text>()
  for i, name in names { papers["{Char(u8(65 + i))}"] = add_paper(ann, name) }
  for symbol in symbols.words() {
    quantities[symbol] = add_quantity(ann, quantity_name(symbol), symbol: symbol)
  }

  group = Group { quantity: quantities.values()[0], quantities, papers, ann }
  group.record(links)
  group
}

// Link 4 is held, since the first three give A = -2/15 D. Link 5 is outside the loop.
pub fn Group.with_clash() -> Group {
  Group(links: ["A = -1/2 B", "C = 3 B", "C = 4/5 D", "A = 2/5 D", "E = 7 A"])
}

pub fn Group.for_formulas() -> Group { Group(names: ["A", "B", "C"], symbols: "g P R T x") }

// ## Papers and quantities

pub fn citation_of(name: ShortName) -> Citation {
  Citation { name, title: "", authors: "", year: none, url: none }
}

// Returns the new paper's id.
pub fn add_paper(member: TestClient, name: ShortName) -> Text {
  member.send(Server.papers.add(citation_of(name)))
}

// Returns the new quantity's id.
pub fn add_quantity(member: TestClient, name: ShortName, symbol: Str = "R") -> Text {
  member.send(Server.quantities.add(Definition { name, symbol, description: "" }))
}

// The same group, with its links going to the quantity that has this symbol.
pub fn Group.about(self, symbol: Str) -> Group { Group { ..self, quantity: @quantities[symbol] } }

// Likewise, for a quantity that Ann adds.
pub fn Group.about_new(self, name: ShortName, symbol: Str = "R") -> Group {
  Group { ..self, quantity: add_quantity(@ann, name, symbol: symbol) }
}

pub fn Group.set_symbol(self, paper: Str, usual: Str, symbol: Symbol) {
  change = Edit.of(Notation {}, Notation { symbol })
  _ = @ann.send(Server.papers.set_notation(@papers[paper], @quantities[usual], change))
}

// The calls below are for the paper or the quantity as it is when they're made up.
pub fn Group.renaming_paper(self, letter: Str, name: ShortName) -> ExportCall<Citation> {
  Paper { id, citation } = @ann.send(Server.papers.get(@papers[letter])).paper
  Server.papers.update(id, Edit.of(citation, Citation { ..citation, name }))
}

pub fn Group.renaming_quantity(self, symbol: Str, name: ShortName) -> ExportCall<Definition> {
  id = @quantities[symbol]
  saved = @ann.send(Server.quantities.get(id, "")).definition
  Server.quantities.update(id, Edit.of(saved, Definition { ..saved, name }))
}

// `target` is a paper's letter or a quantity's symbol.
pub fn Group.removing(self, target: Str) -> ExportCall<()> {
  if @papers.get(target) is some(id) {
    Server.papers.remove(Seen.of(@ann.send(Server.papers.get(id)).paper))
  } else {
    id = @quantities[target]
    Server.quantities.remove(id, Seen.of(@ann.send(Server.quantities.get(id, "")).definition))
  }
}

pub fn Group.rename(self, editor: TestClient, target: Str, name: ShortName) -> Reply {
  if @papers.has(target) {
    editor.post_call(@renaming_paper(target, name))
  } else {
    editor.post_call(@renaming_quantity(target, name))
  }
}

// ## Links

// The call that records a link such as "A = -1/2 B".
pub fn Group.recording(self, text: Str) -> ExportCall<Int> {
  [left, "=", factor, right] = text.words().list() else panic("not a link")
  (left_id, right_id) = (@papers.get(left) else "missing", @papers.get(right) else "missing")
  link = NewLink {
    quantity: @quantity,
    left: left_id,
    factor,
    right: right_id,
    note: "Checked {text}.",
  }

  Server.links.record(link)
}

pub fn Group.record(self, links: [Str]) {
  for text in links { _ = @ann.send(@recording(text)) }
}

// Ann records the same link for each of these symbols, as in `record_for("g R", "A = -1 B")`.
pub fn Group.record_for(self, symbols: Str, link: Str) {
  for symbol in symbols.words() { @about(symbol).record([link]) }
}

pub fn Group.statuses(self) -> Text {
  @ann.send(Server.quantities.get(@quantity, "")).links.map(link => link.status.name).join(" ")
}

pub fn Group.factor(self, left: Str, right: Str) -> Text {
  asking = Server.links.outlook(@quantity, @papers[left], @papers[right])
  if @ann.send(asking).known is some(known) { "{known.equation.factor}" } else { "unknown" }
}

// The call that retires a link, as a leader sees its quantity now.
pub fn retirement(quantity: Str, number: Int, reason: Note = "It was misread.") -> ExportCall<()> {
  choice = leader().send(Server.retiring.consequences(quantity, number)).choice
  Server.retiring.retire(Seen.of(choice), reason)
}

// ## Formulas

pub const einstein = `1 P, -1/2 g R = 8 \pi~G T`

// `text` is as formula_of reads it, with quantities' ids.
pub fn new_formula(name: ShortName, paper: Str, text: Str, holds_everywhere: Bool) -> NewFormula {
  Formula { left, right } = formula_of(text)
  NewFormula {
    name,
    paper,
    note: "From equation 1.",
    left: left.map(as_typed),
    right: right.map(as_typed),
    holds_everywhere,
  }
}

pub fn as_typed(term: Term) -> NewTerm {
  NewTerm {
    coefficient: "{term.coefficient}",
    fixed: term.fixed.map(it => Symbol(it)),
    powers: term.powers,
  }
}

// `text` has symbols, as in "1 R = 1 g^-1 P".
pub fn Group.typed_formula(
  self,
  name: ShortName,
  paper: Str,
  text: Str,
  is_ticked: Bool,
) -> NewFormula {
  words = text.replace(",", " ,").words().list().map(word => {
    symbol = word.cut('^').0
    "{@quantities.get(symbol) else symbol}{word[symbol.size..]}"
  })

  new_formula(name, @papers.get(paper) else "missing", words.join(" "), is_ticked)
}

pub fn Group.adding_formula(
  self,
  name: ShortName,
  paper: Str,
  text: Str,
  is_ticked: Bool = false,
) -> ExportCall<Text> {
  Server.formulas.add(@typed_formula(name, paper, text, is_ticked))
}

pub fn Group.add_formula(
  self,
  name: ShortName,
  paper: Str,
  text: Str,
  is_ticked: Bool = false,
) -> Text {
  @ann.send(@adding_formula(name, paper, text, is_ticked: is_ticked))
}

// Trace fails from A to B, though no link is held. Returns its id.
pub fn Group.add_failing_trace(self) -> Text {
  id = @add_formula("Trace", "C", "1 R = 1 g^-1 P", is_ticked: true)
  @record_for("g R", "A = -1 B")
  expect @ann.send(Server.clashes.count()) == 0
  _ = researcher("bo").send(@about("P").recording("A = -1 B"))
  id
}

pub fn Group.formula_names(self) -> List<Text> {
  @ann.send(Server.formulas.list()).map(it => copy it.name)
}
