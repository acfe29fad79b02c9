// Sets up the reference for a scene, and makes the calls that change it.
import calls { ExportCall, Seen }
import server/scenarios { TestClient }
import ./links { NewLink }
import ./papers { Citation }
import ./people { leader, researcher }
import ./quantities { Definition }
import ./retiring
import ./words { Note, ShortName }

// A reference that Ann has started. `papers` has ids by letter, and `quantities` by symbol. Links
// are recorded for `quantity`.
pub data Group {
  ann: TestClient,
  papers: Map<Text, Text>,
  quantities: Map<Text, Text> = Map(),
  quantity: Text,
}

table quantity_name(symbol: Str) -> ShortName {
  "g"  => "Metric"
  "P"  => "Ricci tensor"
  "R"  => "Ricci scalar"
  "T"  => "Stress"
  "x"  => "Coupling"
  else => panic("no quantity has that symbol")
}

// Whatever their names are, tests call the papers A, B and so on. The links are for the first of
// the symbols.
pub fn Group.new(
  names: [Text] = ["A", "B", "C", "D", "E"],
  symbols: Str = "R",
  links: [Str] = [],
) -> Group {
  ann = researcher("ann")
  var papers = Map<Text, Text>(), quantities = Map<Text, Text>()
  for i, name in names { papers["{Char(u8(65 + i))}"] = add_paper(ann, name) }
  for symbol in symbols.words() {
    quantities[symbol] = add_quantity(ann, quantity_name(symbol), symbol: symbol)
  }

  group = Group { quantity: quantities.values()[0], quantities, papers, ann }
  group.record(links)
  group
}

// Link 4 is held, since the first three give A = -2/15 D. Link 5 is outside the loop.
pub fn Group.with_clash() -> Group {
  Group(links: ["A = -1/2 B", "C = 3 B", "C = 4/5 D", "A = 2/5 D", "E = 7 A"])
}

// ## Papers and quantities

pub fn citation_of(name: ShortName) -> Citation {
  Citation { name, title: "", authors: "", year: none, url: none }
}

// Returns the new paper's id.
pub fn add_paper(member: TestClient, name: ShortName) -> Text {
  member.send(Server.papers.add(citation_of(name)))
}

// Returns the new quantity's id.
pub fn add_quantity(member: TestClient, name: ShortName, symbol: Str = "R") -> Text {
  member.send(Server.quantities.add(Definition { name, symbol, description: "" }))
}

// The same group, with its links going to a quantity that Ann adds.
pub fn Group.about_new(self, name: ShortName, symbol: Str = "R") -> Group {
  Group { ..self, quantity: add_quantity(@ann, name, symbol: symbol) }
}

// ## Links

// The call that records a link such as "A = -1/2 B".
pub fn Group.recording(self, text: Str) -> ExportCall<Int> {
  [left, "=", factor, right] = text.words().list() else panic("not a link")
  (left_id, right_id) = (@papers.get(left) else "missing", @papers.get(right) else "missing")
  link = NewLink {
    quantity: @quantity,
    left: left_id,
    factor,
    right: right_id,
    note: "Checked {text}.",
  }

  Server.links.record(link)
}

pub fn Group.record(self, links: [Str]) {
  for text in links { _ = @ann.send(@recording(text)) }
}

pub fn Group.statuses(self) -> Text {
  @ann.send(Server.quantities.get(@quantity, "")).links.map(link => link.status.name).join(" ")
}

pub fn Group.factor(self, left: Str, right: Str) -> Text {
  asking = Server.links.outlook(@quantity, @papers[left], @papers[right])
  if @ann.send(asking).known is some(known) { "{known.equation.factor}" } else { "unknown" }
}

// The call that retires a link, as a leader sees its quantity now.
pub fn retirement(quantity: Str, number: Int, reason: Note = "It was misread.") -> ExportCall<()> {
  choice = leader().send(Server.retiring.consequences(quantity, number)).choice
  Server.retiring.retire(Seen.of(choice), reason)
}
