import calls { Edit, ExportCall, Seen }
import test_tabs { BrowserTab, css }
import server/scenarios { TestClient, anonymous, kill, start }
import /share/formula { formula_of }
import ./account { joined }
import ./group { Group, add_paper, citation_of }
import ./main { play }
import ./papers { Notation, Paper }
import ./people { leader, researcher }
import ./quantities { Definition }
import ./clashes

// `text` is as formula_of reads it, with quantities' ids.
pub fn new_formula(name: ShortName, paper: Str, text: Str, holds_everywhere: Bool) -> NewFormula {
  Formula { left, right } = formula_of(text)
  NewFormula {
    name,
    paper,
    note: "From equation 1.",
    left: left.map(as_typed),
    right: right.map(as_typed),
    holds_everywhere,
  }
}

fn as_typed(term: Term) -> NewTerm {
  NewTerm {
    coefficient: "{term.coefficient}",
    fixed: term.fixed.map(it => Symbol(it)),
    powers: term.powers,
  }
}

// Ann has added the papers A to C and five quantities, whose ids are kept by symbol.
pub data Shelf { ann: TestClient, papers: Map<Text, Text>, quantities: Map<Text, Text> }

const definitions: List<Definition> = [
  Definition { name: "Metric", symbol: "g", description: "" },
  Definition { name: "Ricci tensor", symbol: "P", description: "" },
  Definition { name: "Ricci scalar", symbol: "R", description: "" },
  Definition { name: "Stress", symbol: "T", description: "" },
  Definition { name: "Coupling", symbol: "x", description: "" },
]

pub fn Shelf.new() -> Shelf {
  ann = researcher("ann")
  papers = Map.of(["A", "B", "C"], name => (Text(name), add_paper(ann, name)))
  quantities = Map.of(definitions, it => (Text(it.symbol), ann.send(Server.quantities.add(it))))
  Shelf { ann, papers, quantities }
}

pub fn Shelf.group(self, symbol: Str) -> Group {
  Group { ann: @ann, quantity: @quantities[symbol], papers: @papers }
}

// Ann records the same link for each of these symbols, as in `record("g R", "A = -1 B")`.
pub fn Shelf.record(self, symbols: Str, link: Str) {
  for symbol in symbols.words() { @group(symbol).record([link]) }
}

// `text` has symbols, as in "1 R = 1 g^-1 P".
pub fn Shelf.typed(self, name: ShortName, paper: Str, text: Str, is_ticked: Bool) -> NewFormula {
  words = text.replace(",", " ,").words().list().map(word => {
    symbol = word.cut('^').0
    "{@quantities.get(symbol) else symbol}{word[symbol.size..]}"
  })

  new_formula(name, @papers.get(paper) else "missing", words.join(" "), is_ticked)
}

pub fn Shelf.adding(
  self,
  name: ShortName,
  paper: Str,
  text: Str,
  is_ticked: Bool = false,
) -> ExportCall<Text> {
  Server.formulas.add(@typed(name, paper, text, is_ticked))
}

pub fn Shelf.add(self, name: ShortName, paper: Str, text: Str, is_ticked: Bool = false) -> Text {
  @ann.send(@adding(name, paper, text, is_ticked: is_ticked))
}

pub fn Shelf.set_symbol(self, paper: Str, usual: Str, symbol: Symbol) {
  change = Edit.of(Notation {}, Notation { symbol })
  _ = @ann.send(Server.papers.set_notation(@papers[paper], @quantities[usual], change))
}

pub fn Shelf.names(self) -> List<Text> { @ann.send(Server.formulas.list()).map(it => copy it.name) }

pub fn Shelf.removing_paper(self, name: ShortName) -> ExportCall<()> {
  Server.papers.remove(Seen.of(Paper { id: @papers[name], citation: citation_of(name) }))
}

pub fn Shelf.removing_quantity(self, symbol: Str) -> ExportCall<()> {
  definition = definitions.first_where(it => it.symbol == symbol) else panic("no such symbol")
  Server.quantities.remove(@quantities[symbol], Seen.of(definition))
}

pub const einstein = `1 P, -1/2 g R = 8 \pi~G T`

test "a formula is saved once, even if the server crashes or its disk fails" with scenarios {
  play(() => {
    shelf = Shelf()
    same_call = shelf.ann.with_header("idempotency-key", "first-formula")
    _ = simulate(() => same_call.post_call(shelf.adding("Einstein", "A", einstein)))
    id = same_call.send(shelf.adding("Einstein", "A", einstein))
    kill()
    start([])
    [listed] = shelf.ann.send(Server.formulas.list()) else panic("there should be one")
    expect listed.id == id and listed.author == "ann" and listed.recorded.paper.name == "A"
    expect listed.recorded.formula.left.map(as_typed) == shelf.typed("E", "A", einstein, false).left
  })
}

// The page's types can't hold most of these, so this writes the request by hand.
test "a formula that breaks a rule is refused with a reason" with scenarios {
  play(() => {
    shelf = Shelf()
    _ = shelf.add("Einstein", "A", einstein)
    power = `{"quantity":"` + shelf.quantities["g"] + `","exponent":2}`
    term = `{"coefficient":"3","powers":[` + power + "]}"
    valid = `{"typed":{"name":"New","paper":"`
      + shelf.papers["A"]
      + `","note":"Seen.","left":[`
      + term
      + `],"right":[{"coefficient":"1","powers":[]}],"holds_everywhere":false}}`
    all_five = shelf.quantities.values().map(id => power.replace(shelf.quantities["g"], id))
    mistakes: List<(Text, Text, Text)> = [
      ("New", " einstein ", "already has that name"),
      ("Seen.", " ", "Write a few words"),
      (`"3"`, `"0"`, "Enter a fraction"),
      (`"3"`, `"0.5"`, "Enter a fraction"),
      (":2}", ":0}", "from -9 to 9, but not 0"),
      (":2}", ":10}", "from -9 to 9, but not 0"),
      (":2}", ":-10}", "from -9 to 9, but not 0"),
      (":2}", ":0.5}", "whole number"),
      (power, "{power},{power}", "each only once"),
      (power, all_five.join(","), "up to four quantities"),
      (term, List.filled(7, term).join(","), "up to six terms"),
      (power, "", "at least one quantity"),
      (shelf.papers["A"], "missing", "That paper isn't"),
      (shelf.quantities["g"], "missing", "That quantity isn't"),
    ]

    for (right, wrong, reason) in mistakes {
      reply = shelf.ann.post("/_calls/formulas/add", valid.replace(right, wrong))
      expect reply.status() == (if wrong == "missing" { 404 } else { 400 })
        and reply.contains(reason)
    }

    expect shelf.names() == ["Einstein"]
    fullest = List.filled(6, term.replace(power, all_five[..4].join(","))).join(",")
    expect shelf.ann.post("/_calls/formulas/add", valid.replace(term, fullest)).status() == 200
  })
}

test "a visitor or a waiting person can't read, add or remove a formula" with scenarios {
  play(() => {
    shelf = Shelf()
    id = shelf.add("Einstein", "A", einstein)
    for (outsider, status) in [(anonymous(), 401), (joined("mal"), 403)] {
      expect outsider.post_call(Server.formulas.list()).status() == status
      expect outsider.post_call(Server.formulas.get(id)).status() == status
      expect outsider.post_call(Server.clashes.failing()).status() == status
      expect outsider.post_call(Server.formulas.convert(id, shelf.papers["A"])).status() == status
      expect outsider.post_call(shelf.adding("New", "A", "1 g = 0")).status() == status
      expect outsider.post_call(Server.formulas.remove(id)).status() == status
    }

    expect shelf.names() == ["Einstein"]
  })
}

test "a formula's paper and quantities stay until its author or a leader removes it"
    with scenarios {
  play(() => {
    (shelf, bo) = (Shelf(), researcher("bo"))
    id = bo.send(shelf.adding("Unit", "A", each("1 g^2 = 1", "1 = 1 g^2")))
    expect shelf.ann.send(Server.formulas.remove(id)) fails e and e.kind is :forbidden
    removals = [shelf.removing_paper("A"), shelf.removing_quantity("g")]
    for it in removals {
      expect leader().send(it) fails e and e.message.contains("has to stay")
    }

    expect not leader().send(Server.papers.get(shelf.papers["A"])).may_remove
    expect not leader().send(Server.quantities.get(shelf.quantities["g"], "")).may_remove
    for it in [shelf.removing_paper("B"), shelf.removing_quantity("x")] { shelf.ann.send(it) }

    (if each(true, false) { bo } else { leader() }).send(Server.formulas.remove(id))
    for it in removals { shelf.ann.send(it) }
    expect shelf.names().is_empty()
  })
}

// ## Through the page

// What's drawn, without any spaces. An index or an exponent follows its symbol.
pub fn printed(tab: BrowserTab, selector: Str) -> List<Text> {
  tab.texts(css(selector)).map(text => text.replace(" ", ""))
}

test "formulas are listed by name, as their papers write them" with scenarios, test_tabs {
  play(() => {
    shelf = Shelf()
    tab = shelf.ann.open_tab("/")
    tab.click("Formulas")
    expect tab.has_text(css("main"), "No formulas yet")
    shelf.set_symbol("C", "x", "h^a")
    shelf.set_symbol("C", "T", "t - 1")
    _ = shelf.add("Trace", "C", "1 R = 1 g^-1 P", is_ticked: true)
    _ = shelf.add("Einstein", "A", einstein)
    _ = shelf.add("Quadratic", "C", "-1 x^2, -3/4 x^-1 T, -1, 1 = 0")
    tab.reload()
    expect tab.texts(css("tbody .row-link")) == ["Einstein", "Quadratic", "Trace"]
    expect printed(tab, "tbody .formula")
      == ["P−1/2gR=8πGT", "−(ha)2−3/4(ha)−1(t-1)−1+1=0", "R=g−1P"]
    expect tab.texts(css("tbody .exponent")) == ["2", "−1", "−1"]
    expect tab.count(css("tbody .byline", text: "Holds in every paper")) == 1
  })
}

test "a formula's screen has its author and note, and only they or a leader can remove it"
    with scenarios, test_tabs {
  play(() => {
    shelf = Shelf()
    address = "/formulas/{shelf.add("Einstein", "A", einstein)}"
    theirs = researcher("bo").open_tab(address)
    expect theirs.texts(css("hgroup p")) == ["From A, added by ann"]
    expect theirs.is_visible("From equation 1.") and not theirs.is_visible("Remove")
    expect printed(theirs, ".formula") == ["P−1/2gR=8πGT"]
    expect printed(theirs, ".legend li") == ["gMetric", "RRicciscalar", "PRiccitensor", "TStress"]

    tab = (if each(true, false) { shelf.ann } else { leader() }).open_tab(address)
    tab.click("Remove")
    tab.click("Remove it")
    expect tab.has_text(css("main"), "No formulas yet") and shelf.names().is_empty()
  })
}
