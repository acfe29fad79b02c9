// Choosing a paper or a quantity by typing its name.
import test_tabs { BrowserTab, css }
import unicode
import server/scenarios { TestClient }
import ./group { Group, add_paper, add_quantity }
import ./main { play }
import ./people { researcher }
import ./screens { fill_in_link, printed }
import ./words { ShortName }

// What the field shows afterward, with its spaces as they were saved.
fn chosen_by(tab: BrowserTab, field: Str, typed: Str, key: Str) -> Text {
  tab.type(field, typed)
  tab.press(key)
  tab.value(field)
}

test "a paper's whole name chooses it, however its spaces were saved" with scenarios, test_tabs {
  (typed, key) = (each("Hawking 1975", "HAWKING 1975"), each("tab", "enter"))
  play(() => {
    group = Group(names: ["A", "Gibbons & Hawking 1975", "Hawking  1975"])
    tab = group.ann.open_tab("/record?quantity={group.quantity}&right={group.papers["A"]}")
    expect chosen_by(tab, "In this paper", "gibb", key) == "Gibbons & Hawking 1975"
    expect chosen_by(tab, "In this paper", typed, key) == "Hawking  1975"
    tab.type("equals this factor", "2")
    tab.type("How did you check it?", "Compared the definitions.")
    tab.click("Record link")
    expect group.factor("C", "A") == "2" and group.factor("B", "A") == "unknown"

    for (address, field) in [("/", "From"), ("/formulas/new", "From this paper")] {
      tab.visit(address)
      expect chosen_by(tab, field, typed, key) == "Hawking  1975"
    }
  })
}

test "an accent tells two names apart in any case, and a quantity is chosen as a paper is"
    with scenarios, test_tabs {
  key = each("tab", "enter")
  play(() => {
    group = Group(names: ["Ost", "Öst"])
    for name in ["Conformal Ricci tensor", "Ricci  tensor"] { _ = add_quantity(group.ann, name) }
    tab = group.ann.open_tab("/record")
    expect chosen_by(tab, "In this paper", "öst", key) == "Öst"
    expect chosen_by(tab, "In this paper", "ost", key) == "Ost"
    expect chosen_by(tab, "Quantity", "ricci tensor", key) == "Ricci  tensor"
  })
}

test "the paper that a quantity is given in terms of is chosen by its whole name too"
    with scenarios, test_tabs {
  key = each("tab", "enter")
  play(() => {
    group = Group(names: ["Adams", "Ost", "Öst"])
    group.record(["A = 2 B", "A = 3 C"])
    tab = group.ann.open_tab("/quantities/{group.quantity}")
    expect tab.value("In terms of") == "Adams"
    for (typed, name) in [("öst", "Öst"), ("ost", "Ost")] {
      expect chosen_by(tab, "In terms of", typed, key) == name
      expect printed(tab, ".conventions tbody tr")[0] == "{name} R is the reference 0"
    }

    expect chosen_by(tab, "In terms of", "Nobody", "tab") == "Ost"
  })
}

test "a mistyped name doesn't record the paper that was chosen before" with scenarios, test_tabs {
  play(() => {
    group = Group()
    tab = group.ann.open_tab("/record")
    fill_in_link(tab, "A", "3", "B")
    tab.type("times the one in", "Nobody")
    if each(true, false) { tab.press("enter") } else { tab.click("Record link") }
    expect group.statuses() == "" and tab.count(css(".field-error, .form-error")) > 0
  })
}

test "a paper's whole name chooses it, even if another name contains it" with scenarios, test_tabs {
  play(() => {
    group = Group()
    for name in ["Iyer & Wald", "Wald"] { _ = add_paper(group.ann, name) }
    tab = group.ann.open_tab("/record")
    fill_in_link(tab, "A", "3", "Wald")
    tab.click("Record link")
    expect printed(tab, ".equation") == ["R A = 3 × R Wald"]
  })
}

// ## Generated names

// Names made of these contain each other, or differ only by an accent.
table Author | spelling: Str {
  iyer       | "Iyer"
  wald       | "Wald"
  muller     | "Muller"
  mueller    | "Müller"
}

type Papers = List<(Author, Author?)> where 2 <= it.size <= 8

test "every paper is chosen by its whole name, whatever the others are called" (papers: Papers)
    with scenarios, test_tabs {
  set_time_limit(2m)
  play(() => {
    ann = researcher("ann")
    names = Set.of(papers.map(((first, second)) => {
      if second is some(other) { "{first.spelling} & {other.spelling}" } else { "{first.spelling}" }
    }))

    for name in names { _ = add_paper(ann, name) }
    tab = ann.open_tab("/")
    for name in names {
      for (typed, key) in [
        (Text(name), "enter"),
        (Text(name), "tab"),
        (unicode.lower(name), "enter"),
      ] {
        expect chosen_by(tab, "From", typed, key) == name
      }
    }
  })
}

// These do too, and one has a letter whose lower case depends on its place.
table Word | spelling: Str {
  ost      | "Ost"
  oest     | "Öst"
  hawking  | "Hawking"
  sisyphus | "Σίσυφος"
}

table Spacing | lead: Str | gap: Str {
  single      | ""        | " "
  double      | " "       | "  "
  no_break    | ""        | "\u{a0}"
  invisible   | "\u{ad}"  | "\u{200b}\u{2009}"
}

type Form = as_spelled | lower | upper | decomposed
data Style { spacing: Spacing, form: Form }
type Words = List<Word> where 1 <= it.size <= 3

fn written(words: Words, style: Style) -> Text {
  text = "{style.spacing.lead}{words.map(it => it.spelling).join(style.spacing.gap)}"
  match style.form {
    :as_spelled => text
    :lower => unicode.lower(text)
    :upper => unicode.upper(text)
    :decomposed => unicode.nfd(text)
  }
}

data Named { words: Words, saved: Style, typed: Style }
type Names = List<Named> where 2 <= it.size <= 6

test "whatever would be refused as a name's duplicate offers that name first, and chooses it" (
  names: Names,
  is_quantity: Bool,
) with scenarios, test_tabs {
  set_time_limit(2m)
  play(() => {
    ann = researcher("ann")
    distinct = Map.of(names, it => (it.words.map(word => word.name).join(" "), it)).values()
    for it in distinct { add(ann, is_quantity, written(it.words, it.saved)) }
    (tab, field) = (ann.open_tab("/record"), if is_quantity { "Quantity" } else { "In this paper" })
    for it in distinct {
      (saved, typed) = (written(it.words, it.saved), written(it.words, it.typed))
      expect add(ann, is_quantity, typed) fails e and e.message.contains("already has that")
      for key in ["tab", "enter"] { expect chosen_by(tab, field, typed, key) == saved }
    }
  })
}

fn add(member: TestClient, is_quantity: Bool, name: ShortName) {
  _ = if is_quantity { add_quantity(member, name) } else { add_paper(member, name) }
}
