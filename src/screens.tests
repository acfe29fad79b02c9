// Opens screens for a scene, and reads what they show.
import test_tabs { BrowserTab, css }
import ./group { Group }

// The address of a paper, by its letter, or of a quantity, by its symbol.
pub fn screen_of(group: Group, target: Str) -> Text {
  if group.papers.get(target) is some(id) { return "/papers/{id}" }
  "/quantities/{group.quantities[target]}"
}

// Ann's tab, converting between the papers that have these letters.
pub fn open_convert(group: Group, from: Str, to: Str) -> BrowserTab {
  group.ann.open_tab("/?from={group.papers[from]}&to={group.papers[to]}")
}

// Ann's tab, with the formula shown in the paper that has this letter.
pub fn open_in(group: Group, id: Str, paper: Str) -> BrowserTab {
  group.ann.open_tab("/formulas/{id}?to={group.papers[paper]}")
}

pub fn pick(tab: BrowserTab, label: Str, option: Str) {
  tab.type(label, option)
  tab.press("enter")
}

// Fills in the form for a link of the Ricci scalar.
pub fn fill_in_link(tab: BrowserTab, left: Str, factor: Str, right: Str) {
  pick(tab, "Quantity", "Ricci")
  pick(tab, "In this paper", left)
  tab.type("equals this factor", factor)
  pick(tab, "times the one in", right)
  tab.type("How did you check it?", "Compared the definitions.")
}

// Like `texts`, but with each fraction in one piece, as in "−1/2". An index or an exponent follows
// its symbol.
pub fn printed(tab: BrowserTab, selector: Str) -> List<Text> {
  tab.texts(css(selector)).map(text => text.replace(" / ", "/").replace("− ", "−"))
}

// The papers that each formula on Clashes fails between, such as "A to B".
pub fn pairs_shown(tab: BrowserTab) -> List<Text> {
  tab.texts(css(".failure hgroup p")).map(it => it.replace(".", "").split_text("from ").list()[1])
}
