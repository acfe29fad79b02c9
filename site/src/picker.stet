// A field for choosing a paper or a quantity by typing a part of its name.
import text_search
import widgets/combobox { Combobox, Option }
import ../../src/papers { Paper }
import ../../src/quantities { Summary }

// `chosen` is an option's value, or "" for none.
pub view Picker(label: Str, options: [Option], edit chosen: Text) {
  // What the person is searching for. Otherwise the field shows what they chose.
  var typed: Text? = none

  // The closest comes first, since that's the one that Enter picks.
  live matches = options
    .filter(it => text_search.contains(it.label, @typed else ""))
    .sorted_by(it => distance(it, @typed else ""))
  live chosen_label = options.first_where(it => it.value == @chosen)?.label else ""

  // Someone who types a name and moves on has chosen it, if there's no doubt which they meant.
  fn finish() {
    if @typed is some(name) and not name.is_blank() {
      least = @matches.first().map(it => distance(it, name))
      if @matches.filter(it => distance(it, name) == least) is [only] { @chosen = only.value }
    }

    @typed = none
  }

  <div>
    <label>
      {label}
      <Combobox
        text={@typed else @chosen_label}
        options={@matches}
        mode={:auto_highlight}
        no_options="Nothing has that name."
        popup_label={label}
        placeholder={if @chosen_label.is_empty() { "Choose…" } else { @chosen_label }}
        required
        data-never-store=""
        on.click={@typed = @typed else ""}
        on.input={(@chosen, @typed) = ("", value)}
        on.pick={(@chosen, @typed) = (value.value, none)}
        on.blur={finish()}
      >
        view row(option) { {option.label} }
      </Combobox>
    </label>
  </div>
}

// This is 0 if `typed` is the option's whole name, 1 if it is apart from accents, and otherwise 2.
fn distance(option: Option, typed: Str) -> Int {
  (label, name) = (option.label.trim(), typed.trim())
  if label.equals_no_case_ascii(name) { return 0 }
  if text_search.fold(label) == text_search.fold(name) { 1 } else { 2 }
}

pub fn paper_options(papers: [Paper]) -> List<Option> {
  by_label(papers.map(it => Option { value: it.id, label: it.citation.name }))
}

pub fn quantity_options(quantities: [Summary]) -> List<Option> {
  by_label(quantities.map(it => Option { value: it.id, label: it.definition.name }))
}

fn by_label(options: [Option]) -> List<Option> {
  options.sorted_by(it => text_search.fold(it.label))
}
