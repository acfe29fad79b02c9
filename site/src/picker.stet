// A field for choosing a paper or a quantity by typing a part of its name.
import text_search
import widgets/combobox { Combobox, Option }
import /share/naming { name_key }
import ../../src/entry { PaperSymbol }
import ../../src/papers { Paper }
import ../../src/quantities { Summary }

// `chosen` is an option's value, or "" for none. If one has to be in force at all times, `usual` is
// the one that is until another is chosen, and typing doesn't take a choice back.
pub view Picker(label: Str, options: [Option], edit chosen: Text, usual: Text? = none) {
  // What the person is searching for. Otherwise the field shows what they chose.
  var typed: Text? = none

  live matches = offered(options, @typed else "")
  live chosen_label = label_of(options, @chosen) else label_of(options, usual else "") else ""

  // Someone who types a name and moves on has chosen it, if there's no doubt which they meant.
  fn finish() {
    if @typed is some(name) and not name.is_blank() {
      if closest(@matches, name) is some(only) { @chosen = only.value }
    }

    @typed = none
  }

  <div>
    <label>
      {label}
      <Combobox
        text={@typed else @chosen_label}
        options={@matches}
        mode={:auto_highlight}
        no_options="Nothing has that name."
        popup_label={label}
        placeholder={if @chosen_label.is_empty() { "Choose…" } else { @chosen_label }}
        required
        data-never-store=""
        on.click={@typed = @typed else ""}
        on.input={
          @typed = value
          if usual is none { @chosen = "" }
        }
        on.pick={(@chosen, @typed) = (value.value, none)}
        on.blur={finish()}
      >
        view row(option) { {option.label} }
      </Combobox>
    </label>
  </div>
}

fn label_of(options: [Option], value: Str) -> Text? {
  options.first_where(it => it.value == value)?.label
}

// The closest comes first, since that's the one that Enter picks.
fn offered(options: [Option], typed: Str) -> List<Option> {
  if typed.is_empty() { return options }
  key = name_key(typed)
  options
    .filter(it => text_search.contains(it.label, typed) or name_key(it.label) == key)
    .sorted_by(it => Int(fit_of(it, typed)))
}

// The first of the matches, if it's closer than all the others.
fn closest(matches: [Option], typed: Str) -> Option? {
  first = try matches.first()
  if matches.get(1) is some(second) and fit_of(second, typed) == fit_of(first, typed) {
    none
  } else {
    first
  }
}

// How well what's typed fits an option's name, from the best to the worst. With the first three,
// it's the whole name, and only old data has two such options.
type Fit = exact | but_for_ascii_case | same_name | but_for_accents | partial

fn fit_of(option: Option, typed: Str) -> Fit {
  if option.label == typed { return :exact }
  (label, name) = (option.label.trim(), typed.trim())
  if label.equals_no_case_ascii(name) { return :but_for_ascii_case }
  if name_key(label) == name_key(name) { return :same_name }
  if text_search.fold(label) == text_search.fold(name) { :but_for_accents } else { :partial }
}

pub fn paper_options(papers: [Paper]) -> List<Option> {
  by_label(papers.map(it => Option { value: it.id, label: it.citation.name }))
}

pub fn linked_paper_options(papers: [PaperSymbol]) -> List<Option> {
  by_label(papers.map(it => Option { value: it.paper_id, label: it.paper }))
}

pub fn quantity_options(quantities: [Summary]) -> List<Option> {
  by_label(quantities.map(it => Option { value: it.id, label: it.definition.name }))
}

fn by_label(options: [Option]) -> List<Option> {
  options.sorted_by(it => text_search.fold(it.label))
}
