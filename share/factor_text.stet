// Proves that a factor means the same after it has been typed, saved or sent as text.
part of factor

// Whatever is saved or sent is read back as the same fraction, however many digits it has.
pub fn reads_back(saved: Factor) -> Bool {
  claim result

  text = "{saved}"
  prove has_few_digits(saved.value(), text.size)
  Factor.read(text) is some(loaded) and loaded.equals(saved)
}

// The limit here is the one in NOTES.md, so this fails if `parse` is given a lower one.
pub fn reads_as_typed(text: Str, meant: Factor) -> Bool {
  proved require spells(text, meant.value()) and has_few_digits(meant.value(), 12)
  claim result

  parse(text) is some(typed) and typed.equals(meant)
}

// ## Lemmas

proof fn has_no_spaces(number: Int) {
  claim signed_decimal(number).trim() == signed_decimal(number)
}

proof fn splits_at_the_line(text: [u8], fraction: Ratio) {
  spec parts = text.replace("−", "-").cut('/')
  claim if spells(text, fraction) {
    parts.0 == signed_decimal(fraction.top)
      and (parts.1 else "1") == signed_decimal(fraction.bottom)
  }

  if spells(text, fraction) {
    prove every byte in text { byte < 128 }
    prove text.replace("−", "-") == text
    cut_join(signed_decimal(fraction.top), '/', signed_decimal(fraction.bottom))
  }
}
