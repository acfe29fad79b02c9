// TeX as it's typed: its tokens, and how far a font lasts. Both drawing a symbol and copying it go
// by these.

// A token is a command such as `\mu` or `\,`, or any other character but a space or a dollar sign.
pub fn tokens(symbol: Str) -> List<Text> {
  var found = List<Text>(), is_in_command = false
  for char in symbol.chars {
    is_letter = is_latin(char)
    if is_in_command and (is_letter or found.last() == "\\") {
      found[found.size - 1].push_char(char)
      is_in_command = is_letter
    } else {
      if char is not ' ' | '$' { found.push("{char}") }
      is_in_command = char == '\\'
    }
  }

  found
}

pub fn is_latin(char: Char) -> Bool { char is 'a'..='z' | 'A'..='Z' }

// Roman looks just as a letter with no font does.
pub type Font = roman | script | bold

// A switch takes no argument, and lasts until its group ends.
pub data FontCommand { font: Font, is_switch: Bool }

pub table font_command(token: Str) -> FontCommand? {
  `\mathrm` or `\text` => FontCommand { font: :roman, is_switch: false }
  `\mathcal`           => FontCommand { font: :script, is_switch: false }
  `\mathbf`            => FontCommand { font: :bold, is_switch: false }
  `\rm`                => FontCommand { font: :roman, is_switch: true }
  `\cal`               => FontCommand { font: :script, is_switch: true }
  `\bf`                => FontCommand { font: :bold, is_switch: true }
  else                 => none
}

// Dollar signs aren't shown or copied, so this adds braces where one ends a script or a bold that
// was switched on.
pub fn with_fonts_ended(symbol: Str) -> Text {
  parts = symbol.split('$').list()
  List
    .filled_by(parts.size, i => {
      is_ended = i < parts.size - 1
      if is_ended and leaves_a_font_on(parts[i]) { "\{{parts[i]}}" } else { Text(parts[i]) }
    })
    .join("$")
}

fn leaves_a_font_on(part: Str) -> Bool {
  var depth = 0, is_on = false
  for token in tokens(part) {
    if token == "\{" { depth += 1 } else if token == "}" { depth -= 1 }
    if depth < 0 { return false }
    if depth == 0 and font_command(token) is some(it) and it.is_switch and it.font is not :roman {
      is_on = true
    }
  }

  is_on and depth == 0
}
