// The kinds of text that people type. A form shows the message that follows each `where`.

pub type UserName = Text
  where not it.is_blank() and it.char_count() <= 100, "Enter a name of up to 100 characters."

pub type ShortName = Text
  where not it.is_blank() and it.char_count() <= 60, "Enter a name of up to 60 characters."

pub type Line = Text where it.char_count() <= 300, "Keep this to 300 characters."

pub type Paragraph = Text where it.char_count() <= 1_000, "Keep this to 1,000 characters."

pub type Note = Text
  where not it.is_blank() and it.char_count() <= 4_000,
    "Write a few words, in up to 4,000 characters."

pub type Symbol = Text
  where not it.is_blank() and it.char_count() <= 80, "Enter a symbol of up to 80 characters."

pub type Year = Int where 1600 <= it <= 2999, "Enter a year with four digits, such as 1973."

pub type WebAddress = Text
  where it.size <= 500 and (it.starts_with("https://") or it.starts_with("http://")),
    "Enter an address that begins with https://."
