// Reads a comparison such as "a = -1/2 b".
pub fn comparison(text: Str) -> Comparison {
  [left, "=", typed, right] = text.words().list() else panic("not a comparison")
  Comparison { left, right, factor: factor.parse(typed) else panic("not a factor") }
}

fn link(text: Str, status: Status = :accepted) -> Link {
  Link { comparison: comparison(text), status }
}

// Gives the papers that the chain passes through, and its factor.
fn found(links: [Link], start: Str, end: Str) -> Text {
  chain = between(links, start, end) else return "none"
  "{chain.steps.map(step => step.to).join("")} {chain.factor}"
}

test "a chain multiplies along its links, and divides against them" {
  links = [link("a = -1/2 b"), link("c = 3 b"), link("c = 4/5 d")]
  expect found(links, "a", "d") == "bcd -2/15"
  expect found(links, "d", "a") == "cba -15/2"
  expect found(links, "a", "a") == " 1"
  expect found(links, "a", "e") == "none"
}

test "a chain has the fewest links, even if a longer one was recorded first" {
  links = [link("a = 2 b"), link("b = 2 c"), link("c = 2 d"), link("d = 2 e"), link("d = 1/8 a")]
  expect found(links, "a", "e") == "de 16"
}

test "a chain never uses a held or a retired link" {
  links = [link("a = 2 b"), link("b = 2 c", each(Status.held, Status.retired))]
  expect found(links, "a", "c") == "none"
}
