// The ways to change the reference. Each refuses, in words for the person, what the rules forbid.
part of state

// ## Papers

pub fn State.put_paper(edit self, id: Str, take paper: Paper) {
  if @papers.has_conflict(id, paper) {
    fail calls.invalid("Another paper already has that short name.", field: "name")
  }

  @papers.put(id, paper)
}

// ## Quantities

pub fn State.put_quantity(edit self, id: Str, take quantity: Quantity) {
  if @quantities.has_conflict(id, quantity) {
    fail calls.invalid("Another quantity already has that name.", field: "name")
  }

  @quantities.put(id, quantity)
}
