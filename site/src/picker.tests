// The labels that are offered, and the one that Tab chooses.
fn outcome(labels: [Str], typed: Str) -> (List<Text>, Text?) {
  found = offered(labels.map(it => Option { value: it, label: it }), typed)
  (found.map(it => copy it.label), closest(found, typed)?.label)
}

test "two that an earlier release gave one name are both offered, with an exact match first" {
  (one, two, other) = ("Hawking 1975", "Hawking  1975", "Gibbons & Hawking 1975")
  expect outcome([other, two, one], one) == ([one, two, other], one)
  expect outcome([other, one, two], two) == ([two, one], two)
  expect outcome(["Ost", "ÖST", "Öst"], "Öst") == (["Öst", "ÖST", "Ost"], "Öst")
  expect outcome(["Ost", "ÖST", "Öst"], "öst") == (["ÖST", "Öst", "Ost"], none)
}

test "a part of a name offers all that contain it, and Tab only chooses if there's no doubt" {
  labels: [Str] = ["Iyer & Müller", "Müller", "Wald"]
  expect outcome(labels, "ll") == (["Iyer & Müller", "Müller"], none)
  expect outcome(labels, "muller") == (["Müller", "Iyer & Müller"], "Müller")
  expect outcome(labels, "wa") == (["Wald"], "Wald")
  expect outcome(labels, "z") == ([], none)
}
