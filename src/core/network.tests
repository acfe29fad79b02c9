import ./chains { Status, comparison }

pub fn network_of(comparisons: [Str]) -> Network {
  var network = Network()
  for text in comparisons { network.record(comparison(text)) }
  network
}

fn statuses(network: Network) -> Text { network.links.map(link => link.status.name).join(" ") }

fn factor_of(network: Network, from: Str, to: Str) -> Text? {
  "{(try network.convert(from, to)).factor}"
}

test "a link that closes a loop is accepted only if the loop multiplies to one" {
  (closing, status) = each(
    ("a = -3/2 c", "accepted"),
    ("c = -2/3 a", "accepted"),
    ("a = 3/2 c", "held"),
    ("c = -3/2 a", "held"),
    ("b = 1/3 c", "held"),
  )

  network = network_of(["a = -1/2 b", "b = 3 c", closing])
  expect statuses(network) == "accepted accepted {status}"
  expect factor_of(network, "a", "c") == "-3/2" and there_and_back_gives_one(network, "a", "c")
}

test "factors that a float can't tell apart still clash" {
  network = network_of(["a = 999999999998/999999999999 b", "a = 999999999997/999999999998 b"])
  expect statuses(network) == "accepted held"
}

test "a network is read back as it was saved, unless a status has been tampered with" {
  network = network_of(["a = 2 b", "a = 3 b"])
  expect Network.from_stand_in(network.stand_in()) == network
  var links = network.stand_in()
  if each(true, false) { links[1].status = :accepted } else { links[0].status = :retired }
  expect Network.from_stand_in(links) is none
}
