import ./chains { Status, comparison }

pub fn network_of(comparisons: [Str]) -> Network {
  var network = Network()
  for text in comparisons { network.record(comparison(text)) }
  network
}

fn statuses(network: Network) -> Text { network.links.map(link => link.status.name).join(" ") }

fn factor_of(network: Network, from: Str, to: Str) -> Text? {
  "{(try network.convert(from, to)).factor}"
}

test "a link that closes a loop is accepted only if the loop multiplies to one" {
  (closing, status) = each(
    ("a = -3/2 c", "accepted"),
    ("c = -2/3 a", "accepted"),
    ("a = 3/2 c", "held"),
    ("c = -3/2 a", "held"),
    ("b = 1/3 c", "held"),
  )

  network = network_of(["a = -1/2 b", "b = 3 c", closing])
  expect statuses(network) == "accepted accepted {status}"
  expect factor_of(network, "a", "c") == "-3/2" and there_and_back_gives_one(network, "a", "c")
}

test "factors that a float can't tell apart still clash" {
  network = network_of(["a = 999999999998/999999999999 b", "a = 999999999997/999999999998 b"])
  expect statuses(network) == "accepted held"
}

test "a network is read back as it was saved, unless a status has been tampered with" {
  network = network_of(["a = 2 b", "a = 3 b"])
  expect Network.from_stand_in(network.stand_in()) == network
  var links = network.stand_in()
  if each(true, false) { links[1].status = :accepted } else { links[0].status = :retired }
  expect Network.from_stand_in(links) is none
}

test "retiring a link in the loop lets the held one in" {
  var network = network_of(["a = 2 b", "b = 2 c", "a = -4 c"])
  network.retire(0)
  expect statuses(network) == "retired accepted accepted" and factor_of(network, "a", "b") == "-2"
}

test "a link stays held while another chain contradicts it" {
  var network = network_of(["a = 2 b", "b = 2 c", "a = -4 c", "a = 4 c"])
  network.retire(0)
  expect statuses(network) == "retired accepted held accepted"
}

test "of two held links that clash with each other, the older gets in" {
  var network = network_of(["a = 1 b", "a = 2 b", "a = 3 b", "b = 1/2 a"])
  network.retire(0)
  expect statuses(network) == "retired accepted held accepted"
}

// ## Against a plain model
// Its factors are a sign and a power of two, and it works out every pair's from scratch each time.

type Paper = Int where 0 <= it <= 4
type Exponent = Int where -1 <= it <= 1
type Change = record(left: Paper, right: Paper, is_negative: Bool, exponent: Exponent) | retire(u8)

pub data Power { is_negative: Bool, exponent: Int }
pub data ModelLink { left: Int, right: Int, power: Power, status: Status }

pub fn Power.text(self) -> Text {
  sign = if @is_negative { "-" } else { "" }
  if @exponent < 0 { "{sign}1/{1 << -@exponent}" } else { "{sign}{1 << @exponent}" }
}

pub fn all_pairs(links: [ModelLink]) -> Map<(Int, Int), Power> {
  var known = Map<(Int, Int), Power>()
  for paper in 0..5 {
    known[(paper, paper)] = Power { is_negative: false, exponent: 0 }
  }

  for link in links.filter(it => it.status is :accepted) {
    known[(link.left, link.right)] = link.power
    known[(link.right, link.left)] = Power { ..link.power, exponent: -link.power.exponent }
  }

  for via in 0..5 {
    for pair in 0..25 {
      first = copy (known.get((pair / 5, via)) else continue)
      second = copy (known.get((via, pair % 5)) else continue)
      is_negative = first.is_negative != second.is_negative
      known[(pair / 5, pair % 5)] = Power {
        is_negative,
        exponent: first.exponent + second.exponent,
      }
    }
  }

  known
}

pub fn accept_what_fits(edit links: List<ModelLink>) {
  for i in 0..links.size {
    link = copy links[i]
    implied = copy (all_pairs(links).get((link.left, link.right)) else link.power)
    if link.status is :held and implied == link.power { links[i].status = :accepted }
  }
}

// The pairs whose factor could change if the held link turns out to be right. To let it in, a
// leader has to split the papers in two, by retiring every link between its left side and its
// right.
pub fn pairs_at_stake(model: [ModelLink], held: Size) -> Set<(Int, Int)> {
  known = all_pairs(model)
  var pairs = Set<(Int, Int)>()
  for sides in 0..32 {
    if not crosses(model[held], sides) { continue }
    var settled: List<ModelLink> = copy model
    for edit link in settled {
      if crosses(link, sides) { link.status = :retired }
    }

    settled[held].status = :accepted
    now = all_pairs(settled)

    // If some papers no longer convert, more was retired than had to be.
    if now.size < known.size { continue }
    for pair, power in known {
      if now[pair] != power { pairs.add(pair) }
    }
  }

  pairs
}

// Each bit of `sides` says which side a paper is on.
fn crosses(link: ModelLink, sides: Int) -> Bool {
  ((sides >> link.left) & 1) != ((sides >> link.right) & 1)
}

test "statuses and conversions match the model after any changes" (changes: List<Change>) {
  var network = Network(), model = List<ModelLink>()
  for change in changes[..min(changes.size, 16)] {
    match change {
      :record(left, right, is_negative, exponent) => {
        if left == right { continue }
        power = Power { is_negative, exponent }
        network.record(comparison("{left} = {power.text()} {right}"))
        model.push(ModelLink { left, right, power, status: :held })
      }
      :retire(choice) => {
        if model.is_empty() { continue }
        index = Int(choice) % model.size
        network.retire(index)
        model[index].status = :retired
      }
    }

    accept_what_fits(edit model)
    expect network.links.map(link => link.status) == model.map(link => link.status)
  }

  known = all_pairs(model)
  for pair in 0..25 {
    (from, to) = (pair / 5, pair % 5)
    expect factor_of(network, "{from}", "{to}") == known.get((from, to)).map(power => power.text())
  }

  expect Network.from_stand_in(network.stand_in()) == network
}

// Links that all agree, with loops of any shape, and then one with the opposite sign.
test "a chain is disputed exactly if its factor is at stake" (pairs: List<(Paper, Paper)>) {
  var network = Network(), model = List<ModelLink>()
  joined = pairs.filter(it => it.0 != it.1)
  for i, (left, right) in joined {
    power = Power { is_negative: i == joined.size - 1, exponent: 0 }
    network.record(comparison("{left} = {power.text()} {right}"))
    model.push(ModelLink { left, right, power, status: network.links[i].status })
  }

  [held] = network.with_status(:held) else return
  at_stake = pairs_at_stake(model, held)
  for pair in 0..25 {
    (from, to) = (pair / 5, pair % 5)
    chain = network.convert("{from}", "{to}") else continue
    expect network.disputes_of(chain.steps.map(it => it.index)).has(held)
      == at_stake.has((from, to))
  }
}
