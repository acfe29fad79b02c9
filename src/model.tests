// Sends the server generated rounds of links and retirements, each round all at once, and compares
// every screen's data with the plain model in core/network.tests.
import calls { Seen }
import tasks
import server/scenarios { kill, start }
import ./clashes
import ./conversions
import ./core/chains { Status }
import ./core/network { ModelLink, Power, accept_what_fits, all_pairs, pairs_at_stake }
import ./group { Group }
import ./main { play }
import ./people { leader }
import ./quantities
import ./retiring { Consequences }

// With four papers and six factors, most links close a loop, and many of those clash.
const names: [Str] = ["A", "B", "C", "D"]

type Paper = a | b | c | d
type Offset = Int where 1 <= it <= 3
type Exponent = Int where -1 <= it <= 1
data Sent { left: Paper, offset: Offset, is_negative: Bool, exponent: Exponent }

// A leader may try to retire a link while two more are being sent.
data Round { first: Sent, second: Sent, retired: u8?, is_restarted: Bool }
type Rounds = List<Round> where it.size <= 8

fn Sent.link(self) -> ModelLink {
  power = Power { is_negative: @is_negative, exponent: @exponent }
  ModelLink { left: Int(@left), right: (Int(@left) + @offset) % 4, power, status: :held }
}

fn text_of(link: ModelLink) -> Text {
  "{names[link.left]} = {link.power.text()} {names[link.right]}"
}

fn numbers_with(model: [ModelLink], status: Status) -> List<Int> {
  List.filled_by(model.size, i => i + 1).filter(number => model[number - 1].status == status)
}

test "after any links and retirements at once, every screen agrees with the model" (rounds: Rounds)
    with scenarios {
  set_time_limit(2m)
  play(() => {
    group = Group()
    var model = List<ModelLink>()
    for round in rounds {
      play_round(group, round, edit model)
      if round.is_restarted {
        kill()
        start([])
      }

      check_quantity(group, model)
    }

    check_conversions(group, model)
  })
}

fn play_round(group: Group, round: Round, edit model: List<ModelLink>) {
  (boss, sent) = (leader(), [round.first.link(), round.second.link()])
  standing = numbers_with(model, :accepted) + numbers_with(model, :held)
  var told: Consequences? = none
  if round.retired is some(pick) and not standing.is_empty() {
    told = boss.send(Server.retiring.consequences(group.quantity, standing[pick % standing.size]))
  }

  (is_retired, numbers) = tasks.all(
    () => told is some(it)
      and boss.post_call(Server.retiring.retire(Seen.of(it.choice), "Wrong.")).status() < 300,
    () => tasks.map_index(2, i => group.ann.send(group.recording(text_of(sent[i])))),
  )

  // A retirement only goes through if it comes first, and the links' numbers give their order.
  if is_retired and told is some(it) {
    before = copy model
    model[it.choice.number - 1].status = :retired
    accept_what_fits(edit model)
    check_told(it, before, model)
  }

  expect numbers.sorted() == [model.size + 1, model.size + 2]
  for i in if numbers[0] < numbers[1] { [0, 1] } else { [1, 0] } {
    model.push(sent[i])
    accept_what_fits(edit model)
  }
}

fn check_told(told: Consequences, before: [ModelLink], after: [ModelLink]) {
  expect told.released == numbers_with(before, :held).filter(n => after[n - 1].status is :accepted)
  expect told.still_held == numbers_with(after, :held)
  (was, now) = (all_pairs(before), all_pairs(after))
  expect 2 * told.lost == was.count((pair, _) => not now.has(pair))
  expect 2 * told.changed == was.count((pair, power) => now.has(pair) and now[pair] != power)
}

fn check_quantity(group: Group, model: [ModelLink]) {
  page = group.ann.send(Server.quantities.get(group.quantity, ""))
  expect page.links.map(it => it.status) == model.map(it => it.status)
  expect page.links.map(
    it => "{it.equation.left.paper} = {it.equation.factor} {it.equation.right.paper}"
  ) == model.map(text_of)
  known = all_pairs(model)
  for row in page.conventions {
    paper = names.find(row.term.paper) else panic("not one of the papers")
    expect row.relation.map(it => "{it.factor}")
      == known.get((paper, model[0].left)).map(it => it.text())
  }

  held = numbers_with(model, :held)
  expect group.ann.send(Server.clashes.list()).map(it => it.held.number) == held
  expect group.ann.send(Server.clashes.count()) == held.size
  summary = copy group.ann.send(Server.quantities.list())[0]
  expect (summary.accepted, summary.held) == (numbers_with(model, :accepted).size, held.size)
}

fn check_conversions(group: Group, model: [ModelLink]) {
  known = all_pairs(model)
  at_stake = Map.of(numbers_with(model, :held), n => (n, pairs_at_stake(model, n - 1)))
  for from in 0..4 {
    for to in 0..4 {
      if from == to { continue }
      asking = Server.conversions.between(group.papers[names[from]], group.papers[names[to]])
      dictionary = group.ann.send(asking) else panic("both papers exist")
      expect dictionary.conversions.first().map(it => "{it.derivation.equation.factor}")
        == known.get((from, to)).map(it => it.text())
      conversion = dictionary.conversions.first() else continue
      expect conversion.disputed_by == at_stake.keys().filter(n => at_stake[n].has((from, to)))
    }
  }
}
