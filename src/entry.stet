// One quantity's entry in the reference, and the forms in which the page is sent its parts.
part entry_meaning

import calls
import fields
import /share/factor { Factor }
import /share/ratio
import ./account
import ./core/chains { Chain, Status, are_apart }
import ./core/network { Network, disagrees }
import ./core/scales
import ./state { Definition, Member, Notation, State }

// The quantity as one paper writes it.
pub data PaperSymbol { key paper_id: Text, paper: Text, symbol: Text }

// `left` equals `factor` times `right`.
pub data Equation { left: PaperSymbol, factor: Factor, right: PaperSymbol }

pub data Link {
  key number: Int,
  equation: Equation,
  status: Status,
  note: Text,
  author: Text,
  recorded_at: Moment,
  comment_count: Int,
  may_retire: Bool,
}

pub Link is fields.Fields

// Names a quantity, a paper or a formula.
pub data Heading { id: Text, name: Text }

pub fn paper_heading(db: State, member: Member, id: Str) -> Heading {
  Heading { id, name: db.paper(member, id).citation.name }
}

// A link in a chain. `equation` is read in the chain's direction, which may not be the link's own.
pub data Step { link: Link, equation: Equation }

// An equation, and the links that it follows from.
pub data Derivation { equation: Equation, steps: List<Step> }

// `chain` goes between the held link's two papers, in the same direction. `round_trip` is the
// product out along that and back by the held link, which would be one if they agreed.
pub data Clash { quantity: Heading, held: Link, chain: Derivation, round_trip: Factor }

pub fn Clash.involves(self, number: Int) -> Bool {
  @held.number == number or @chain.steps.any(step => step.link.number == number)
}

pub type Entry {
  pub readonly db: read State,
  member: read Member,
  pub readonly id: Text,
  pub readonly definition: Definition,
  pub readonly network: Network,
}
  // These are the saved rows, which is what ties a screen's claims to the store.
  claim @db.saved_quantity(@id) is some(saved)
    and saved.definition == @definition
    and @network.links == @db.saved_links(@id)

// Fails if there's no such quantity.
pub fn Entry.new(db: State, member: Member, id: Str) -> Entry {
  claim succeeds == (db.saved_quantity(id) is not none)
  claim if succeeds { result.id == id and identical(result.db, db) }

  Entry {
    db,
    member,
    id,
    definition: db.quantity(member, id).definition,
    network: db.network(member, id),
  }
}

// People count a quantity's links from 1, and a Network counts them from 0.
pub fn number_of(index: Size) -> Int { index + 1 }

// Fails if there's no link with that number.
pub fn Entry.index_of(self, number: Int) -> Size {
  if not (1 <= number <= @network.links.size) { fail calls.not_found("There's no such link.") }
  number - 1
}

pub fn Entry.heading(self) -> Heading { Heading { id: @id, name: @definition.name } }

pub fn Entry.notation(self, paper_id: Str) -> Notation { @db.notation(@member, @id, paper_id) }

pub fn Entry.paper_symbol(self, paper_id: Str) -> PaperSymbol {
  claim succeeds == (@db.saved_paper(paper_id) is not none)
  claim if succeeds { result.stands_for(@db, @id, paper_id) }

  symbol = @notation(paper_id).symbol_for(@definition)
  PaperSymbol { paper_id, paper: @db.paper(@member, paper_id).citation.name, symbol }
}

pub fn Entry.equation(self, left: Str, factor: Factor, right: Str) -> Equation {
  Equation { left: @paper_symbol(left), factor, right: @paper_symbol(right) }
}

pub fn Entry.link(self, index: Size) -> Link {
  claim if @db.is_valid() { succeeds }
  claim if succeeds { result.is_saved_at(@db, @id, index) }

  chains.Link { comparison, status } = @network.links[index]
  evidence = @db.evidence_for(@member, @id, index)
  Link {
    number: number_of(index),
    equation: @equation(comparison.left, comparison.factor, comparison.right),
    status,
    note: evidence.note,
    author: account.name_of(@db, evidence.recorded_by),
    recorded_at: evidence.recorded_at,
    comment_count: @db.comments_on(@member, @id, index).size,
    may_retire: @member.refusal_to_retire(@network.links[index]) is none,
  }
}

pub fn Entry.links(self) -> List<Link> {
  List.filled_by(@network.links.size, index => @link(index))
}

// Returns none if accepted links don't connect the two papers.
pub fn Entry.derive(self, from: Str, to: Str) -> Derivation? {
  claim if @db.is_valid()
      and @db.saved_paper(from) is not none
      and @db.saved_paper(to) is not none {
    succeeds
  }

  claim if succeeds { is_conversion(result, @db, @id, from, to) }

  chain = try @network.convert(from, to)
  proof scales.chain_is_implied(@network.links, chain, from, to)
  @derivation(from, chain, to)
}

pub fn Entry.clashes(self) -> List<Clash> {
  claim if @db.is_valid() { succeeds }
  claim if succeeds {
    every clash in result { clash.quantity.id == @id and clash.is_right(@db) }
  }

  claim if succeeds { has_all_clashes(result, @db, @id) }

  @network.with_status(:held).map(index => @clash(index))
}

fn Entry.clash(self, index: Size) -> Clash {
  proved require index < @network.links.size and @network.links[index].status is :held
  claim if @db.is_valid() { succeeds }
  claim if succeeds {
    result.quantity.id == @id and result.held.number == index + 1 and result.is_right(@db)
  }

  chain = @network.objection_to(index) else panic("it's proved that a held link has one")
  chains.Comparison { left, right, factor } = @network.links[index].comparison
  proof scales.chain_is_implied(@network.links, chain, left, right)
  Clash {
    quantity: @heading(),
    held: @link(index),
    chain: @derivation(left, chain, right),
    round_trip: chain.factor.divided_by(factor),
  }
}

fn Entry.derivation(self, from: Str, chain: Chain, to: Str) -> Derivation {
  proved require chain.joins(@network.links, from, to)
  claim if @db.is_valid()
      and @db.saved_paper(from) is not none
      and @db.saved_paper(to) is not none {
    succeeds
  }

  claim if succeeds { result.shows(@db, @id, from, chain, to) }

  proof chains.steps_are_accepted(@network.links, chain.steps, from, to)
  steps = chain.steps.map(step => Step {
    link: @link(step.index),
    equation: @equation(step.from, step.factor, step.to),
  })

  Derivation { equation: @equation(from, chain.factor, to), steps }
}
