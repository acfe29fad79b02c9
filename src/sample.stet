// A few textbooks and their conventions, with which a leader can try the app out.
import server/backend { Tx, User }
import /share/factor
import ./core/chains { Comparison }
import ./roles { Role }
import ./state { Citation, Definition, Notation, State }

table Book  | short: Str           | year: Int | authors: Str                 | title: Str {
  mtw       | "MTW"                | 1973      | "Misner, Thorne and Wheeler" | "Gravitation"
  wald      | "Wald"               | 1984      | "R. M. Wald"                 | "General Relativity"
  weinberg  | "Weinberg"           | 1972      | "S. Weinberg"                | "Gravitation and Cosmology"
  carroll   | "Carroll"            | 2004      | "S. M. Carroll"              | "Spacetime and Geometry"
  landau    | "Landau & Lifshitz"  | 1975      | "Landau and Lifshitz"        | "The Classical Theory of Fields"
  birrell   | "Birrell & Davies"   | 1982      | "Birrell and Davies"         | "Quantum Fields in Curved Space"
  peskin    | "Peskin & Schroeder" | 1995      | "Peskin and Schroeder"       | "An Introduction to Quantum Field Theory"
  srednicki | "Srednicki"          | 2007      | "M. Srednicki"               | "Quantum Field Theory"
  linde     | "Linde"              | 1990      | "A. D. Linde"                | "Particle Physics and Inflationary Cosmology"
  gell_mann | "Gell-Mann"          | 1962      | "M. Gell-Mann"               | "Symmetries of Baryons and Mesons"
}

table Topic | short: Str           | symbol: Str               | description: Str {
  metric    | "Metric"             | `g_{\mu\nu}`              | "Mostly plus or mostly minus."
  riemann   | "Riemann tensor"     | `R^\rho{}_{\sigma\mu\nu}` | "With one index up, so that the signature doesn't enter."
  ricci     | "Ricci scalar"       | `R`                       | "Depends on the signature and on the sign of the Ricci tensor."
  epsilon   | "Levi-Civita symbol" | `\epsilon^{0123}`         | "With all four indices up, in flat space."
  quartic   | "Quartic coupling"   | `\lambda`                 | "Of one real scalar field."
  generator | "SU(3) generators"   | `T^a`                     | "In the fundamental representation."
}

// The last link for the Ricci scalar is wrong on purpose, so that there's a clash to settle.
const links: List<(Topic, Book, Text, Book, Text)> = [
  (:metric, :wald, "1", :mtw, "both use (−,+,+,+)."),
  (:metric, :weinberg, "1", :mtw, "both are mostly plus."),
  (:metric, :landau, "-1", :mtw, "(+,−,−,−) against (−,+,+,+)."),
  (:metric, :peskin, "1", :landau, "both have p² = m² on shell."),
  (:metric, :srednicki, "-1", :peskin, "Srednicki has p² = −m² on shell."),
  (:metric, :birrell, "-1", :wald, "Birrell and Davies are mostly minus."),
  (:metric, :carroll, "1", :wald, "both have negative timelike intervals."),
  (:metric, :srednicki, "1", :carroll, "both use (−,+,+,+)."),
  (:riemann, :weinberg, "-1", :mtw, "the two ∂Γ terms are in the opposite order."),
  (:riemann, :carroll, "1", :mtw, "the same expression in the Christoffel symbols."),
  (:riemann, :landau, "1", :mtw, "from MTW's table of sign conventions."),
  (:riemann, :birrell, "-1", :carroll, "Birrell and Davies are (−−−) in MTW's scheme."),
  (:ricci, :weinberg, "-1", :mtw, "the same signature, and opposite Ricci tensors."),
  (:ricci, :carroll, "1", :mtw, "R is positive on a sphere in both."),
  (:ricci, :landau, "-1", :mtw, "the same Ricci tensor, traced with opposite metrics."),
  (:ricci, :birrell, "-1", :weinberg, "the same Ricci tensor, traced with opposite metrics."),
  (:ricci, :wald, "1", :carroll, "de Sitter space has R = 12H² in both."),
  (:ricci, :birrell, "-1", :wald, "the signatures are opposite, so R must flip."),
  (:epsilon, :peskin, "-1", :landau, "−1 in Peskin and Schroeder, +1 in Landau and Lifshitz."),
  (:epsilon, :srednicki, "-1", :peskin, "Srednicki sets it to +1."),
  (:epsilon, :mtw, "-1", :landau, "MTW set it to +1 with the indices down."),
  (:quartic, :srednicki, "1", :peskin, "both potentials are λφ⁴/4!."),
  (:quartic, :linde, "1/6", :peskin, "λφ⁴/4 against λφ⁴/4!."),
  (:generator, :gell_mann, "2", :peskin, "the trace of a square is 2, against 1/2."),
  (:generator, :srednicki, "1", :peskin, "the trace of a square is 1/2 in both."),
]

export mutation load(user: User, edit db: State, edit tx: Tx) {
  claim if succeeds {
    user.role >= Role.leader.rank() and every id: Text {
      (old db).saved_paper(id) is none and (old db).saved_quantity(id) is none
    }
  }

  member = state.member(user)
  if db.refusal_to_load_sample(member) is some(refusal) { fail refusal }

  for book in Book.all { db.add_paper(member, book.name, book.citation()) }
  for topic in Topic.all { db.add_quantity(member, topic.name, topic.definition()) }
  db.put_notation(member, Topic.generator.name, Book.gell_mann.name, Notation {
    symbol: `\lambda_a`,
  })

  db.put_notation(member, Topic.generator.name, Book.peskin.name, Notation { symbol: `t^a` })
  for (topic, left, typed, right, note) in links {
    exact = factor.parse(typed) else panic("the sample's factors are fractions")
    comparison = Comparison { left: left.name, right: right.name, factor: exact }
    _ = db.record_link(member, topic.name, comparison, "Sample: {note}", tx.now)
  }
}

fn Book.citation(self) -> Citation {
  Citation { name: @short, title: @title, authors: @authors, year: @year, url: none }
}

fn Topic.definition(self) -> Definition {
  Definition { name: @short, symbol: @symbol, description: @description }
}
