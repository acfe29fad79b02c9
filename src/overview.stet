// What the first screen shows before two papers have been chosen.
import server/backend { User }
import ./entry { Entry, Heading, Link }
import ./state { State }

pub data RecentLink { quantity: Heading, link: Link }

pub data Overview { recent: List<RecentLink>, may_load_sample: Bool }

const recent_count = 6

export query get(user: User, db: State) -> Overview {
  claim if succeeds {
    every it in result.recent {
      it.quantity.stands_for(db, it.quantity.id)
        and it.link.is_saved_at(db, it.quantity.id, it.link.number - 1)
    }
  }

  member = state.member(user)
  recent = db.newest_links(member, recent_count).map(((quantity, index)) => {
    found = Entry(db, member, quantity)
    RecentLink { quantity: found.heading(), link: found.link(index) }
  })

  Overview { recent, may_load_sample: db.refusal_to_load_sample(member) is none }
}
