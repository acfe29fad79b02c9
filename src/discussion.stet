// What the group has said about a link, such as where they think a sign went wrong.
import server/backend { Tx, User }
import ./account
import ./entry { Entry }
import ./state { State }
import ./words { Note }

pub data Comment { author: Text, text: Text, written_at: Moment }

// The oldest comes first.
export query list(user: User, db: State, quantity: Text, number: Int) -> List<Comment> {
  member = state.member(user)
  index = Entry(db, member, quantity).index_of(number)
  db.comments_on(member, quantity, index).map(it => {
    Comment { author: account.name_of(db, it.written_by), text: it.text, written_at: it.written_at }
  })
}

export mutation add(
  user: User,
  edit db: State,
  edit tx: Tx,
  quantity: Text,
  number: Int,
  text: Note,
) {
  member = state.member(user)
  index = Entry(db, member, quantity).index_of(number)
  db.add_comment(quantity, index, tx.new_id(), state.Comment {
    text,
    written_by: member.id,
    written_at: tx.now,
  })
}
