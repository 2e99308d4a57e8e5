// The illustrator's queue.
import server/backend { User }
import ./access
import ./cards { Card }
import ./state { State }

// Each list is in the order that its stages are due.
pub data Board { in_progress: List<Card>, ready: List<Card>, held: List<Card> }

export query board(user: User, db: State) -> Board {
  open = cards.for_stages(db, user, access.undelivered_stages(db, user))
  Board {
    in_progress: open.filter(card => card.standing is :in_progress),
    ready: open.filter(card => card.standing is :ready),
    held: open.filter(card => card.standing is :held),
  }
}
