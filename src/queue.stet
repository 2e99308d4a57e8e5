// The illustrator's queue.
import server/backend { User }
import ./access
import ./cards { Card, Standing }
import ./state { State }

// Each list is in the order that its stages are due.
pub data Board { in_progress: List<Card>, ready: List<Card>, held: List<Card> }

export query board(user: User, db: State) -> Board {
  claim if succeeds { is_lane(db, :in_progress, result.in_progress) }
  claim if succeeds { is_lane(db, :ready, result.ready) }
  claim if succeeds { is_lane(db, :held, result.held) }

  // She always gets her queue, unless a stage has lost its client or its commission.
  claim if can_show_all(db) { succeeds }

  open = cards.for_stages(db, user, access.undelivered_stages(db, user))
  prove is_in_order(open)
  Board {
    in_progress: lane(open, :in_progress),
    ready: lane(open, :ready),
    held: lane(open, :held),
  }
}

fn lane(open: [Card], standing: Standing) -> List<Card> {
  claim if is_in_order(open) { is_in_order(result) }

  open.filter(card => card.standing == standing)
}

// A stage has one standing, so it's in just one lane, or in none once it's delivered.
pub spec fn is_lane(db: State, standing: Standing, listed: [Card]) -> Bool {
  has_no_others = every card in listed {
    card.standing == standing
      and db.stages.row(card.terms.id) is some(stage)
      and cards.shows(db, card, stage)
  }

  misses_none = every id: Text {
    if db.stages.row(id) is some(stage) and cards.true_standing(db, stage) == standing {
      any card in listed { card.terms.id == id }
    }
  }

  has_no_others and misses_none and is_in_order(listed)
}

// This is strict, so no stage comes twice. An id sorts after those that were made before it.
spec fn is_in_order(listed: [Card]) -> Bool {
  every j in 0..listed.size {
    every i in 0..j {
      (listed[i].due, listed[i].terms.id) < (listed[j].due, listed[j].terms.id)
    }
  }
}

// A rule in state.stet keeps this true.
pub spec fn can_show_all(db: State) -> Bool {
  every id: Text {
    if db.stages.row(id) is some(stage) { cards.can_show(db, stage) }
  }
}
