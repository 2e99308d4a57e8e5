// Following a client's payments through their moves, so that a repeat of one is still noticed.
import server/backend { User }
import server/private_rows { Private }
import ./access { FoundPayment }
import ./rules { Moves }
import ./state { State }

// A client's payments, and then each row that took the place of one, wherever it was moved.
pub fn ever_of(db: State, user: User, client_id: Str) -> List<FoundPayment> {
  claim succeeds and every found in result {
    is_saved(db, found) and rules.was_ever_theirs(db, client_id, found.id)
  }

  claim succeeds and every id: Text {
    if rules.was_ever_theirs(db, client_id, id) { lists(result, id) }
  }

  var all = access.payments(db, user, client_id), done = 0
  while done < all.size {
    invariant 0 <= done <= all.size
    invariant every found in all {
      is_saved(db, found) and rules.was_ever_theirs(db, client_id, found.id)
    }

    invariant lists_their_own(db, client_id, all)
    invariant lists_successors(db, all, done)

    if all[done].payment.successor_id is some(id) {
      successor = access.payment(db, user, id) catch _ { panic("a move is whole") }
      proof follows_a_move(db, client_id, all[done].id, id)

      // One that came back to them is listed already.
      if successor.client_id != client_id { all.push(successor) }
    }

    done += 1
  }

  prove every id: Text, moves: Moves {
    if rules.was_theirs_within(db, client_id, id, moves) { lists(all, id) }
  } by {
    misses_no_move(db, client_id, all, id, moves)
  }

  all
}

// ## For the proof of `ever_of`

pub spec fn is_saved(db: State, found: FoundPayment) -> Bool {
  identical(db.payments.row(found.id), some(Private(found.client_id, found.payment)))
}

spec fn lists(all: [FoundPayment], id: Str) -> Bool {
  any found in all { found.id == id }
}

spec fn lists_their_own(db: State, client_id: Str, all: [FoundPayment]) -> Bool {
  every id: Text {
    if db.payments.row(id)?.owner == client_id { lists(all, id) }
  }
}

spec fn lists_successors(db: State, all: [FoundPayment], done: Int) -> Bool {
  every i in 0..done {
    every id: Text {
      if rules.was_replaced_by(db, all[i].id, id) { lists(all, id) }
    }
  }
}

proof fn follows_a_move(db: State, client_id: Str, left_id: Str, id: Str) {
  require rules.was_ever_theirs(db, client_id, left_id) and rules.was_replaced_by(db, left_id, id)
  claim rules.was_ever_theirs(db, client_id, id)

  prove every moves: Moves {
    if rules.was_theirs_within(db, client_id, left_id, moves) {
      rules.was_theirs_within(db, client_id, id, Moves { count: max(moves.count, 0) + 1 })
    }
  }
}

proof fn misses_no_move(db: State, client_id: Str, all: [FoundPayment], id: Str, moves: Moves) {
  require lists_their_own(db, client_id, all) and lists_successors(db, all, all.size)
  claim if rules.was_theirs_within(db, client_id, id, moves) { lists(all, id) }
  decreases max(moves.count, 0)

  if moves.count > 0 {
    fewer = Moves { count: moves.count - 1 }
    prove every left_id: Text {
      if rules.was_theirs_within(db, client_id, left_id, fewer) { lists(all, left_id) }
    } by {
      misses_no_move(db, client_id, all, left_id, fewer)
    }
  }
}
