// A stage as the page is shown it, on any screen.
import fields
import time
import server/backend { User }
import ../share/limit { Account }
import ../share/money { Amount, Money }
import ./access
import ./records { Stage, Status, Title, Totals }
import ./state { State }

// What a decision about a stage depends on. The page passes this back in place of an id, and the
// mutation refuses if any of it has changed since.
pub data Terms { id: Text, title: Title, fee: Amount, status: Status }

pub Terms is fields.Fields

pub fn Terms.new(id: Str, stage: Stage) -> Terms {
  Terms { id, title: stage.title, fee: stage.fee, status: stage.status }
}

pub type Standing = ready | held | in_progress | delivered

pub data Card {
  terms: Terms,
  due: time.Date,
  planned_start: time.Date?,
  standing: Standing,
  payment_to_release: Money,  // 0 unless it's held
  client_id: Text,
  client: Text,
  client_email: Text,  // "" if they have none
  account: Account,
  commission_id: Text,
  commission: Text,
  is_overridden: Bool,
}

pub Card is fields.Fields

pub fn for_stages(db: State, user: User, stages: [(Text, Stage)]) -> List<Card> {
  claim if every (_, stage) in stages { can_show(db, stage) } { succeeds }
  claim if succeeds { result.size == stages.size }
  claim if succeeds {
    every i in 0..stages.size {
      result[i].terms.id == stages[i].0 and shows(db, result[i], stages[i].1)
    }
  }

  stages.map(((id, stage)) => for_stage(db, user, id, stage))
}

fn for_stage(db: State, user: User, id: Str, stage: Stage) -> Card {
  claim succeeds == can_show(db, stage)
  claim if succeeds { result.terms.id == id and shows(db, result, stage) }

  client = access.client(db, user, stage.client_id)
  account = access.account(db, user, stage.client_id)
  payment_to_release = if stage.status is :waiting {
    account.payment_to_release(stage.fee)
  } else {
    0
  }

  Card {
    terms: Terms(id, stage),
    due: stage.due,
    planned_start: stage.planned_start,
    standing: standing(stage.status, is_short: payment_to_release > 0),
    payment_to_release,
    client_id: stage.client_id,
    client: client.name,
    client_email: client.email.map(email => "{email}") else "",
    account,
    commission_id: stage.commission_id,
    commission: access.commission(db, user, stage.commission_id).title,
    is_overridden: stage.override is not none,
  }
}

table standing(status: Status, is_short: Bool) -> Standing {
  :waiting   | false => :ready
  :waiting   | true  => :held
  :started   | _     => :in_progress
  :delivered | _     => :delivered
}

// How the history names a stage, since most commissions have one that's called "Sketches".
pub fn full_title(db: State, user: User, stage: Stage) -> Text {
  "{stage.title} ({access.commission(db, user, stage.commission_id).title})"
}

// ## What a card has to say
// These come from the brief and the saved rows, and share nothing with the code above.

pub spec fn can_show(db: State, stage: Stage) -> Bool {
  db.clients.row(stage.client_id) is not none
    and db.commissions.row(stage.commission_id) is not none
}

pub spec fn shows(db: State, card: Card, stage: Stage) -> Bool {
  payment = card.payment_to_release
  has_its_payment = if card.standing is :held {
    is_smallest_release(db, stage, payment)
  } else {
    payment == 0
  }

  has_its_payment
    and card.standing == true_standing(db, stage)
    and (card.terms.title, card.terms.fee, card.terms.status)
      == (stage.title, stage.fee, stage.status)
    and (card.due, card.planned_start, card.client_id, card.commission_id)
      == (stage.due, stage.planned_start, stage.client_id, stage.commission_id)
    and db.clients.row(stage.client_id)?.name == card.client
    and card.is_overridden == (stage.override is not none)
}

pub spec fn true_standing(db: State, stage: Stage) -> Standing {
  match stage.status {
    :waiting => if fits_after(db, stage, 0) { :ready } else { :held }
    :started => :in_progress
    :delivered => :delivered
  }
}

// It's enough, and a cent less isn't.
pub spec fn is_smallest_release(db: State, stage: Stage, payment: Money) -> Bool {
  fits_after(db, stage, payment.units) and not fits_after(db, stage, payment.units - 1)
}

// Whether a waiting stage could start, once its client had paid this much more.
spec fn fits_after(db: State, stage: Stage, more_cents: Int) -> Bool {
  client = db.clients.row(stage.client_id) else return false
  totals = db.totals.row(stage.client_id) else Totals {}
  fees = stage.fee.units + totals.in_progress.units + totals.delivered.units
  fees - (totals.paid.units + more_cents) <= client.limit.units
}
