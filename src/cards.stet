// A stage as the page is shown it, on any screen.
import fields
import time
import server/backend { User }
import ../share/limit { Account }
import ../share/money { Amount, Money }
import ./access
import ./records { Stage, Status, Title }
import ./state { State }

// What a decision about a stage depends on. The page passes this back in place of an id, and the
// mutation refuses if any of it has changed since.
pub data Terms { id: Text, title: Title, fee: Amount, status: Status }

pub Terms is fields.Fields

pub fn Terms.new(id: Str, stage: Stage) -> Terms {
  Terms { id, title: stage.title, fee: stage.fee, status: stage.status }
}

pub type Standing = ready | held | in_progress | delivered

pub data Card {
  terms: Terms,
  due: time.Date,
  standing: Standing,
  payment_to_release: Money,  // 0 unless it's held
  client_id: Text,
  client: Text,
  client_email: Text,  // "" if they have none
  account: Account,
  commission_id: Text,
  commission: Text,
  is_overridden: Bool,
}

pub Card is fields.Fields

pub fn for_stages(db: State, user: User, stages: [(Text, Stage)]) -> List<Card> {
  stages.map(((id, stage)) => for_stage(db, user, id, stage))
}

fn for_stage(db: State, user: User, id: Str, stage: Stage) -> Card {
  client = access.client(db, user, stage.client_id)
  account = access.account(db, user, stage.client_id)
  payment_to_release = if stage.status is :waiting {
    account.payment_to_release(stage.fee)
  } else {
    0
  }

  Card {
    terms: Terms(id, stage),
    due: stage.due,
    standing: standing(stage.status, is_short: payment_to_release > 0),
    payment_to_release,
    client_id: stage.client_id,
    client: client.name,
    client_email: client.email.map(email => "{email}") else "",
    account,
    commission_id: stage.commission_id,
    commission: access.commission(db, user, stage.commission_id).title,
    is_overridden: stage.override is not none,
  }
}

table standing(status: Status, is_short: Bool) -> Standing {
  :waiting   | false => :ready
  :waiting   | true  => :held
  :started   | _     => :in_progress
  :delivered | _     => :delivered
}

// How the history names a stage, since most commissions have one that's called "Sketches".
pub fn full_title(db: State, user: User, stage: Stage) -> Text {
  "{stage.title} ({access.commission(db, user, stage.commission_id).title})"
}
