// What every screen needs to know about the studio, and about who is looking at it.
import calls { Edit }
import server/backend { Tx, User }
import ../share/money { Currency }
import ./access { Action }
import ./account
import ./roles { Role }
import ./state { State }

pub data Studio {
  currency: Currency,
  is_currency_fixed: Bool,
  my_name: Text,
  my_role: Role,
  allowed: List<Action>,
}

export query current(user: User, db: State) -> Studio {
  Studio {
    currency: db.currency,
    is_currency_fixed: is_currency_fixed(db),
    my_name: account.name_of(db, user.id),
    my_role: roles.with_rank(user.role),
    allowed: access.allowed(user),
  }
}

// Nothing is converted, so this would misstate any money that has been received.
export mutation set_currency(edit db: State, edit tx: Tx, change: Edit<Currency>) -> Currency {
  access.permit(tx, :manage)
  currency = change.over(db.currency)
  if currency != db.currency and is_currency_fixed(db) {
    fail calls.invalid("The currency can't be changed once a payment has been recorded.")
  }

  db.currency = currency
  currency
}

// A payment that has been voided still counts, since it stays in the books.
fn is_currency_fixed(db: State) -> Bool { db.payments.size() > 0 }
