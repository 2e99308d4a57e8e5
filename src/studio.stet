// What every screen needs to know about the studio, and about who is looking at it.
import server/backend { User }
import ../share/money { Currency }
import ./access { Action }
import ./account
import ./roles { Role }
import ./state { State }

pub data Studio { currency: Currency, my_name: Text, my_role: Role, allowed: List<Action> }

export query current(user: User, db: State) -> Studio {
  Studio {
    currency: :usd,
    my_name: account.name_of(db, user.id),
    my_role: roles.with_rank(user.role),
    allowed: access.allowed(user),
  }
}
