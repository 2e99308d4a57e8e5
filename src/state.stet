// What the server saves, and the rules that every change has to follow. Rows are held in memory,
// and each change is synced to a log on disk before the reply is sent.
part books

import server/members
import server/private_rows { Private }
import server/saved_state
import server/store
import ../share/money { Currency, Money }
import ./move_specs
import ./records {
  Client, Commission, CommissionIndexes, Entry, Event, Name, Note, Payment, PaymentIndexes, Stage,
  StageIndexes, Totals,
}
import ./roles { Role }
import ./rules

pub type State {
  pub currency: Currency = :usd,
  pub names: store.Table<Text, Name> = store.Table(),  // by user id
  pub clients: store.Table<Text, Client> = store.Table(),
  pub commissions: store.Table<Text, Commission, store.InMemory, CommissionIndexes> = store.Table(),
  pub stages: store.Table<Text, Stage, store.InMemory, StageIndexes> = store.Table(),
  pub payments: store.Table<Text, Private<Payment>, store.InMemory, PaymentIndexes> = store.Table(),
  pub history: store.Table<(Text, Text), Private<Entry>> = store.Table(),  // by client and id
  pub totals: store.Table<Text, Totals> = store.Table(),                   // by client id
}

pub State is store.Tables

pub const database = saved_state.Database<State>.new()

// People sign in with an email address that they've shown is theirs. Their session is in a cookie.
pub const store_options: saved_state.Options = saved_state.Options {
  members: members.Options {
    token_transport: :cookie,
    names: :confirmed_emails,
    top_role: Role.illustrator.rank(),  // so that a lost account can be disabled from a new one
  },
}

pub State is saved_state.Stored {
  keeps_members = true
  keeps_jobs = true
  staff_role = Role.illustrator.rank()  // Only she may call an export that takes `Staff`.

  // This runs after every change, and if a rule is broken, nothing is saved. A `proved require`
  // also shows that no mutation can break its rule, and has to be in this function to do that.
  fn rules(before: State, after: State, edit tx: saved_state.Tx) {
    State { currency, names, clients, commissions, stages, payments, history, totals: _ } = after
    is_illustrator = tx.role >= Role.illustrator.rank()

    same_names = names.all_changes(before.names, (_, _, _) => false)
    kept_naming = tx.keeps_rule("only the illustrator names anyone", is_illustrator or same_names)
    proved require kept_naming

    kept_names = tx.keeps_rule(
      "nobody takes another person's name",
      rules.people_are_told_apart(before, after),
    )
    proved require kept_names

    kept_client_names =
      tx.keeps_rule("no client takes another's name", rules.clients_are_told_apart(before, after))
    proved require kept_client_names

    kept_visible_names = tx.keeps_rule("a name can be seen", rules.names_can_be_seen(before, after))
    proved require kept_visible_names

    kept_currency = tx.keeps_rule(
      "only the illustrator changes the currency, and only before the first payment",
      currency == before.currency or (is_illustrator and payments.size() == 0),
    )
    proved require kept_currency

    // The work
    same_clients = clients.all_changes(before.clients, (_, _, _) => false)
    same_commissions = commissions.all_changes(before.commissions, (_, _, _) => false)
    same_stages = stages.all_changes(before.stages, (_, _, _) => false)
    kept_plans = tx.keeps_rule(
      "only the illustrator changes clients, limits, commissions and stages",
      is_illustrator or (same_clients and same_commissions and same_stages),
    )
    proved require kept_plans

    kept_limits = tx.keeps_rule(
      "work starts within the client's limit, unless the hold is overridden",
      rules.starts_within_limit(before, after),
    )
    proved require kept_limits

    kept_overrides = tx.keeps_rule(
      "only the illustrator overrides a hold, and in her own name",
      stages.all_new_values(
        before.stages,
        stage => stage.override,
        override => override is none or (is_illustrator and override?.user_id == tx.user_id),
      ),
    )
    proved require kept_overrides

    kept_saved_overrides = tx.keeps_rule(
      "an override stays as it was saved, until its stage is put back",
      rules.overrides_stay_as_saved(before, after),
    )
    proved require kept_saved_overrides

    kept_risks = tx.keeps_rule(
      "an override says just how far over the limit it went",
      rules.overrides_state_the_risk(before, after),
    )
    proved require kept_risks

    kept_work = tx.keeps_rule(
      "work that has started isn't deleted, or moved to another client",
      stages.all_changes(before.stages, (_, old_stage, new_stage) => {
        was = old_stage else return true
        was.status is :waiting or new_stage?.client_id == was.client_id
      }),
    )
    proved require kept_work

    kept_planned_starts = tx.keeps_rule(
      "a planned start is never after the due date",
      stages.all_new_values(
        before.stages,
        stage => (stage.planned_start, stage.due),
        ((planned_start, due)) => (planned_start else due) <= due,
      ),
    )
    proved require kept_planned_starts

    // The money
    same_payments = payments.all_changes(before.payments, (_, _, _) => false)
    kept_books = tx.keeps_rule(
      "only the bookkeeper or the illustrator changes a payment",
      tx.role >= Role.bookkeeper.rank() or same_payments,
    )
    proved require kept_books

    kept_stages =
      tx.keeps_rule("a change to a payment never changes a stage", same_payments or same_stages)
    proved require kept_stages

    kept_payments = tx.keeps_rule(
      "a payment isn't deleted, and its row stays with its client",
      payments.all_changes(before.payments, (_, old_payment, new_payment) => {
        old_payment is none or new_payment?.owner == old_payment?.owner
      }),
    )
    proved require kept_payments

    kept_voids = tx.keeps_rule(
      "a void payment is never changed again",
      rules.void_payments_are_final(before, after),
    )
    proved require kept_voids

    kept_moves = tx.keeps_rule(
      "a move is whole, and never changes the total that the studio has received",
      rules.moves_are_whole(before, after),
    )
    proved require kept_moves

    kept_recorders = tx.keeps_rule(
      "a payment names whoever recorded it",
      rules.payments_name_their_recorder(before, after, tx.user_id),
    )
    proved require kept_recorders

    kept_dates = tx.keeps_rule(
      "a payment isn't dated in the future",
      rules.payments_have_arrived(before, after, tx.now),
    )
    proved require kept_dates

    tx.guard_rule(
      "a payment is only entered once",
      rules.has_no_exact_repeat(before, after),
      message: records.already_recorded,
    )

    kept_repeats = tx.keeps_rule(
      "a possible repeat is confirmed as separate from each payment that it resembles",
      rules.possible_repeats_are_confirmed(before, after),
    )
    proved require kept_repeats

    // That goes for the payments that were moved away from its client too. rules/repeats.stet says
    // why this one is only proved.
    if not tx.skips_proof {
      proved require rules.credits_nothing_twice(before, after)
    }

    // The history
    kept_history =
      tx.keeps_rule("the history is never edited", history.all_old_rows(before.history, _ => false))
    proved require kept_history

    kept_readable = tx.keeps_rule(
      "a client is only deleted if their history has nothing but limits",
      rules.history_stays_readable(before, after),
    )
    proved require kept_readable

    kept_signatures = tx.keeps_rule(
      "a line of history says who made the change, and when",
      rules.history_is_signed(before, after, tx.user_id, tx.now),
    )
    proved require kept_signatures

    kept_payment_trail = tx.keeps_rule(
      "each change to a payment adds to the client's history",
      rules.payments_leave_a_trail(before, after),
    )
    proved require kept_payment_trail

    kept_move_trail = tx.keeps_rule(
      "each move is in both clients' histories",
      rules.moves_leave_a_trail(before, after),
    )
    proved require kept_move_trail

    kept_override_trail = tx.keeps_rule(
      "each override adds to the client's history",
      rules.overrides_leave_a_trail(before, after),
    )
    proved require kept_override_trail

    kept_limit_trail = tx.keeps_rule(
      "each new limit is in the client's history",
      rules.limits_leave_a_trail(before, after),
    )
    proved require kept_limit_trail

    kept_start_trail = tx.keeps_rule(
      "each start is in the client's history",
      rules.starts_leave_a_trail(before, after),
    )
    proved require kept_start_trail

    kept_delivery_trail = tx.keeps_rule(
      "each delivery is in the client's history",
      rules.deliveries_leave_a_trail(before, after),
    )
    proved require kept_delivery_trail

    kept_undoing_trail = tx.keeps_rule(
      "each undoing of a start or a delivery is in the client's history",
      rules.undoings_leave_a_trail(before, after),
    )
    proved require kept_undoing_trail

    kept_fee_trail = tx.keeps_rule(
      "each new fee for started work is in the client's history",
      rules.fees_leave_a_trail(before, after),
    )
    proved require kept_fee_trail

    // `invariants` checks how much each total changes. This says where that leaves it.
    if not tx.skips_proof {
      proved require if rules.totals_are_sums(before) { rules.totals_are_sums(after) }
    }
  }

  // These also run on all of the saved rows when a new release starts.
  fn invariants(before: State, after: State, edit checks: saved_state.Checks) {
    kept_fees = checks.keeps_rule(
      "a client's totals are the sums of their stages' fees",
      rules.fees_add_up(before, after),
    )
    proved require kept_fees

    kept_paid = checks.keeps_rule(
      "what a client has paid is the sum of their payments",
      rules.payments_add_up(before, after),
    )
    proved require kept_paid

    kept_references = checks.keeps_rule(
      "each row's client and commission exist",
      rules.has_no_orphans(before, after),
    )
    proved require kept_references
  }
}
