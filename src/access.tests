import calls { Seen }
import server/access_test { Customer }
import server/request_search
import server/scenarios { TestClient, anonymous }
import server/two_worlds
import ./account { signed_in }
import ./clients { ClientDetails }
import ./helpers {
  add_client, add_commission, card_of, move_last_payment, override_hold, pay, planned, receipt,
  set_limit, start_stage,
}
import ./main { play }
import ./people { invited }
import ./payments
import ./work

// Everyone in the studio shares its books, so this tests the roles. It finds each export by itself.
test "each role is refused whatever isn't listed for it" with scenarios {
  set_time_limit(5m)
  access_test.run(play, set_up_studio, [:shared("/*")])
}

// This sends generated requests, and fails if one breaks a rule, panics or gets a 500. It never
// gets a commission renamed or deleted, so other tests cover those.
test "every request gets a proper answer" (seed: request_search.Seed) with scenarios {
  set_time_limit(10m)
  request_search.run(play, seed, set_up_for_search)
}

// This plays a scene twice, changing only a secret, and fails if any route then sends an outsider
// something different.
test "only the illustrator can tell what someone's email address is" with scenarios {
  set_time_limit(5m)
  two_worlds.run(play, worlds => {
    (ida, (bo, _)) = (signed_in("ida"), invited("bo", :bookkeeper))
    _ = worlds.secretly_either(
      owner: ida,
      outsiders: [bo, anonymous()],
      () => ida.post_call(Server.people.invite("Ann", "ann@example.com", :viewer)),
      () => ida.post_call(Server.people.invite("Ann", "amy@example.com", :viewer)),
    )
  })
}

test "someone who isn't signed in can't tell that a client was added, or that work started"
    with scenarios {
  set_time_limit(5m)
  is_about_work = each(false, true)
  two_worlds.run(play, worlds => {
    ida = signed_in("ida")
    add_commission(ida, add_client(ida, "Fox", 5), "Book", [planned("Art", 5)])
    starting = Server.work.start(Seen.of(card_of(ida, "Art").terms))
    adding = Server.clients.add(ClientDetails { name: "Owl", email: none, limit: 5 })
    _ = worlds.secretly(owner: ida, outsiders: [anonymous()], () => {
      if is_about_work { ida.post_call(starting) } else { ida.post_call(adding) }
    })
  })
}

test "someone who isn't signed in can't tell that a payment was made" with scenarios {
  set_time_limit(5m)
  two_worlds.run(play, worlds => {
    ida = signed_in("ida")
    recording = Server.payments.record(add_client(ida, "Fox", 5), receipt(250, "INV-1"))
    _ = worlds.secretly(owner: ida, outsiders: [anonymous()], () => ida.post_call(recording))
  })
}

// What a role may use is listed after `except`, so a route that's added later is refused too.
const all_but_reading = """
  /_calls/* except /_calls/account/sign_in /_calls/account/has_anyone /_calls/account/my_name
  /_calls/account/change_password /_calls/reset/* /_calls/session /_calls/sign_out
  /_calls/studio/current /_calls/clients/list /_calls/queue/board /_calls/payments/list
  /_calls/history/list /_calls/clients/one /_calls/repeats/lookalikes
  /_calls/schedules/of_client /_calls/schedules/to_chase /_calls/schedules/coming_up
  """

fn set_up_studio(name: Str) -> Customer {
  ida = signed_in("ida")
  (bookkeeper, _) = invited("books-{name}", :bookkeeper)
  (viewer, _) = invited("agent-{name}", :viewer)
  (leaver, leaver_id) = invited("left-{name}", :bookkeeper)
  ida.send(Server.people.set_disabled(leaver_id, true))
  add_some_work(ida, name)
  Customer {
    people: [ida, copy bookkeeper, copy viewer],
    refused: [
      (bookkeeper, "{all_but_reading} /_calls/payments/*"),
      (viewer, all_but_reading),
      (
        leaver,
        "/payments.csv /_calls/* except /_calls/account/sign_in /_calls/account/has_anyone /_calls/reset/* /_calls/session /_calls/sign_out",
      ),
    ],
  }
}

// Leaves a stage in progress, one that's ready and one that's held.
fn add_some_work(ida: TestClient, name: Str) {
  plan = [planned("{name} roughs", 2), planned("{name} ink", 1), planned("{name} color", 9)]
  client_id = add_client(ida, "{name} books", 5)
  add_commission(ida, client_id, "{name} atlas", plan)
  set_limit(ida, client_id, 4)
  _ = pay(ida, client_id, 1, "{name} deposit")
  start_stage(ida, "{name} roughs")
}

// The search replays these requests, which it would seldom get to work by chance.
fn set_up_for_search(name: Str) -> Customer {
  customer = set_up_studio(name)
  ida = customer.people[0]
  override_hold(ida, "{name} color")
  _ = move_last_payment(ida, add_client(ida, "{name} parent", 0))
  details = ClientDetails { name: "{name} by mistake", email: none, limit: 1 }
  ida.send(Server.clients.delete(ida.send(Server.clients.add(details)), Seen.of(details)))
  customer
}
