import calls { Seen }
import test_tabs { BrowserTab, css }
import server/scenarios { becomes_true, wait }
import ./account { signed_in }
import ./clients
import ./helpers { add_client, add_commission, pay, planned, schedule_of, set_dates }
import ./main { play }
import ./page_helpers { column, type_stage }
import ./people { invited }
import ./sample { add_fox, add_owl, fox_schedule, mixed_up_studio }

with scenarios, test_tabs

fn balance(tab: BrowserTab) -> List<Text> { tab.texts(css(".balance :is(b, span)")) }

test "a client's page has their schedule, which says what each row is dated by" {
  play(() => {
    ida = signed_in("ida")
    fox = add_fox(ida)
    tab = invited("val", :viewer).0.open_tab("/clients/{fox}")
    tab.click("Schedule")
    expect column(tab, 1, "b") == ["Sketches", "Storyboard", "Final art", "Cover"]
    expect column(tab, 1, "small") == ["Book", "Book", "Book", "Book"]
    expect column(tab, 3) == ["$0.00", "$1,000.00", "$4,000.00", "$1,000.00"]
    expect column(tab, 4) == ["$0.00", "$1,000.00", "$5,000.00", "$6,000.00"]
    expect balance(tab) == ["Balance", "Jul 15, 2027", "$2,000.00"]

    set_dates(ida, "Cover", "2027-07-15", "2027-03-20")
    expect becomes_true(15s, () => column(tab, 1, "b")[1] == "Cover")
    expect column(tab, 2, "span")
      == ["Mar 15, 2027", "Mar 20, 2027", "Apr 15, 2027", "Jun 30, 2027"]
    expect column(tab, 2, "small") == ["Due date", "Planned start", "Due date", "Due date"]
    expect column(tab, 3) == ["$0.00", "$500.00", "$1,500.00", "$4,000.00"]
    expect balance(tab) == ["Balance", "Jul 15, 2027", "$2,000.00"]
  })
}

test "a schedule may be just a balance, and one that's negative is shown as a credit" {
  play(() => {
    ida = signed_in("ida")
    owl = add_owl(ida)
    tab = ida.open_tab("/clients/{owl}?show=schedule")
    expect tab.is_visible("No stages are waiting.")
    expect balance(tab) == ["Balance", "Feb 1, 2027", "$500.00"]

    add_commission(ida, owl, "Extras", [planned("Tweaks", 0, "2027-03-10")])
    _ = pay(ida, owl, 600)
    expect becomes_true(15s, () => balance(tab) == ["Credit", "Mar 10, 2027", "$100.00"])
    expect column(tab, 3) == ["$0.00"]
  })
}

test "a client with no stages has a balance with no date" {
  play(() => {
    ida = signed_in("ida")
    hare = add_client(ida, "Hare", 0)
    tab = ida.open_tab("/clients/{hare}?show=schedule")
    expect balance(tab) == ["Balance", "$0.00"]
    _ = pay(ida, hare, 50)
    expect becomes_true(15s, () => balance(tab) == ["Credit", "$50.00"])
  })
}

test "on a laptop, the balance is under Date and Payment, and not under Running total" {
  play(() => {
    studio = mixed_up_studio()
    tab = studio.ida.open_tab("/clients/{studio.fox}?show=schedule")
    tab.resize(1280, 800)
    (headings, cells) = (css(".schedule th"), css(".balance > td"))
    expect tab.texts(headings) == ["Stage", "Date", "Payment", "Running total"]
    expect tab.texts(cells) == ["Balance", "Mar 15, 2027", "$1,000.00", ""]
    expect tab.bounding_boxes(cells).map(box => (box.x, box.width))
      == tab.bounding_boxes(headings).map(box => (box.x, box.width))
  })
}

// ## The message

test "the bookkeeper drafts a message with each payment and the balance, and sends it by email" {
  play(() => {
    fox = add_fox(signed_in("ida"))
    tab = invited("bea", :bookkeeper).0.open_tab("/clients/{fox}?show=schedule")
    tab.click("Draft a message")
    expect tab.value("Message") == """
      Hello,

      Here is the payment schedule for the work that we've planned.

      - April 15, 2027: $1,000.00 to begin “Storyboard”, for Book
      - June 30, 2027: $4,000.00 to begin “Final art”, for Book
      - July 15, 2027: $1,000.00 to begin “Cover”, for Book
      - July 15, 2027: $2,000.00 for the balance of your account

      If any of that is already on its way, thank you, and please let me know.

      bea
      """

    tab.type("Message", "Dear Fox")
    expect tab.attribute("Open in email", "href")
      == "mailto:fox@example.com?subject=Your%20payment%20schedule&body=Dear%20Fox"
    tab.click("Copy")
    expect tab.copied() == "Dear Fox" and tab.is_visible("The payment schedule has been copied.")
  })
}

test "a schedule's message follows it until it's edited, and then warns of a change" {
  play(() => {
    ida = signed_in("ida")
    fox = add_fox(ida)
    tab = ida.open_tab("/clients/{fox}?show=schedule")
    tab.click("Draft a message")
    set_dates(ida, "Cover", "2027-07-15", "2027-03-20")
    expect becomes_true(15s, () => tab.value("Message").contains("March 20, 2027: $500.00"))

    warning = css("dialog .alert")
    tab.type("Message", "Dear Fox")
    expect tab.count(warning) == 0
    _ = pay(ida, fox, 600)
    expect becomes_true(15s, () => tab.count(warning) == 1)
    expect tab.has_text(warning, "The schedule now has 3 payments, for $7,400.00 in all.")
    expect tab.value("Message") == "Dear Fox"
  })
}

test "a schedule's message doesn't ask for a credit, or for a balance of nothing" {
  play(() => {
    ida = signed_in("ida")
    owl = add_owl(ida)
    _ = pay(ida, owl, each(500, 600))
    tab = ida.open_tab("/clients/{owl}?show=schedule")
    tab.click("Draft a message")
    expect tab.value("Message")
      == "Hello,\n\nThere's nothing to pay for the work that we've planned. Thank you.\n\nIllustrator"
  })
}

test "a viewer isn't offered a schedule's message" {
  play(() => {
    fox = add_fox(signed_in("ida"))
    tab = invited("val", :viewer).0.open_tab("/clients/{fox}?show=schedule")
    expect tab.is_visible("Balance") and not tab.is_visible("Draft a message")
  })
}

// ## In the form for a new commission

test "a new commission's form shows the schedule as it would be, and only saving makes it so" {
  play(() => {
    ida = signed_in("ida")
    fox = add_fox(ida)
    tab = ida.open_tab("/clients/{fox}")
    tab.click("New commission")
    expect column(tab, 1, "b") == ["Sketches", "Storyboard", "Final art", "Cover"]
    tab.type("Title", "Launch")
    type_stage(tab, 1, "700", "2027-04-01", title: "Poster")
    expect column(tab, 1, "b") == ["Sketches", "Poster", "Storyboard", "Final art", "Cover"]
    expect column(tab, 3) == ["$0.00", "$200.00", "$1,500.00", "$4,000.00", "$1,000.00"]
    expect balance(tab) == ["Balance", "Jul 15, 2027", "$2,000.00"]
    expect schedule_of(ida, fox) == fox_schedule

    shown = tab.texts(css(".schedule"))
    if each(true, false) {
      tab.click("Remove stage 2")
      tab.click("Save commission")
      tab.click("Schedule")
      expect tab.count(css("dialog")) == 0 and tab.texts(css(".schedule")) == shown
    } else {
      tab.click("Cancel")
      expect schedule_of(ida, fox) == fox_schedule
    }
  })
}

test "a new commission's schedule follows the chosen client, what's typed and what others record" {
  play(() => {
    ida = signed_in("ida")
    (fox, _) = (add_fox(ida), add_owl(ida))
    tab = ida.open_tab("/queue")
    tab.click("New commission")
    type_stage(tab, 1, "700", "2027-08-01", title: "Poster")
    expect tab.count(css(".schedule")) == 0
    tab.type("Client", "Owl")
    expect column(tab, 3) == ["$1,100.00"] and balance(tab) == ["Balance", "Aug 1, 2027", "$0.00"]
    expect tab.texts(css(".finished")) == ["Atlas Finished Feb 1, 2027 $100.00"]

    tab.type("Client", "Fox")
    type_stage(tab, 2, "50", "2027-04-15", title: "Flyer")
    expect column(tab, 1, "b")
      == ["Sketches", "Storyboard", "Flyer", "Final art", "Cover", "Poster"]
    poster_start = css("fieldset[aria-label='Stage 1'] input[type=date]:not([required])")
    tab.type(poster_start, "2027-08-02")
    expect not column(tab, 1, "b").has("Poster")
    tab.type(poster_start, "2027-03-02")
    expect column(tab, 1, "b")[..2] == ["Poster", "Sketches"]
    expect column(tab, 3)[..2] == ["$0.00", "$200.00"]

    _ = pay(ida, fox, 150)
    expect becomes_true(15s, () => column(tab, 3)[..2] == ["$0.00", "$50.00"])
  })
}

test "turning the page of a long schedule doesn't save the form" {
  play(() => {
    ida = signed_in("ida")
    fox = add_client(ida, "Fox", 0)
    add_commission(ida, fox, "Deck", List.filled_by(25, i => planned("Card {i}", 10)))
    tab = ida.open_tab("/clients/{fox}")
    tab.click("New commission")
    tab.type("Title", "Launch")
    tab.click("Remove stage 2")
    type_stage(tab, 1, "700", "2027-04-01", title: "Poster")
    tab.click(css("dialog nav button", text: "2"))
    expect column(tab, 1, "b") == ["Poster"] and column(tab, 4) == ["$950.00"]
    expect balance(tab) == ["Balance", "Apr 1, 2027", "$0.00"]
    expect schedule_of(ida, fox).size == 26
    tab.click("Save commission")
    expect schedule_of(ida, fox).size == 27
  })
}

test "a new commission's form keeps what's typed if its client is deleted meanwhile" {
  play(() => {
    ida = signed_in("ida")
    (_, hare) = (add_fox(ida), add_client(ida, "Hare", 0))
    tab = ida.open_tab("/queue")
    tab.click("New commission")
    tab.type("Client", "Hare")
    tab.type("Title", "Launch")
    ida.send(Server.clients.delete(hare, Seen.of(ida.send(Server.clients.one(hare)).details)))
    wait(15s)
    expect tab.value("Title") == "Launch" and tab.count(css(".schedule")) == 0
    tab.type("Client", "Fox")
    expect column(tab, 1, "b").size == 4
  })
}

// The form for Fox, who has 21 waiting stages.
fn long_form(width: Int) -> BrowserTab {
  studio = mixed_up_studio()
  add_commission(studio.ida, studio.fox, "Deck", List.filled_by(20, i => planned("Card {i}", 10)))
  tab = studio.ida.open_tab("/clients/{studio.fox}")
  tab.resize(width, 800)
  tab.click("New commission")
  tab
}

fn is_in_view(tab: BrowserTab, target: Str) -> Bool {
  (box, dialog) = (tab.bounding_box(target), tab.bounding_box(css("dialog")))
  0.0 <= dialog.y <= box.y and box.y + box.height <= dialog.y + dialog.height <= 800.0
}

test "Save and Cancel stay in view beside a long schedule, on a laptop or a phone" {
  set_time_limit(2m)
  play(() => {
    tab = long_form(each(1280, 390))
    expect column(tab, 1, "b").size == 21
    for distance in [0.0, 500.0, 9000.0] {
      tab.scroll_by(css("dialog"), 0.0, distance)
      expect is_in_view(tab, "Save commission") and is_in_view(tab, "Cancel")
    }

    balance_row = tab.bounding_box(css(".balance"))
    expect balance_row.y + balance_row.height <= tab.bounding_box(css("form > footer")).y
  })
}

test "Save and Cancel hide neither the field that has the focus, nor why a save failed" {
  set_time_limit(2m)
  play(() => {
    tab = long_form(390)
    last_field = css("fieldset[aria-label='Stage 2'] input[type=date]:not([required])")
    tab.focus(last_field)
    expect not tab.bounding_box(last_field).overlaps(tab.bounding_box(css("form > footer")))

    tab.click("Remove stage 2")
    tab.type("Title", "Launch")
    type_stage(tab, 1, "700", "2027-04-01", title: "Poster")
    tab.set_network(:offline)
    tab.click("Save commission")
    wait(1m)
    reason = css("form > footer + *")
    expect tab.has_text(reason, "try again") and is_in_view(tab, reason)
    expect not tab.bounding_box(reason).overlaps(tab.bounding_box(css("form > footer")))
  })
}
