// Today's date where the reader is, and due dates in terms of it.
import locale
import time
import ../../src/cards { Card }

// This can be a minute behind the clock, so don't save it.
pub var today = current_day()

pub fn current_day() -> time.Date {
  now = Clock.now()
  locale.local_date(now) else time.date(now)
}

pub fn check_the_clock() { @today = current_day() }

// A queue may be left open overnight.
task follow_the_calendar {
  loop {
    await sleep(1m)
    check_the_clock()
  }
}

pub view DueBadge(due: time.Date) {
  live days_left = time.days_between(@today, due)

  <span class="badge" class.danger={@days_left < 0} class.warning={0 <= @days_left <= soon_days}>
    {due_label(due, @days_left)}
  </span>
}

const soon_days = 7

fn due_label(due: time.Date, days_left: Int) -> Text {
  if days_left < 0 { return "{(-days_left).with_noun("day", "days")} late" }
  match days_left {
    0 => "Due today"
    1 => "Due tomorrow"
    else => if days_left <= soon_days { "Due in {days_left} days" } else { "Due {short_date(due)}" }
  }
}

// Once a stage has started, its planned start is kept but isn't shown.
pub view PlannedStart(card: Card) {
  if card.terms.status is :waiting and card.planned_start is some(start) {
    <small class="planned-start">"Planned start {short_date(start)}"</small>
  }
}

// This leaves out the year if it's this one.
pub fn short_date(day: time.Date) -> Text {
  locale.date(day, if day.year == @today.year { :month_and_day } else { :medium })
}
