// The illustrator's queue: what she can start, what's on hold, and what's in progress.
import icons { Icon }
import locale
import ../../share/limit { Account }
import ../../src/cards { Card }
import ../../src/clients
import ../../src/queue
import ../../src/studio { Studio }
import ./commission_forms { EditStageDialog, NewCommissionDialog }
import ./dates { DueBadge, PlannedStart }
import ./layout { Shell }
import ./meter { Meter, MeterKey }
import ./open_row { open_row }
import ./stage_actions { StageActions }

view QueueScreen() at "/queue" in Shell {
  live studio = await Server.studio.current()
  live board = await Server.queue.board()
  live clients = await Server.clients.list()
  live editor = open_row(@board.ready + @board.held + @board.in_progress, card => card.terms.id)
  var is_adding = false

  <title>"Queue"</title>
  <main class="flow">
    <header>
      <hgroup><h1>"Queue"</h1><p>{locale.date(dates.today, :full)}</p></hgroup>
      if @studio.allowed.has(:plan) and not @clients.is_empty() {
        <button class="primary" on.click={@is_adding = true}>
          <Icon name={icons.plus}/>"New commission"
        </button>
      }
    </header>
    if @clients.is_empty() and @studio.allowed.has(:plan) { <FirstSteps/> }
    <div class="lanes">
      <Lane
        name="ready"
        title="Ready to start"
        cards={@board.ready}
        studio={@studio}
        editor={@editor}
      >
        "Nothing is ready to start."
      </Lane>
      <Lane name="held" title="On hold" cards={@board.held} studio={@studio} editor={@editor}>
        "Nothing is waiting on a payment."
      </Lane>
      <Lane
        name="started"
        title="In progress"
        cards={@board.in_progress}
        studio={@studio}
        editor={@editor}
      >
        "Your desk is clear."
      </Lane>
    </div>
    if not (@board.ready.is_empty() and @board.held.is_empty()) { <MeterKey/> }
  </main>
  if @is_adding {
    <NewCommissionDialog currency={@studio.currency} on.close={@is_adding = false}/>
  }
  if @editor.row is some(card) {
    <EditStageDialog card={card} currency={@studio.currency} on.close={@editor.close()}/>
  }
}

view FirstSteps() {
  <ol class="card first-steps">
    <li>
      <a href="/studio">"Set up your studio"</a>
      <span>
        "Choose your currency, invite your bookkeeper, and "
        <a href="/account">"add your name"</a>"."
      </span>
    </li>
    <li>
      <a href="/clients">"Add a client"</a>
      <span>"Say how much unpaid work you'll risk for them."</span>
    </li>
    <li>
      <b>"Plan a commission"</b><span>"Each stage shows up here, ready to start or on hold."</span>
    </li>
  </ol>
}

// `children` is what it says when it's empty.
view Lane(
  name: Literal,
  title: Str,
  cards: List<Card>,
  studio: Studio,
  editor: open_row<Card>,
  children: view(),
) {
  <section class="lane {name}" aria-label={title}>
    <header>
      <h2>{title}</h2>
      <p>
        "{cards.size.with_noun("stage", "stages")} · {studio.currency.format(cards.sum(card => card.terms.fee))}"
      </p>
    </header>
    if cards.is_empty() { <p class="empty">children()</p> }
    <ul tabindex="-1">
      for card in cards key card.terms.id {
        <StageCard card={card} lane={cards} studio={studio} editor={editor}/>
      }
    </ul>
  </section>
}

view StageCard(card: Card, lane: List<Card>, studio: Studio, editor: open_row<Card>) {
  <li class="card stage">
    <div class="heading">
      <h3>{card.terms.title}</h3>
      <b class="number">{studio.currency.format(card.terms.fee)}</b>
    </div>
    <p class="for"><a href="/clients/{card.client_id}">{card.client}</a>" · {card.commission}"</p>
    <PlannedStart card={card}/>
    if card.terms.status is :waiting {
      <Meter account={card.account} fee={card.terms.fee} currency={studio.currency}/>
      <p class="outlook">{outlook(card, lane, studio)}</p>
    }
    if card.is_overridden {
      <p class="outlook"><Icon name={icons.lock_open}/>"Started by overriding a hold."</p>
    }
    <footer>
      <DueBadge due={card.due}/>
      <StageActions card={card} studio={studio} on.revise={editor.open(card.terms.id)}/>
    </footer>
  </li>
}

// Says what a held stage is waiting for, or what starting a ready one would lead to.
fn outlook(card: Card, lane: [Card], studio: Studio) -> Text {
  if card.standing is :held {
    return "Needs a payment of {studio.currency.format(card.payment_to_release)}."
  }

  once_started = Account { ..card.account, in_progress: card.account.in_progress + card.terms.fee }
  crowded_out = lane.filter(other => {
    other.client_id == card.client_id
      and other.terms.id != card.terms.id
      and not once_started.can_start(other.terms.fee)
  })

  if crowded_out.is_empty() {
    return "Leaves {studio.currency.format(once_started.room())} of room."
  }

  "Starting this puts {locale.list(crowded_out.map(other => Text(other.terms.title)))} on hold."
}
