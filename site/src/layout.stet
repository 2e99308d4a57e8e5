// What the screens share.
import avatar { Avatar }
import fields
import icons { Icon }
import router
import extra/data_table
import widgets/dialog
import widgets/toasts
import ../../share/money { Currency }
import ../../src/roles { Role }
import ./sign_in { SignInAgain }
import ../../src/studio

// Goes around every screen, including the sign-in form.
pub view Layout(children: view()) {
  <title>"Pencils Down Until Paid"</title>
  if Server.session_ended { <SignInAgain/> }

  // An invisible screen keeps its typing and its scroll position.
  <div class.signed-out={Server.session_ended}>children()</div>

  // The last title wins, and the screen's may be private.
  if Server.session_ended { <title>"Sign in again"</title> }
}

// Goes around the screens that need no account.
pub view Narrow(children: view()) in Layout { <main class="flow narrow">children()</main> }

// Goes around the screens that need one.
pub view Shell(children: view()) in Layout {
  live studio = await Server.studio.current()

  // A payment that the bookkeeper records releases a stage on the illustrator's screen.
  task live { await Server.follow_changes() }

  <div class="shell">
    <header>
      <a class="brand" href="/">
        <span class="logo"><Icon name={icons.pencil}/></span>"Pencils Down"
      </a>
      <nav>
        <NavLink section="queue"><Icon name={icons.square_kanban}/>"Queue"</NavLink>
        <NavLink section="chase"><Icon name={icons.hand_coins}/>"To chase"</NavLink>
        <NavLink section="coming-up"><Icon name={icons.calendar_clock}/>"Coming up"</NavLink>
        <NavLink section="clients"><Icon name={icons.book_user}/>"Clients"</NavLink>
        <NavLink section="payments"><Icon name={icons.receipt_text}/>"Payments"</NavLink>
        if @studio.allowed.has(:manage) {
          <NavLink section="studio"><Icon name={icons.settings}/>"Studio"</NavLink>
        }
      </nav>
      <div class="row">
        <a class="me" href="/account" aria-label="Your account">
          <Avatar name={@studio.my_name}/>
          <span class="laptop-only">
            {@studio.my_name} <small>{role_label(@studio.my_role)}</small>
          </span>
        </a>
        <button class="ghost small" on.click={Server.sign_out("/")}>"Sign out"</button>
      </div>
    </header>
    children()
  </div>
  <dialog.ConfirmDialog/>
  <toasts.ToastList/>
}

view NavLink(section: Str, children: view()) {
  <a href="/{section}" aria-current={if router.segments().first() == section { "page" }}>
    children()
  </a>
}

pub table role_label(role: Role) -> Str {
  :viewer      => "Viewer"
  :bookkeeper  => "Bookkeeper"
  :illustrator => "Illustrator"
}

// An input and its label. If what's typed is refused, Stet puts the reason after the label, inside
// the div.
pub view Field(label: Str, ...input) {<div><label>{label} <input .../></label></div>}

pub view MoneyField(label: Str, currency: Currency, ...input) {
  <div>
    <label>
      {label}
      <span class="input">
        <span aria-hidden="true">{currency.symbol}</span>
        <input aria-label={label} inputmode="decimal" autocomplete="off" required .../>
      </span>
    </label>
  </div>
}

// The end of a form that's in a dialog.
pub view DialogButtons(save: Str, on.cancel) {
  <footer>
    <button type="button" on.click={on.cancel()}>"Cancel"</button>
    <button class="primary">{save}</button>
  </footer>
}

// A table's buttons for paging, which are left out while its smallest page would hold every row.
pub view Pager<T: fields.Fields + Owned + Copy>(table: data_table.table<T>) {
  if table.records.size > smallest_page { <data_table.Footer table={table}/> }
}

const smallest_page = 10
