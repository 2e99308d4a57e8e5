// The studio's people and its currency. For anyone but the illustrator the query is refused, and
// they get the error page.
import avatar { Avatar }
import editing { Draft }
import icons { Icon }
import widgets/menus { Menu, MenuItem }
import widgets/toasts
import ../../share/money { Currency }
import ../../src/people { Person }
import ../../src/roles { Role }
import ../../src/studio
import ./form_dialog { FormDialog }
import ./layout { DialogButtons, Field, Shell, role_label }

view StudioScreen() at "/studio" in Shell {
  live everyone = await Server.people.list()
  live studio = await Server.studio.current()

  <title>"Studio"</title>
  <main class="flow">
    <hgroup>
      <h1>"Studio"</h1><p>"Everyone here can see all of your clients and payments."</p>
    </hgroup>
    <div class="columns">
      <div class="wide stack">
        <div class="card stack">
          <h2>"People"</h2>
          <ul class="list">
            for person in @everyone { <PersonRow person={person}/> }
          </ul>
        </div>
        if @studio.is_currency_fixed {
          <FixedCurrency currency={@studio.currency}/>
        } else {
          <CurrencyForm currency={@studio.currency}/>
        }
      </div>
      <InviteForm/>
    </div>
  </main>
}

view PersonRow(person: Person) {
  var is_renaming = false

  <li tabindex="-1">
    <Avatar name={person.name}/>
    <div>{person.name} <small>{person.email}</small></div>
    if person.is_disabled {
      <span class="badge danger">"Disabled"</span>
    } else if person.is_invited {
      <span class="badge warning">"Invited"</span>
    }
    <span class="badge">{role_label(person.role)}</span>
    <Menu class="ghost icon" aria-label="Change {person.email}">
      view label() { <Icon name={icons.ellipsis}/> }
      <MenuItem on.click={@is_renaming = true}>"Rename"</MenuItem>
      if person.may_change { <AccessItems person={person}/> }
    </Menu>
    if @is_renaming {
      <RenameDialog person={person} on.close={@is_renaming = false}/>
    }
  </li>
}

view AccessItems(person: Person) {
  for role in Role.all.filter(it => it != person.role) key role {
    <MenuItem on.click={await Server.people.set_role(person.id, role)}>"Make {role.name}"</MenuItem>
  }
  <MenuItem on.click={await Server.people.set_disabled(person.id, not person.is_disabled)}>
    if person.is_disabled { "Enable" } else { "Disable" }
  </MenuItem>
  if person.is_invited {
    <MenuItem on.click={await Server.people.withdraw(person.id)}>"Withdraw invitation"</MenuItem>
  }
}

view RenameDialog(person: Person, on.close) {
  var draft = Draft.of(person.name)

  <FormDialog label="Rename someone" on.close={on.close()}>
    <form
      edits={edit @draft}
      key={person.id}
      on.submit={
        await Server.people.rename(person.id, form)
        on.close()
      }
    >
      <h2>"Rename {person.name}"</h2>
      <Field label="Name" value={edit @draft} required autocomplete="off"/>
      <p class="hint">"Their earlier payments and lines of history will show this name too."</p>
      <DialogButtons save="Save name" on.cancel={on.close()}/>
    </form>
  </FormDialog>
}

view InviteForm() {
  <form
    class="card"
    on.submit={
      await Server.people.invite(form)
      form.reset()
      toasts.show("The invitation is on its way.", kind: :success)
    }
  >
    <h2>"Invite someone"</h2>
    <Field label="Their name" name="name" required autocomplete="off"/>
    <Field label="Their email" name="email" type="email" required autocomplete="off"/>
    <label>
      "Their role"
      <select name="role" value="bookkeeper">
        <option value="bookkeeper">"Bookkeeper, who records payments"</option>
        <option value="viewer">"Viewer, who can only look"</option>
        <option value="illustrator">"Illustrator, who can do everything"</option>
      </select>
    </label>
    <footer><button class="primary">"Invite"</button></footer>
  </form>
}

view FixedCurrency(currency: Currency) {
  <div class="card stack">
    <h2>"Currency"</h2>
    <p>{currency.label}</p>
    <p class="hint">"It's fixed, since a payment has been recorded."</p>
  </div>
}

view CurrencyForm(currency: Currency) {
  var draft = Draft.of(currency)

  <form
    class="card"
    edits={edit @draft}
    key={1}
    on.submit={
      await Server.studio.set_currency(form)
      toasts.show("The currency has been saved.", kind: :success)
    }
  >
    <label>
      "Currency"
      <select value={edit @draft}>
        for choice in Currency.all { <option value={choice.name}>{choice.label}</option> }
      </select>
    </label>
    <p class="hint">"Choose it before the first payment. Fees and limits aren't converted."</p>
    <footer><button>"Save currency"</button></footer>
  </form>
}
