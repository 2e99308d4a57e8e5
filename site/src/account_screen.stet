// A person's own account.
import editing { Draft }
import widgets/toasts
import ./layout { Field, Shell }
import ../../src/account
import ../../src/records { Name }
import ../../src/studio

view AccountScreen() at "/account" in Shell {
  live name = await Server.account.my_name()
  live studio = await Server.studio.current()

  <title>"Your account"</title>
  <main class="flow narrow">
    <h1>"Your account"</h1>
    if @studio.allowed.has(:rename) {
      <NameForm name={@name}/>
    } else {
      <p>"Your name is " <b>{@name}</b>"."</p>
      <p class="hint">"Only the illustrator can change it."</p>
    }
    <PasswordForm/>
  </main>
}

view NameForm(name: Name) {
  var draft = Draft.of(name)

  <form
    class="card"
    edits={edit @draft}
    key={1}
    on.submit={
      await Server.account.rename(form)
      toasts.show("Your name has been saved.", kind: :success)
    }
  >
    <Field label="Your name" value={edit @draft} required autocomplete="name"/>
    <footer><button>"Save name"</button></footer>
  </form>
}

view PasswordForm() {
  var is_changed = false

  <form
    class="card"
    on.submit={
      @is_changed = false
      await Server.account.change_password(form)
      form.reset()
      @is_changed = true
    }
  >
    <Field
      label="Current password"
      name="old_password"
      type="password"
      required
      autocomplete="current-password"
    />
    <Field
      label="New password"
      name="new_password"
      type="password"
      required
      autocomplete="new-password"
    />
    <footer><button>"Change password"</button></footer>
    <p role="status">
      if @is_changed { "Your password has been changed." }
    </p>
  </form>
}
