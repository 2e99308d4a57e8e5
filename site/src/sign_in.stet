// Signing in, which loads the page afresh at the same address.
import icons { Icon }
import ./layout { Field }
import ../../src/account

// The first thing that a visitor sees.
pub view Welcome() {
  live has_anyone = Server.account.has_anyone()

  <main class="welcome">
    <hgroup>
      <span class="logo"><Icon name={icons.pencil}/></span>
      <h1>"Pencils Down " <em>"Until Paid"</em></h1>
      <p>
        "Decide how much unpaid work you'll risk for each client. Past that, their next stage waits, and your bookkeeper knows just what to ask for."
      </p>
    </hgroup>
    <div class="stack">
      if @has_anyone == false {
        <p class="alert warning sign-in">
          "This studio has no illustrator yet. Start the server with ADMIN_EMAIL and ADMIN_PASSWORD set, and then sign in with those."
        </p>
      }
      <SignInForm/>
    </div>
  </main>
}

view SignInForm() {
  <form class="card sign-in" on.submit={await Server.account.sign_in(form)}>
    <h2>"Welcome back"</h2>
    <Field label="Email" name="email" type="email" required autocomplete="username"/>
    <Field
      label="Password"
      name="password"
      type="password"
      required
      autocomplete="current-password"
    />
    <button class="primary">"Sign in"</button>
    // This loads a new page, so that SignInAgain doesn't stay over it.
    <a href="/forgot-password" rel="external">"Forgot your password?"</a>
    <small class="muted">"New here? Ask the illustrator to invite you."</small>
  </form>
}

// For a session that ends while a screen is open. The same member signs in with no reload.
pub view SignInAgain() {
  // Escape does nothing, since there's no screen to go back to.
  <dialog aria-label="Sign in again" class="sign-in-again" on.cancel={}>
    <SignInForm/>

    // This follows the form so that it doesn't get the focus, where a typed space would press it.
    <div class="row">
      <p>"Your session has ended."</p>
      <button class="end" on.click={Nav.reload()}>"Continue as a visitor"</button>
    </div>
  </dialog>
}
