// Signing in, with a password or a slip. Either one loads the page afresh, at the same address.
import ../../src/account
import ./layout { Field }

pub view SignInForm() {
  live has_accounts = Server.account.has_accounts()
  var has_slip = false

  <div class="card stack sign-in">
    <h2>
      if @has_slip { "Use your slip" } else { "Who's there?" }
    </h2>
    if @has_accounts == false {
      <p class="alert warning">
        "Nobody has an account yet. Start the server with ADMIN_EMAIL and ADMIN_PASSWORD to add the teacher."
      </p>
    }
    if @has_slip { <SlipForm/> } else { <PasswordForm/> }
    <button class="link" on.click={@has_slip = not @has_slip}>
      if @has_slip { "I already have a password" } else { "I have a sign-in slip" }
    </button>
  </div>
}

view PasswordForm() {
  <form on.submit={await Server.account.sign_in(form)}>
    <Field
      label="Username or email"
      name="username"
      required
      autocomplete="username"
      autocapitalize="none"
    />
    <Field
      label="Password"
      hint="Forgotten it? Ask your teacher for a new slip."
      name="password"
      type="password"
      required
      autocomplete="current-password"
    />
    <button class="primary">"Sign in"</button>
  </form>
}

view SlipForm() {
  action use_slip(username: Text, code: Text, password: Text) {
    skip if running

    await Server.account.use_slip(username, code, password)
    await Server.account.sign_in(username, password)
  }

  <form data-never-store="" on.submit={use_slip(form)}>
    <Field
      label="Username"
      name="username"
      required
      autocomplete="username"
      autocapitalize="none"
      autofocus
    />
    <Field label="Code" name="code" required autocomplete="one-time-code" autocapitalize="none"/>
    <Field
      label="Choose a password"
      hint="At least 8 characters. Three words in a row are easy to remember."
      name="password"
      type="password"
      required
      autocomplete="new-password"
    />
    <button class="primary">"Set my password"</button>
  </form>
}

// For a session that ends while a screen is open. The same member signs in with no reload.
pub view SignInAgain() {
  // Escape does nothing, since there's no screen to go back to.
  <dialog aria-label="Sign in again" class="sign-in-again" on.cancel={}>
    <SignInForm/>

    // This follows the form so that it doesn't get the focus, where a typed space would press it.
    <div class="row">
      <p>"Your session has ended."</p>
      <button class="end" on.click={Nav.reload()}>"Continue as a visitor"</button>
    </div>
  </dialog>
}
