// Signing in and joining. Either one loads the page afresh, at the same address.
import calls
import ../../share/names { PlayerName }
import ../../src/account
import ./layout { Field }

pub view SignInForm() {
  var is_joining = false

  <div class="card stack sign-in">
    if @is_joining { <JoinForm/> } else { <ReturningForm/> }
    <button on.click={@is_joining = not @is_joining}>
      if @is_joining { "I already have an account" } else { "I'm new here" }
    </button>
  </div>
}

view ReturningForm() {
  <form on.submit={await Server.account.sign_in(form)}>
    <h2>"Come back online"</h2>
    <Field label="Name" name="name" required autocomplete="username"/>
    <Field
      label="Password"
      name="password"
      type="password"
      required
      autocomplete="current-password"
    />
    <button class="primary">"Sign in"</button>
  </form>
}

view JoinForm() {
  action join(name: PlayerName, password: Text) {
    skip if running

    await Server.account.join(name, password) catch error {
      if error.code == "taken" {
        fail calls.invalid("Someone already has that name.", field: "name")
      }

      if error.kind is :uncertain {
        fail calls.invalid("Your account may have been created. Try signing in.")
      }

      fail error
    }
  }

  <form on.submit={join(form)}>
    <h2>"Name your server"</h2>
    <Field label="Name" name="name" required autocomplete="username" autofocus/>
    <Field label="Password" name="password" type="password" required autocomplete="new-password"/>
    <small class="muted">
      "Your friends will type your name in their notes, so keep it short. A forgotten password can't be reset."
    </small>
    <button class="primary">"Create my account"</button>
  </form>
}

// For a session that ends while a screen is open. The same member signs in with no reload.
pub view SignInAgain() {
  // Escape does nothing, since there's no screen to go back to.
  <dialog aria-label="Sign in again" class="sign-in-again" on.cancel={}>
    <SignInForm/>

    // This follows the form so that it doesn't get the focus, where a typed space would press it.
    <div class="row">
      <p>"Your session has ended."</p>
      <button class="end" on.click={Nav.reload()}>"Continue as a visitor"</button>
    </div>
  </dialog>
}
