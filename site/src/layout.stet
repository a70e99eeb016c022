// What the screens share.
import avatar { Avatar }
import icons { Icon }
import tab
import widgets/dialog
import widgets/toasts
import ../../src/account
import ./sign_in { SignInAgain }
import ./welcome { HowToPlay }

// Goes around every screen, including the sign-in form.
pub view Layout(children: view()) {
  <title>"Who Is Leader Now"</title>
  if Server.session_ended { <SignInAgain/> }

  // An invisible screen keeps its typing and its scroll position.
  <div class.signed-out={Server.session_ended}>children()</div>
  <dialog.ConfirmDialog/>
  <toasts.ToastList/>

  // The last title wins, and the screen's may be private.
  if Server.session_ended { <title>"Sign in again"</title> }
}

// Goes around the screens that need an account, and keeps them up to date.
pub view Shell(children: view()) in Layout {
  live name = await Server.account.my_name()

  task live { await Server.follow_changes() }

  // That rests while the tab is hidden, which is when its title most needs to say "Your move".
  task refresh_while_hidden {
    run while not tab.visible

    loop {
      await sleep(5s)
      Server.refresh()
    }
  }

  <div class="shell">
    <header>
      <a class="brand" href="/"><Icon name={icons.crown}/>"Who Is Leader Now"</a>
      <div class="row end">
        <Help/>
        <a class="row account-link" href="/account" aria-label="Your account">
          <Avatar name={@name}/>
          <span class="wide-only">{@name}</span>
        </a>
        <button class="ghost small" on.click={Server.sign_out("/")}>"Sign out"</button>
      </div>
    </header>
    <main class="flow">children()</main>
  </div>
}

// A screen's title, which gives way while the player has a move to make.
pub view Title(usual: Str, has_move: Bool) {
  <title>
    {if has_move { "Your move · Who Is Leader Now" } else { usual }}
  </title>
}

view Help() {
  var is_open = false

  <button class="ghost icon" aria-label="How to play" on.click={@is_open = true}>
    <Icon name={icons.circle_question_mark}/>
  </button>
  if @is_open {
    <dialog.Dialog aria-label="The rules" on.close={@is_open = false}>
      // If the button had the focus, a phone would open the rules at their end.
      <div class="stack rules" tabindex="-1" autofocus>
        <HowToPlay/>
        <button on.click={@is_open = false}>"Got it"</button>
      </div>
    </dialog.Dialog>
  }
}

// An input and its label. If what's typed is refused, Stet puts the reason after the label, inside
// the div.
pub view Field(label: Str, ...input) {<div><label>{label} <input .../></label></div>}
