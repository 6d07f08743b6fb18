// What the screens share.
import avatar { Avatar }
import icons { Icon }
import router
import widgets/dialog
import widgets/toasts
import ../../src/account
import ./sign_in { SignInAgain }
import ./sounds { SoundButton }

// Goes around every screen.
pub view Layout(children: view()) {
  <title>"Chimes Before the Storm"</title>
  if Server.session_ended { <SignInAgain/> }

  // An invisible screen keeps its typing and its scroll position.
  <div class.signed-out={Server.session_ended}>children()</div>
  <dialog.ConfirmDialog/>
  <toasts.ToastList/>

  // The last title wins, and the screen's may be private.
  if Server.session_ended { <title>"Sign in again"</title> }
}

// Goes around the screens that a visitor may see.
pub view VisitorLayout(children: view()) in Layout { <main class="flow narrow">children()</main> }

// Goes around the screens that need an account.
pub view Shell(children: view()) in Layout {
  live name = await Server.account.my_name()
  live section = router.segments().join("/")

  // A link's screen follows changes by itself, so that this ends if its code is refused. Otherwise
  // a mistyped link would be tried again every two seconds, and use up its reader's tries.
  task live {
    run while not @section.starts_with("join/")

    await Server.follow_changes()
  }

  task wake_the_sound {
    loop {
      await Window.wait_for(["pointerup", "keydown"])
      sounds.wake()
    }
  }

  <div class="shell">
    <header>
      <a class="brand" href="/"><Icon name={icons.wind}/>"Chimes Before the Storm"</a>
      <nav>
        <a href="/" aria-current={if @section == "" { "page" }}>
          <Icon name={icons.house}/>"Games"
        </a>
        <a href="/ask" aria-current={if @section == "ask" { "page" }}>
          <Icon name={icons.plus}/>"Ask"
        </a>
        <a href="/history" aria-current={if @section == "history" { "page" }}>
          <Icon name={icons.trophy}/>"History"
        </a>
      </nav>
      <div class="row">
        <SoundButton/>
        <a href="/account" class="account-link" aria-label="Your account"><Avatar name={@name}/></a>
        <button class="ghost wide-only" on.click={Server.sign_out("/")}>"Sign out"</button>
      </div>
    </header>
    children()
  </div>
}

// An input and its label. If what's typed is refused, Stet puts the reason after the label, inside
// the div.
pub view Field(label: Str, ...input) {<div><label>{label} <input .../></label></div>}
