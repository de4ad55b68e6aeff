// The frames that go around the screens.
import avatar { Avatar }
import icons { Icon }
import locale
import messages { translate }
import router
import widgets/dialog
import widgets/menus
import widgets/toasts
import ../../src/account
import ./sign_in { SignInAgain }
import ./sketch { Sketch }

// Goes around every screen.
pub view Layout(children: view()) {
  <title>"An Eye for Sellers"</title>
  if Server.session_ended { <SignInAgain/> }

  // An invisible screen keeps its typing and its scroll position.
  <div class.signed-out={Server.session_ended}>children()</div>
  <dialog.ConfirmDialog/>
  <toasts.ToastList/>

  // The last title wins, and the screen's may be private.
  if Server.session_ended { <title>{translate("Sign in again")}</title> }
}

// What a visitor sees around a form or a message.
pub view Doorway(children: view()) {
  <main class="doorway">
    <div class="stack">
      <div class="window">
        <Sketch kind={:coat} color={:camel}/>
        <Sketch kind={:dress} color={:burgundy}/>
        <Sketch kind={:knit} color={:navy}/>
      </div>
      <hgroup>
        <p class="name">"An Eye for Sellers"</p>
        <p>
          {translate(
            "Vote on which samples to make. The better your calls sell, the more your vote weighs."
          )}
        </p>
      </hgroup>
    </div>
    <div class="stack">
      children()
      // An invitation's code follows the #, and has to survive a change of language.
      <p class="languages">
        <a href="?lang=tr#{router.fragment()}" lang="tr">"Türkçe"</a>
        <a href="?lang=en#{router.fragment()}" lang="en">"English"</a>
      </p>
    </div>
  </main>
}

// Goes around the screens that need an account.
pub view Shell(children: view()) in Layout {
  live me = await Server.account.me()

  task live { await Server.follow_changes() }

  <div class="shell">
    <header>
      <a class="brand" href="/"><Icon name={icons.eye}/>"An Eye for Sellers"</a>
      <nav>
        <a href="/" aria-current={current_if("")}><Icon name={icons.shirt}/>{translate("Vote")}</a>
        <a href="/verdicts" aria-current={current_if("verdicts")}>
          <Icon name={icons.gavel}/>{translate("Verdicts")}
        </a>
        <a href="/weight" aria-current={current_if("weight")}>
          <Icon name={icons.scale}/>{translate("Vote weight")}
        </a>
        if @me.is_buyer {
          <a href="/desk" aria-current={current_if("desk")}>
            <Icon name={icons.scissors}/>
            {translate("Desk")}
          </a>
          <a href="/people" aria-current={current_if("people")}>
            <Icon name={icons.users}/>
            {translate("People")}
          </a>
        }
      </nav>
      <AccountMenu name={@me.name}/>
    </header>
    <main class="flow">children()</main>
  </div>
}

fn current_if(section: Str) -> Literal? {
  if (router.segments().first() else "") == section { "page" } else { none }
}

view AccountMenu(name: Str) {
  <div class="row">
    <menus.Menu class="ghost" aria-label={translate("Account menu")}>
      view label() {
        <Avatar name={name}/>
        <span class="wide-only">{name}</span>
      }
      <menus.MenuLink href="/account">{translate("Your account")}</menus.MenuLink>
      if locale.language().starts_with("tr") {
        <menus.MenuLink href="?lang=en" lang="en">"English"</menus.MenuLink>
      } else {
        <menus.MenuLink href="?lang=tr" lang="tr">"Türkçe"</menus.MenuLink>
      }
      // This waits for unfinished saves itself, and holds even if the tab is closed meanwhile.
      <menus.MenuItem on.click={Server.sign_out("/")}>{translate("Sign out")}</menus.MenuItem>
    </menus.Menu>
  </div>
}

// An input and its label. If what's typed is refused, Stet puts the reason after the label, inside
// the div.
pub view Field(label: Str, ...input) {<div><label>{label} <input .../></label></div>}
