// What the screens share.
import avatar { Avatar }
import icons { Icon }
import router
import widgets/dialog
import widgets/menus
import widgets/toasts
import ../../src/account
import ../../src/company
import ./sign_in { SignInAgain }

// Goes around every screen.
pub view Layout(children: view()) {
  <title>"Roofing proposals"</title>
  if Server.session_ended { <SignInAgain/> }

  // An invisible screen keeps its typing and its scroll position.
  <div class.signed-out={Server.session_ended}>children()</div>
  <dialog.ConfirmDialog/>
  <toasts.ToastList/>

  // The last title wins, and the screen's may be private.
  if Server.session_ended { <title>"Sign in again"</title> }
}

// Goes around the screens that need an account.
pub view Shell(children: view()) in Layout {
  live name = await Server.account.my_name()
  live is_roofer = await Server.account.is_roofer()
  live is_owner = await Server.account.is_owner()
  live details = await Server.company.details()
  live section = router.segments().first() else ""

  task live { await Server.follow_changes() }

  <div class="shell">
    <header>
      <a class="brand" href="/">
        <Icon name={icons.house}/><span class="one-line">{@details.name}</span>
      </a>
      if @is_roofer {
        <nav>
          <a href="/" aria-current={if @section is "" | "office" | "proposals" { "page" }}>
            <Icon name={icons.book_open}/>
            "Proposals"
          </a>
          <a href="/people" aria-current={if @section == "people" { "page" }}>
            <Icon name={icons.users}/>
            "People"
          </a>
          if @is_owner {
            <a href="/company" aria-current={if @section == "company" { "page" }}>
              <Icon name={icons.building}/>
              "Company"
            </a>
          }
        </nav>
      }
      <div class="row end">
        <menus.Menu class="ghost" aria-label="Account">
          view label() {
            <Avatar name={@name}/>
            <span class="wide-only one-line">{@name}</span>
          }
          <menus.MenuLink href="/account">"Your account"</menus.MenuLink>
          <menus.MenuItem on.click={Server.sign_out("/")}>"Sign out"</menus.MenuItem>
        </menus.Menu>
      </div>
    </header>
    children()
  </div>
}

// An input and its label. If what's typed is refused, Stet puts the reason after the label, inside
// the div.
pub view Field(label: Str, ...input) {<div><label>{label} <input .../></label></div>}

// The end of a form that's in a dialog. `children` is for a button that goes at the other side.
pub view DialogButtons(action: Str, on.cancel, children: view()) {
  <footer>
    <button class="primary">{action}</button>
    <button type="button" on.click={on.cancel()}>"Cancel"</button>
    children()
  </footer>
}
