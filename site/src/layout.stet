// What the screens share.
import avatar { Avatar }
import icons { Icon }
import router
import widgets/dialog
import widgets/menus
import widgets/toasts
import widgets/tooltips
import ../../src/account
import ../../src/updates
import ../../src/votes
import ./sign_in { SignInAgain }
import ./written { Written }

// Goes around every screen, including the sign-in form.
pub view Layout(children: view()) {
  <title>"Feature Requests"</title>
  if Server.session_ended { <SignInAgain/> }

  // An invisible screen keeps its typing and its scroll position.
  <div class.signed-out={Server.session_ended}>children()</div>

  // The last title wins, and the screen's may be private.
  if Server.session_ended { <title>"Sign in again"</title> }
}

// Goes around the screens that need an account.
pub view Shell(children: view()) in Layout {
  live me = await Server.account.me()
  live balance = await Server.votes.balance()
  live unread = await Server.updates.unread_count()

  task live { await Server.follow_changes() }

  <div class="shell">
    <header>
      <a class="brand" href="/"><Icon name={icons.lightbulb}/>"Feature Requests"</a>
      <nav aria-label="Main">
        <NavLink href="/" section="ideas"><Icon name={icons.list_ordered}/>"Board"</NavLink>
        if @balance.may_vote or @balance.has_backed {
          <NavLink href="/my-votes" section="my-votes">
            <Icon name={icons.coins}/>"My votes"
          </NavLink>
        }
        <UpdatesLink unread={@unread}/>
        if @me.is_staff {
          <NavLink href="/merges" section="merges"><Icon name={icons.git_merge}/>"Merges"</NavLink>
          <NavLink href="/people" section="people"><Icon name={icons.users}/>"People"</NavLink>
        }
      </nav>
      <div class="row">
        if @balance.may_vote {
          <a class="spare-votes" href="/my-votes">"{@balance.spare} spare"</a>
        }
        <AccountMenu name={@me.name}/>
      </div>
    </header>
    children()
    <dialog.ConfirmDialog/>
    <toasts.ToastList/>
    <tooltips.Tooltips/>
  </div>
}

// The link is marked as current on every screen whose address begins with `section`.
view NavLink(section: Str, children: view(), ...a) {
  live is_current = (router.segments().first() else "ideas") == section

  <a aria-current={if @is_current { "page" }} ...>
    children()
  </a>
}

view UpdatesLink(unread: Int) {
  <NavLink
    href="/updates"
    section="updates"
    aria-label={if unread > 0 { "Updates, {unread} unread" }}
  >
    <Icon name={icons.bell}/>"Updates"
    if unread > 0 {
      <span class="unread-count wide-only">{unread.with_commas()}</span>
      <span class="unread-count on-bell narrow-only">{unread.with_commas()}</span>
    }
  </NavLink>
}

view AccountMenu(name: Str) {
  <menus.Menu class="ghost account-menu" aria-label="Account">
    view label() {
      <Avatar name={name}/>
      <span class="name wide-only"><Written text={name}/></span>
    }
    <menus.MenuLink href="/account">"Your account"</menus.MenuLink>
    <menus.MenuItem on.click={Server.sign_out("/")}>"Sign out"</menus.MenuItem>
  </menus.Menu>
}

// An input and its label. If what's typed is refused, Stet puts the reason after the label, inside
// the div.
pub view Field(label: Str, ...input) {<div><label>{label} <input .../></label></div>}
