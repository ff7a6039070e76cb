// The frames that go around the screens.
import avatar { Avatar }
import drafts
import icons { Icon }
import router
import widgets/dialog
import widgets/menus
import widgets/toasts
import ../../src/account
import ./sign_in { SignInAgain }

// Goes around every screen.
pub view Layout(children: view()) {
  <title>"Two Friends Thought So"</title>
  if Server.session_ended { <SignInAgain/> }

  // An invisible screen keeps its typing and its scroll position.
  <div class.signed-out={Server.session_ended}>
    children()
    <dialog.ConfirmDialog/>
    <toasts.ToastList/>
  </div>

  // The last title wins, and the screen's may be private.
  if Server.session_ended { <title>"Sign in again"</title> }
}

// Goes around the small screens that need no account.
pub view Doorstep(children: view()) in Layout {
  <main class="flow narrow"><Brand/> children()</main>
}

// Whether the Shell is on the screen, which a view inside it can't otherwise tell.
pub var is_shell_drawn = false

// Goes around the screens that need an account.
pub view Shell(children: view()) in Layout {
  live me = await Server.account.me()

  task live { await Server.follow_changes() }

  task mark_as_drawn {
    @is_shell_drawn = true
    on_exit(() => { @is_shell_drawn = false })
    await until false
  }

  <div class="shell">
    <header>
      <Brand/>
      if @me.standing is :host {
        <nav>
          <NavLink to="/" icon={icons.heart_handshake} label="The circle"/>
          <NavLink to="/people" icon={icons.users} label="People"/>
        </nav>
      } else if @me.standing is :member {
        <nav>
          <NavLink to="/" icon={icons.heart_handshake} label="Introductions"/>
          <NavLink to="/profile" icon={icons.user_round} label="My profile"/>
          <NavLink to="/matchmakers" icon={icons.users_round} label="My matchmakers"/>
          <NavLink to="/friends" icon={icons.binoculars} label="Matchmaking"/>
        </nav>
      }
      <AccountMenu name={@me.name} is_member={@me.standing is :member}/>
    </header>
    <main class="flow">children() <drafts.UnsavedDrafts/></main>
  </div>
}

pub view Brand() {
  <a class="brand" href="/" aria-label="Two Friends Thought So">
    <img src="/logo.svg" alt=""/><span>"Two Friends Thought So"</span>
  </a>
}

view NavLink(to: Href, icon: icons.Drawing, label: Str) {
  live is_current = "{to}" == "/{router.segments().first() else ""}"

  <a href={to} aria-current={if @is_current { "page" }}>
    <Icon name={icon}/>{label}
  </a>
}

view AccountMenu(name: Str, is_member: Bool) {
  <menus.Menu class="ghost end" aria-label="Your account">
    view label() {
      <Avatar name={name}/>
      <span class="own-name">{name}</span>
    }
    if is_member {
      <menus.MenuLink href="/ruled-out">"People I've ruled out"</menus.MenuLink>
    }
    <menus.MenuLink href="/account">"Name and password"</menus.MenuLink>
    <menus.MenuItem on.click={Server.sign_out("/")}>"Sign out"</menus.MenuItem>
  </menus.Menu>
}
