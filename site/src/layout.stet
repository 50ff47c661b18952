// What the screens share.
import avatar { Avatar }
import icons { Icon }
import router
import widgets/dialog
import widgets/menus
import widgets/toasts
import widgets/tooltips
import ../../src/account { Me }
import ./approve_all { ApproveAllDialogs }
import ./sign_in { SignInAgain }

const app_name = "Approved Unless You Object"

// Goes around every screen, including the sign-in form.
pub view Layout(children: view()) {
  <title>{app_name}</title>
  if Server.session_ended { <SignInAgain/> }

  // An invisible screen keeps its typing and its scroll position.
  <div class.signed-out={Server.session_ended}>
    children()
    <dialog.ConfirmDialog/>
    <toasts.ToastList/>
    <tooltips.Tooltips/>
  </div>

  // The last title wins, and the screen's may be private.
  if Server.session_ended { <title>"Sign in again"</title> }
}

// Goes around the screens that need an account.
pub view Shell(children: view()) in Layout {
  live me = await Server.account.me()

  task live { await Server.follow_changes() }

  <div class="shell">
    <header>
      <a class="brand" href="/"><Icon name={icons.calendar_check}/>{app_name}</a>
      <nav>
        <NavLink section="" href="/" icon={icons.calendar} label="Calendar"/>
        <NavLink section="posts" href="/posts" icon={icons.list_checks} label="Posts"/>
        <NavLink section="record" href="/record" icon={icons.archive} label="Record"/>
        if @me.is_agency {
          <NavLink section="clients" href="/clients" icon={icons.building_2} label="Clients"/>
          <NavLink section="team" href="/team" icon={icons.users} label="Team"/>
        } else if @me.client_id is some(id) {
          <NavLink
            section="clients"
            href="/clients/{id}"
            icon={icons.sliders_horizontal}
            label="Your rules"
          />
        }
      </nav>
      <AccountMenu me={@me}/>
    </header>
    children()
  </div>
  <ApproveAllDialogs/>
}

view NavLink(section: Str, icon: icons.Drawing, label: Str, ...a) {
  live is_current = (router.segments().first() else "") == section

  <a aria-current={if @is_current { "page" }} ...>
    <Icon name={icon}/>{label}
  </a>
}

view AccountMenu(me: Me) {
  <div class="row">
    <menus.Menu class="ghost" aria-label="Account of {me.name}">
      view label() {
        <Avatar name={me.name}/>
        <span class="wide-only">{me.name}</span>
      }
      <menus.MenuLink href="/account">"Change password"</menus.MenuLink>
      <menus.MenuItem on.click={Server.sign_out("/")}>"Sign out"</menus.MenuItem>
    </menus.Menu>
  </div>
}

// Goes around the small forms that a visitor can open.
pub view VisitorFrame(children: view()) in Layout { <main class="flow narrow">children()</main> }

// An input and its label. If what's typed is refused, Stet puts the reason after the label, inside
// the div.
pub view Field(label: Str, ...input) {<div><label>{label} <input .../></label></div>}
