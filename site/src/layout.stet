// What the screens share.
import avatar { Avatar }
import icons { Icon }
import router
import widgets/dialog
import widgets/menus
import widgets/toasts
import ../../src/account { Profile }
import ./owed_count
import ./sign_in { SignInAgain }

// Goes around every screen.
pub view Layout(children: view()) {
  <title>"Late at My Station"</title>
  if Server.session_ended { <SignInAgain/> }

  // An invisible screen keeps its typing and its scroll position.
  <div class.signed-out={Server.session_ended}>children()</div>
  <dialog.ConfirmDialog/>
  <toasts.ToastList/>

  // The last title wins, and the screen's may be private.
  if Server.session_ended { <title>"Sign in again"</title> }
}

// Goes around the screens that need no account.
pub view Outside(children: view()) in Layout {
  <main class="flow narrow"><Brand/>children()</main>
}

// Goes around the screens that need an account.
pub view Shell(children: view()) in Layout {
  live me = await Server.account.me()

  task live { await Server.follow_changes() }

  <div class="shell">
    <header>
      <Brand/>
      <nav aria-label="Main">
        if @me.duties.has(:see_claims) {
          <NavLink to="desk" label="Claims"><Icon name={icons.inbox}/></NavLink>
          <OwedMoreLink/>
          <NavLink to="payments" label="Payments"><Icon name={icons.banknote}/></NavLink>
          <NavLink to="sales" label="Sales"><Icon name={icons.ticket}/></NavLink>
        } else {
          <NavLink to="my-claims" label="My claims"><Icon name={icons.ticket}/></NavLink>
        }
        <NavLink to="log" label="Train log"><Icon name={icons.clock}/></NavLink>
        <NavLink to="timetables" label="Timetables"><Icon name={icons.route}/></NavLink>
        <NavLink to="rates" label="Rates"><Icon name={icons.percent}/></NavLink>
      </nav>
      <AccountMenu me={@me}/>
    </header>
    <main class="flow">children()</main>
  </div>
}

pub view Brand() {
  <a class="brand" href="/"><Icon name={icons.train_front}/>"Late at My Station"</a>
}

view NavLink(to: Str, label: Str, children: view()) {
  <a href="/{to}" aria-current={if router.segments().first() == to { "page" }}>
    children(){label}
  </a>
}

view OwedMoreLink() {
  live label = if owed_count.count > 0 { "Owed more ({owed_count.count})" } else { "Owed more" }

  task keep_counting {
    loop {
      owed_count.refresh()
      await sleep(30s)
    }
  }

  <NavLink to="owed-more" label={@label}><Icon name={icons.trending_up}/></NavLink>
}

view AccountMenu(me: Profile) {
  <div class="row">
    <menus.Menu class="ghost" aria-label="Account menu">
      view label() {
        <Avatar name={me.name}/>
        <span class="who wide-only">{me.name}<small>{me.role.name}</small></span>
      }
      if me.duties.has(:manage_people) { <menus.MenuLink href="/people">"People"</menus.MenuLink> }
      <menus.MenuLink href="/my-claims">"Your own claims"</menus.MenuLink>
      <menus.MenuLink href="/account">"Your account"</menus.MenuLink>
      <menus.MenuItem on.click={Server.sign_out("/")}>"Sign out"</menus.MenuItem>
    </menus.Menu>
  </div>
}

// An input and its label. If what's typed is refused, Stet puts the reason after the label, inside
// the div.
pub view Field(label: Str, ...input) {<div><label>{label} <input .../></label></div>}
