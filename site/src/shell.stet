// The frame around every screen that needs an account.
import avatar { Avatar }
import icons { Icon }
import router
import widgets/dialog
import widgets/menus
import widgets/toasts
import widgets/tooltips
import ../../src/account { Me }
import ../../src/notices
import ./layout { Layout }

pub view Shell(children: view()) in Layout {
  live me = await Server.account.me()
  live unread = await Server.notices.unread_count()

  // Shows what other people have done meanwhile.
  task live { await Server.follow_changes() }

  <div class="shell">
    <header>
      <a class="brand" href="/" aria-label="An Artist for Each Plant">
        <Icon name={icons.flower_2}/><span class="brand-name">"An Artist for Each Plant"</span>
      </a>
      <nav>
        if @me.role is :illustrator {
          <NavLink href="/" section=""><Icon name={icons.sparkles}/>"Matches"</NavLink>
          <NavLink href="/claims" section="claims"><Icon name={icons.brush}/>"My claims"</NavLink>
          <NavLink href="/visits" section="visits">
            <Icon name={icons.calendar_range}/>"My visits"
          </NavLink>
        } else {
          <NavLink href="/" section=""><Icon name={icons.calendar_range}/>"Season"</NavLink>
          <NavLink href="/illustrators" section="illustrators">
            <Icon name={icons.brush}/>"Illustrators"
          </NavLink>
        }
        <NavLink href="/plants" section="plants"><Icon name={icons.sprout}/>"Plants"</NavLink>
        <NavLink href="/plates" section="plates"><Icon name={icons.images}/>"Plates"</NavLink>
      </nav>
      <div class="row"><Bell unread={@unread}/><AccountMenu me={@me}/></div>
    </header>
    <main class="flow">children()</main>
  </div>
  <dialog.ConfirmDialog/>
  <toasts.ToastList/>
  <tooltips.Tooltips/>
}

// `section` is the first segment of the addresses at which this link is the current one.
view NavLink(section: Str, children: view(), ...a) {
  <a aria-current={if (router.segments().first() else "") == section { "page" }} ...>
    children()
  </a>
}

view Bell(unread: Int) {
  <a class="button ghost" href="/notices" aria-label="Notices, {unread} unread" data-tip="Notices">
    <Icon name={icons.bell}/>
    if unread > 0 { <span class="badge danger">{unread}</span> }
  </a>
}

view AccountMenu(me: Me) {
  <menus.Menu class="ghost" aria-label="Account">
    view label() {
      <Avatar name={me.name}/> <span class="my-name wide-only">{me.name}</span>
    }
    <menus.MenuLink href="/account">"Your account"</menus.MenuLink>
    if me.role is not :illustrator { <menus.MenuLink href="/people">"People"</menus.MenuLink> }
    <menus.MenuItem on.click={Server.sign_out("/")}>"Sign out"</menus.MenuItem>
  </menus.Menu>
}
