// The frame around the screens that need an account.
import avatar { Avatar }
import icons { Icon }
import router
import widgets/dialog
import widgets/menus
import widgets/toasts
import widgets/tooltips
import ../../src/account
import ../../src/storeroom
import ./keys { Keys, show_help }
import ./layout { Layout }
import ./order_sheets { NewBookingSheet }

pub view Shell(children: view()) in Layout {
  live name = await Server.account.my_name()
  live calendar = await Server.storeroom.calendar()
  live is_manager = await Server.account.is_manager()

  task live { await Server.follow_changes() }

  <Keys today={@calendar.today} is_manager={@is_manager}>
    <div class="shell">
      <header>
        <a class="brand" href="/"><Icon name={icons.cooking_pot}/>"The Storeroom"</a>
        <Sections is_manager={@is_manager}/>
        <div class="row"><AccountMenu name={@name}/></div>
      </header>
      <main class="flow">children()</main>
    </div>
  </Keys>
  if order_sheets.started is some(start) {
    <NewBookingSheet start={start} is_manager={@is_manager}/>
  }
  <dialog.ConfirmDialog/>
  <toasts.ToastList/>
  <tooltips.Tooltips/>
}

view Sections(is_manager: Bool) {
  <nav>
    <NavLink section=""><Icon name={icons.calendar_days}/>"Availability"</NavLink>
    <NavLink section="bookings"><Icon name={icons.clipboard_list}/>"Bookings"</NavLink>
    <NavLink section="losses"><Icon name={icons.package_x}/>"Losses"</NavLink>
    if is_manager {
      <NavLink section="desk"><Icon name={icons.concierge_bell}/>"Desk"</NavLink>
      <NavLink section="stock"><Icon name={icons.boxes}/>"Stock"</NavLink>
      <NavLink section="catalog"><Icon name={icons.book_open}/>"Catalog"</NavLink>
      <NavLink section="people"><Icon name={icons.users}/>"People"</NavLink>
    }
  </nav>
}

view AccountMenu(name: Str) {
  <menus.Menu class="ghost" aria-label="Account">
    view label() {
      <Avatar name={name}/> <span class="wide-only">{name}</span>
    }
    <menus.MenuLink href="/account">"Your account"</menus.MenuLink>
    <menus.MenuItem on.click={show_help()}>"Keyboard shortcuts"</menus.MenuItem>
  </menus.Menu>
  <button class="ghost" on.click={Server.sign_out("/")}>"Sign out"</button>
}

view NavLink(section: Str, children: view()) {
  live is_current = (router.segments().first() else "") == section

  // A hole in an address can't be empty.
  <a
    href={if section.is_empty() { "/" } else { "/{section}" }}
    aria-current={if @is_current { "page" }}
  >
    children()
  </a>
}
