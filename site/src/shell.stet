// The frame around the screens that need an account.
import icons { Icon }
import router
import widgets/dialog
import widgets/toasts
import ../../src/account
import ./layout { Layout }
import ./order_sheets { NewBookingSheet }

pub view Shell(children: view()) in Layout {
  live name = await Server.account.my_name()
  live is_manager = await Server.account.is_manager()

  task live { await Server.follow_changes() }

  <div class="shell">
    <header>
      <a class="brand" href="/"><Icon name={icons.cooking_pot}/>"The Storeroom"</a>
      <nav>
        <NavLink section=""><Icon name={icons.calendar_days}/>"Availability"</NavLink>
        <NavLink section="bookings"><Icon name={icons.clipboard_list}/>"Bookings"</NavLink>
        if @is_manager {
          <NavLink section="desk"><Icon name={icons.concierge_bell}/>"Desk"</NavLink>
          <NavLink section="stock"><Icon name={icons.boxes}/>"Stock"</NavLink>
          <NavLink section="catalog"><Icon name={icons.book_open}/>"Catalog"</NavLink>
          <NavLink section="people"><Icon name={icons.users}/>"People"</NavLink>
        }
      </nav>
      <div class="row">
        <a class="button ghost" href="/account">{@name}</a>
        <button class="ghost" on.click={Server.sign_out("/")}>"Sign out"</button>
      </div>
    </header>
    <main class="flow">children()</main>
  </div>
  if order_sheets.started is some(start) {
    <NewBookingSheet start={start} is_manager={@is_manager}/>
  }
  <dialog.ConfirmDialog/>
  <toasts.ToastList/>
}

view NavLink(section: Str, children: view()) {
  live is_current = (router.segments().first() else "") == section

  <a href="/{section}" aria-current={if @is_current { "page" }}>
    children()
  </a>
}
