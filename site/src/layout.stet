// The frame around the screens, and the parts that their forms share.
import avatar { Avatar }
import drafts
import icons { Icon }
import router
import widgets/dialog
import widgets/menus
import widgets/toasts
import ../../src/account { Me }
import ../../src/stock
import ./decisions { UndoOffers }
import ./sign_in { SignInAgain }

// Goes around every screen.
pub view Layout(children: view()) {
  <title>"Use-By"</title>
  if Server.session_ended { <SignInAgain/> }

  // An invisible screen keeps its typing and its scroll position.
  <div class.signed-out={Server.session_ended}>children()</div>
  <dialog.ConfirmDialog/>
  <toasts.ToastList/>
  <UndoOffers/>

  // The last title wins, and the screen's may be private.
  if Server.session_ended { <title>"Sign in again"</title> }
}

// Goes around the screens that need no account.
pub view Doorway(children: view()) in Layout { <main class="flow narrow">children()</main> }

// Goes around the kitchen's screens, and keeps them up to date with what the other cooks do.
pub view Shell(children: view()) in Layout {
  live me = await Server.account.me()
  live places = await Server.stock.places()

  task live { await Server.follow_changes() }

  <div class="shell">
    <header>
      <a class="brand" href="/"><Icon name={icons.chef_hat}/>"Use-By"</a>
      <nav>
        <a href="/" aria-current={current("")}><Icon name={icons.clipboard_list}/>"Today"</a>
        <a href="/containers" aria-current={current("containers")}>
          <Icon name={icons.refrigerator}/>"Containers"
        </a>
        <a href="/deliveries" aria-current={current("deliveries")}>
          <Icon name={icons.truck}/>"Deliveries"
        </a>
        <a href="/mix" aria-current={current("mix")}><Icon name={icons.blend}/>"Mix"</a>
        <a href="/foods" aria-current={current("foods")}><Icon name={icons.carrot}/>"Foods"</a>
        <a href="/waste" aria-current={current("waste")}><Icon name={icons.trash_2}/>"Waste"</a>
      </nav>
      <div class="row"><NumberSearch/><AccountMenu me={@me}/></div>
    </header>
    <main class="flow"><drafts.UnsavedDrafts/>children()</main>
  </div>

  // Each PlaceField suggests these.
  <datalist id="places">
    for place in @places { <option value={place}></option> }
  </datalist>
}

fn current(section: Str) -> Literal? {
  if (router.segments().first() else "") == section { "page" } else { none }
}

// For a cook who has a container in their hand.
view NumberSearch() {
  fn open(number: Int) { router.push("/containers/{number}") }

  <form
    class="number-search"
    role="search"
    on.submit={
      open(form)
      form.reset()
    }
  >
    <input
      name="number"
      aria-label="Go to a container's number"
      placeholder="Go to #"
      inputmode="numeric"
      autocomplete="off"
      required
    />
    <button class="ghost icon" aria-label="Go"><Icon name={icons.arrow_right}/></button>
  </form>
}

view AccountMenu(me: Me) {
  <menus.Menu aria-label="Account menu" class="ghost account-menu">
    view label() {
      <Avatar name={me.name}/>
    }
    <menus.MenuLink href="/account">"Account: {me.name}"</menus.MenuLink>
    if me.is_chef {
      <menus.MenuLink href="/people">"People"</menus.MenuLink>
      <menus.MenuLink href="/time-zone">"Time zone"</menus.MenuLink>
    }
    <menus.MenuItem on.click={Server.sign_out("/")}>"Sign out"</menus.MenuItem>
  </menus.Menu>
}

// An input and its label. If what's typed is refused, Stet puts the reason after the label, inside
// the div.
pub view Field(label: Str, ...input) {<div><label>{label} <input .../></label></div>}

// It suggests the places that are in use, from the list that Shell draws.
pub view PlaceField(label: Str = "Where it's kept", ...Field) {
  <Field label={label} list="places" autocomplete="off" .../>
}

pub view FormDialog(title: Str, detail: Str = "", on.close, children: view()) {
  <dialog.Dialog aria-label={title} class="form-dialog" on.close={on.close()}>
    <hgroup>
      <h2>{title}</h2>
      if not detail.is_empty() { <p>{detail}</p> }
    </hgroup>
    children()
  </dialog.Dialog>
}

pub view FormButtons(submit: Str, is_ready: Bool = true, on.cancel) {
  <footer>
    <button type="button" on.click={on.cancel()}>"Cancel"</button>
    <button class="primary" disabled={not is_ready}>{submit}</button>
  </footer>
}
