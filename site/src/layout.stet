// What the screens share.
import avatar { Avatar }
import icons { Icon }
import router
import widgets/dialog
import widgets/menus
import widgets/toasts
import widgets/tooltips
import ../../src/account
import ../../src/roles { Role }
import ./sign_in { SignInAgain }

// Goes around every screen.
pub view Layout(children: view()) {
  <title>"Grain Call"</title>
  if Server.session_ended { <SignInAgain/> }

  // An invisible screen keeps its typing and its scroll position.
  <div class.signed-out={Server.session_ended}>
    children()
    <dialog.ConfirmDialog/>
    <toasts.ToastList/>
    <tooltips.Tooltips delay={50ms}/>
  </div>

  // The last title wins, and the screen's may be private.
  if Server.session_ended { <title>"Sign in again"</title> }
}

// Goes around the screens that need no account.
pub view Outside(children: view()) in Layout { <main class="flow narrow">children()</main> }

// Goes around the screens that need an account.
pub view Shell(children: view()) in Layout {
  live name = await Server.account.my_name()
  live role = await Server.account.my_role()

  task live { await Server.follow_changes() }

  <div class="shell">
    <header>
      <a class="brand" href="/"><Icon name={icons.wheat}/>"Grain Call"</a>
      if @role is not :waiting { <Sections role={@role}/> }
      <div class="row"><AccountMenu name={@name}/></div>
    </header>
    <main class="flow">children()</main>
  </div>
}

view Sections(role: Role) {
  live section = Text(router.segments().first() else "")

  <nav>
    <a href="/" aria-current={if @section == "" { "page" }}>
      <Icon name={icons.scale}/>"Market"
    </a>
    <a href="/prices" aria-current={if @section == "prices" { "page" }}>
      <Icon name={icons.chart_line}/>"Prices"
    </a>
    if role is not :manager {
      <a href="/trades" aria-current={if @section == "trades" { "page" }}>
        <Icon name={icons.receipt_text}/>"Trades"
      </a>
    }
    <a href="/depots" aria-current={if @section == "depots" { "page" }}>
      <Icon name={icons.warehouse}/>"Depots"
    </a>
    if role is :manager {
      <a href="/people" aria-current={if @section == "people" { "page" }}>
        <Icon name={icons.users}/>"People"
      </a>
    }
  </nav>
}

view AccountMenu(name: Str) {
  <menus.Menu class="ghost" aria-label="Account menu">
    view label() {
      <Avatar name={name}/>
      <span class="wide-only own-name">{name}</span>
    }
    <menus.MenuLink href="/account">"Your account"</menus.MenuLink>
    <menus.MenuItem on.click={Server.sign_out("/")}>"Sign out"</menus.MenuItem>
  </menus.Menu>
}

// An input and its label. If what's typed is refused, Stet puts the reason after the label, inside
// the div.
pub view Field(label: Str, ...input) {<div><label>{label} <input .../></label></div>}

// A field for a number, with its unit beside it.
pub view AmountField(label: Str, unit: Str, hint: Text? = none, ...input) {
  <div>
    <label>
      {label}
      <span class="input">
        <input aria-label={label} inputmode="decimal" autocomplete="off" required .../>
        <span class="unit">{unit}</span>
      </span>
      if hint is some(words) { <small>{words}</small> }
    </label>
  </div>
}
