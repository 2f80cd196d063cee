// What the screens share.
import avatar { Avatar }
import icons { Icon }
import router
import widgets/dialog
import widgets/toasts
import ../../share/name { Name }
import ../../src/account
import ./sign_in { SignInAgain }

// Goes around every screen.
pub view Layout(children: view()) {
  <title>"Just One More Story"</title>
  if Server.session_ended { <SignInAgain/> }

  // An invisible screen keeps its typing and its scroll position.
  <div class.signed-out={Server.session_ended}>children()</div>

  // The last title wins, and the screen's may be private.
  if Server.session_ended { <title>"Sign in again"</title> }
}

// The app's frame. Each screen in it draws its own <main>.
pub view Shell(children: view()) in Layout {
  live name = await Server.account.name_if_signed_in()

  task live {
    run while @name is not none

    await Server.follow_changes()
  }

  <div class="shell">
    <header>
      <a class="brand" href="/"><Icon name={icons.moon_star}/>"Just One More Story"</a>
      <nav>
        <NavLink to="/" icon={icons.bed}>"Duels"</NavLink>
        <NavLink to="/friends" icon={icons.users}>"Friends"</NavLink>
        <NavLink to="/scores" icon={icons.star}>"Scores"</NavLink>
        <NavLink to="/practice" icon={icons.paw_print}>"Practice"</NavLink>
        <NavLink to="/rules" icon={icons.book_open}>"Rules"</NavLink>
      </nav>
      <div class="row end account">
        if @name is some(name) {
          <AccountButtons name={name}/>
        } else {
          <a class="button" href="/">"Join in"</a>
        }
      </div>
    </header>
    children()
  </div>
  <dialog.ConfirmDialog/>
  <toasts.ToastList/>
}

view AccountButtons(name: Name) {
  <a class="button ghost" href="/account" aria-label="Your account">
    <Avatar name={Str(name)}/>
    <span class="wide-only own-name">{name}</span>
  </a>
  <button class="ghost icon" aria-label="Sign out" on.click={Server.sign_out("/")}>
    <Icon name={icons.log_out}/>
  </button>
}

view NavLink(to: Href, icon: icons.Drawing, children: view()) {
  <a href={to} aria-current={if router.shown_url() == "{to}" { "page" }}>
    <Icon name={icon}/>
    children()
  </a>
}

// An input and its label. If what's typed is refused, Stet puts the reason after the label, inside
// the div.
pub view Field(label: Str, ...input) {<div><label>{label} <input .../></label></div>}
