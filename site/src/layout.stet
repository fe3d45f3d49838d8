// The frames that go around the screens.
import avatar { Avatar }
import icons { Icon }
import router
import widgets/dialog
import widgets/toasts
import ../../src/account
import ../../src/invitations
import ./double_clicks { drop_double_clicks }
import ./sign_in { SignInAgain }

// Goes around every screen.
pub view Layout(children: view()) {
  <title>"Nose to Tail Parking"</title>
  if Server.session_ended { <SignInAgain/> }

  // An invisible screen keeps its typing and its scroll position.
  <div class.signed-out={Server.session_ended} on.mount={drop_double_clicks()}>children()</div>
  <dialog.ConfirmDialog/>
  <toasts.ToastList/>

  // The last title wins, and the screen's may be private.
  if Server.session_ended { <title>"Sign in again"</title> }
}

// Goes around the screens that a visitor can open.
pub view Plain(children: view()) in Layout { <main class="flow narrow">children()</main> }

// Goes around the screens that need an account.
pub view Shell(children: view()) in Layout {
  live name = await Server.account.my_name()
  live is_secretary = await Server.account.is_staff()
  live offers = await Server.invitations.mine()

  // This keeps the screen up to date with what the neighbors do.
  task live { await Server.follow_changes() }

  <div class="shell">
    <header>
      <a class="brand" href="/"><Icon name={icons.square_parking}/>"Nose to Tail"</a>
      <nav>
        <a href="/" aria-current={current_if("")}><Icon name={icons.house}/>"My bay"</a>
        <a href="/partners" aria-current={current_if("partners")}>
          <Icon name={icons.users}/>
          "Partners"
          if not @offers.received.is_empty() {
            <span class="count" title="Invitations for you">"{@offers.received.size}"</span>
          }
        </a>
        <a href="/timetable" aria-current={current_if("timetable")}>
          <Icon name={icons.calendar_clock}/>
          "Timetable"
        </a>
        <a href="/car" aria-current={current_if("car")}><Icon name={icons.car_front}/>"My car"</a>
        if @is_secretary {
          <a href="/office" aria-current={current_if("office")}>
            <Icon name={icons.clipboard_list}/>
            "Office"
          </a>
        }
      </nav>
      <div class="row">
        <a class="account-link" href="/account" aria-label="Your account">
          <Avatar name={@name}/>
          <span class="wide-only">{@name}</span>
        </a>
        <button class="ghost small" on.click={Server.sign_out("/")}>"Sign out"</button>
      </div>
    </header>
    <main class="flow">children()</main>
  </div>
}

fn current_if(section: Str) -> Literal? {
  if (router.segments().first() else "") == section { "page" } else { none }
}

// An input and its label. If what's typed is refused, Stet puts the reason after the label, inside
// the div.
pub view Field(label: Str, ...input) {<div><label>{label} <input .../></label></div>}
