// What the screens share.
import avatar { Avatar }
import drafts
import icons { Icon }
import router
import widgets/dialog
import widgets/toasts
import ../../src/account
import ./sign_in { SignInAgain }

// Goes around every screen.
view Layout(children: view()) {
  <title>"Trail Guides"</title>
  if Server.session_ended { <SignInAgain/> }

  // An invisible screen keeps its typing and its scroll position.
  <div class.signed-out={Server.session_ended}>children()</div>
  <dialog.ConfirmDialog/>
  <toasts.ToastList/>

  // The last title wins, and the screen's may be private.
  if Server.session_ended { <title>"Sign in again"</title> }
}

// The bar along the top, which a phone has at the bottom.
pub view Shell(children: view()) in Layout {
  live viewer = await Server.account.viewer()

  // A guide that's left open shows a closure as soon as it's accepted.
  task live { await Server.follow_changes() }

  <div class="shell">
    <header>
      <a class="brand" href="/"><Icon name={icons.mountain}/>"Trail Guides"</a>
      <nav>
        <a href="/" aria-current={current_if("routes")}><Icon name={icons.signpost}/>"Routes"</a>
        <a href="/closures" aria-current={current_if("closures")}>
          <Icon name={icons.construction}/>"Closures"
        </a>
        <a href="/reports" aria-current={current_if("reports")}>
          <Icon name={icons.flag}/>
          "Reports"
          if @viewer.reports_to_decide > 0 {
            <span class="badge">"{@viewer.reports_to_decide}"</span>
          }
        </a>
        <a href="/network" aria-current={current_if("network")}>
          <Icon name={icons.waypoints}/>
          "Network"
        </a>
      </nav>
      <div class="row">
        if @viewer.name is some(name) {
          <a class="account" href="/account" aria-label="Your account">
            <Avatar name={name}/>
            <span class="wide-only">{name}</span>
          </a>
        } else {
          <a class="button" href="/sign-in">"Members' sign-in"</a>
        }
      </div>
    </header>
    <drafts.UnsavedDrafts/>
    children()
  </div>
}

fn current_if(section: Str) -> Literal? {
  if (router.segments().first() else "routes") == section { "page" } else { none }
}

// For a screen that's just one form, list or message.
pub view Narrow(children: view()) in Shell { <main class="flow narrow">children()</main> }

// An input and its label. If what's typed is refused, Stet puts the reason after the label, inside
// the div.
pub view Field(label: Str, ...input) {<div><label>{label} <input .../></label></div>}
