// The frames that go around the screens.
import avatar { Avatar }
import icons { Icon }
import router
import widgets/dialog
import widgets/toasts
import widgets/tooltips
import ../../src/account
import ../../src/checklists
import ./sign_in { SignInAgain }

pub const app_name = "Catchlist"

// Goes around every screen.
pub view Layout(children: view()) {
  <title>{app_name}</title>
  if Server.session_ended { <SignInAgain/> }

  // An invisible screen keeps its typing and its scroll position.
  <div class.signed-out={Server.session_ended}>children()</div>
  <dialog.ConfirmDialog/>
  <toasts.ToastList/>
  <tooltips.Tooltips/>

  // The last title wins, and the screen's may be private.
  if Server.session_ended { <title>"Sign in again"</title> }
}

// Goes around the screens that need no account.
pub view VisitorLayout(children: view()) in Layout { <main class="flow narrow">children()</main> }

// Goes around the screens that aren't about one checklist.
pub view HomeLayout(children: view()) in Layout {
  live name = await Server.account.my_name()

  task live { await Server.follow_changes() }

  <div class="shell">
    <header><Brand/> <AccountLinks name={@name}/></header>
    <main class="flow">children()</main>
  </div>
}

pub view ChecklistLayout(id: Text, children: view()) at "/checklists/{id}" in Layout {
  live name = await Server.account.my_name()
  live checklist = await Server.checklists.summary(id)
  live section = Text(router.segments().get(2) else "")

  task live { await Server.follow_changes() }

  <div class="shell side">
    <header>
      <Brand/>
      <nav aria-label={@checklist.name}>
        <a href="/" class="wide-only"><Icon name={icons.arrow_left}/>"All checklists"</a>
        <p class="nav-title wide-only">{@checklist.name}</p>
        <a href="/checklists/{id}" aria-current={if @section == "" { "page" }}>
          <Icon name={icons.list_checks}/>"Checklist"
        </a>
        <a href="/checklists/{id}/runs" aria-current={if @section == "runs" { "page" }}>
          <Icon name={icons.history}/>"Runs"
        </a>
        <a href="/checklists/{id}/review" aria-current={if @section == "review" { "page" }}>
          <Icon name={icons.chart_no_axes_column}/>"Review"
        </a>
        <a href="/checklists/{id}/mistakes" aria-current={if @section == "mistakes" { "page" }}>
          <Icon name={icons.triangle_alert}/>"Mistakes"
        </a>
        <a href="/checklists/{id}/team" aria-current={if @section == "team" { "page" }}>
          <Icon name={icons.users}/>"Team"
          if @checklist.waiting > 0 {
            <span class="badge primary" data-tip="Asking to join">"{@checklist.waiting}"</span>
          }
        </a>
      </nav>
      <AccountLinks name={@name}/>
    </header>
    <main class="flow">children()</main>
  </div>
}

view Brand() {
  <a class="brand" href="/"><Icon name={icons.clipboard_check}/>{app_name}</a>
}

view AccountLinks(name: Str) {
  <div class="row account-links">
    <a href="/account" aria-label="Your account"><Avatar name={name}/><span>{name}</span></a>
    // This waits for unfinished saves itself, and holds even if the tab is closed meanwhile.
    <button
      class="ghost icon"
      aria-label="Sign out"
      data-tip="Sign out"
      on.click={Server.sign_out("/")}
    >
      <Icon name={icons.log_out}/>
    </button>
  </div>
}
