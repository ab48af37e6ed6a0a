// The frames that go around the screens.
import avatar { Avatar }
import icons { Icon }
import router
import widgets/dialog
import widgets/toasts
import widgets/tooltips
import ../../src/account
import ../../src/entry_log
import ./sign_in { SignInAgain }

pub view Layout(children: view()) {
  <title>"Days of Food Left"</title>
  if Server.session_ended { <SignInAgain/> }

  // An invisible screen keeps its typing and its scroll position.
  <div class.signed-out={Server.session_ended}>children()</div>

  // The last title wins, and the screen's may be private.
  if Server.session_ended { <title>"Sign in again"</title> }
}

// Goes around the screens that a visitor can see.
pub view Doorway(children: view()) in Layout { <VisitorFrame>children()</VisitorFrame> }

// The error page draws this itself, since it stands in for screens that aren't in the Doorway.
pub view VisitorFrame(children: view()) {
  <main class="flow narrow">
    <div class="skyline banner">
      <strong>"Days of Food Left"</strong>
      <p>"How long could the party last if a river rose, or a pass closed?"</p>
    </div>
    children()
  </main>
}

// Goes around the screens that need an account.
pub view Shell(children: view()) in Layout {
  live me = await Server.account.me()

  task live { await Server.follow_changes() }

  <div class="shell">
    <header>
      <a class="brand" href="/" aria-label="Days of Food Left">
        <Icon name={icons.mountain_snow}/><span class="spare">"Days of Food Left"</span>
      </a>
      <Sections is_quartermaster={@me.is_quartermaster}/>
      <div class="row">
        <a class="row account" href="/account" aria-label="Your account">
          <Avatar name={@me.name}/>
          <span class="spare wide-only">{@me.name}</span>
        </a>
        <button class="ghost small" on.click={Server.sign_out("/")}>"Sign out"</button>
      </div>
    </header>
    <main class="flow">children()</main>
  </div>
  <dialog.ConfirmDialog/>
  <toasts.ToastList/>
  <tooltips.Tooltips/>
}

view Sections(is_quartermaster: Bool) {
  <nav>
    <a href="/" aria-current={if_in("")}><Icon name={icons.binoculars}/>"Outlook"</a>
    <a href="/counts" aria-current={if_in("counts")}><Icon name={icons.clipboard_list}/>"Counts"</a>
    if is_quartermaster { <ReviewLink/> }
    <a href="/camps" aria-current={if_in("camps")}><Icon name={icons.tent}/>"Camps"</a>
    <a href="/routes" aria-current={if_in("routes")}><Icon name={icons.route}/>"Routes"</a>
    if is_quartermaster {
      <a href="/people" aria-current={if_in("people")}><Icon name={icons.users}/>"People"</a>
    }
  </nav>
}

view ReviewLink() {
  live queue = Server.entry_log.how_many_wait()
  live waiting = @queue.map(it => it.counts + it.loads)

  <a href="/review" aria-current={if_in("review")}>
    <Icon name={icons.inbox}/>
    <span>
      "Review" if @waiting is some(number) and number > 0 { <span class="waiting">{number}</span> }
    </span>
  </a>
}

fn if_in(section: Str) -> Literal? {
  if (router.segments().first() else "") == section { "page" } else { none }
}
