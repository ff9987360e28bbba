// The frames that go around the screens.
import avatar { Avatar }
import drafts
import icons { Drawing, Icon }
import router
import widgets/dialog
import widgets/toasts
import widgets/tooltips
import ../../src/account
import ../../src/to_do
import ./sign_in { SignInAgain }
import ./typed { Typed }

const app_name = "Judged After the Rains"

// Goes around every screen.
pub view Layout(children: view()) {
  <title>{app_name}</title>
  if Server.session_ended { <SignInAgain/> }

  // An invisible screen keeps its typing and its scroll position.
  <div class.signed-out={Server.session_ended}>
    children()
    <dialog.ConfirmDialog/>
    <toasts.ToastList/>
    <tooltips.Tooltips/>
  </div>

  // The last title wins, and the screen's may be private.
  if Server.session_ended { <title>"Sign in again"</title> }
}

// Goes around the screens that need no account.
pub view Doorway(children: view()) in Layout { <Welcome>children()</Welcome> }

pub view Welcome(children: view()) {
  <div class="doorway">
    <aside>
      <div>
        <p class="app-name">{app_name}</p>
        <p>
          "Plaster, timber and tile repairs in the old city, reviewed when they're new and again after each rainy season."
        </p>
      </div>
    </aside>
    <main class="flow narrow">children()</main>
  </div>
}

// Goes around the screens that need an account.
pub view Shell(children: view()) in Layout {
  live me = await Server.account.me()
  live waiting = await Server.to_do.counts()

  task live { await Server.follow_changes() }

  <div class="shell side">
    <header>
      <a class="brand" href="/"><Icon name={icons.cloud_sun_rain}/>"After the Rains"</a>
      <nav>
        <NavLink href="/" section="" icon={icons.chart_line}>"Rankings"</NavLink>
        <NavLink
          href="/visits"
          section="visits"
          icon={icons.calendar_clock}
          count={@waiting.visits}
        >
          "Visits"
        </NavLink>
        <NavLink
          href="/reviews"
          section="reviews"
          icon={icons.message_square_text}
          count={@waiting.replies}
        >
          "Reviews"
        </NavLink>
        <NavLink
          href="/attention"
          section="attention"
          icon={icons.triangle_alert}
          count={@waiting.attention}
        >
          <span class="wide-only">"Needs attention"</span>
          <span class="narrow-only">"Attention"</span>
        </NavLink>
        <NavLink href="/repairs" section="repairs" icon={icons.brick_wall}>"Repairs"</NavLink>
        if @me.workshop_id is some(id) {
          <NavLink href="/workshops/{id}" section="workshops" icon={icons.hammer}>
            "Workshop"
          </NavLink>
        } else {
          <NavLink href="/workshops" section="workshops" icon={icons.hammer}>"Workshops"</NavLink>
        }
        if @me.role == :office {
          <NavLink href="/people" section="people" icon={icons.users}>"People"</NavLink>
        }
      </nav>
      <div class="row me">
        <a href="/account" aria-label="Your account">
          <Avatar name={@me.name}/>
          <span class="wide-only"><Typed text={@me.name}/> <small>{@me.role.label}</small></span>
        </a>
        <button
          class="ghost icon"
          aria-label="Sign out"
          title="Sign out"
          on.click={Server.sign_out("/")}
        >
          <Icon name={icons.log_out}/>
        </button>
      </div>
    </header>
    <main class="flow">children() <drafts.UnsavedDrafts/></main>
  </div>
}

// `section` is the first part of the addresses at which this link is the current one.
view NavLink(section: Str, icon: Drawing, count: Int = 0, children: view(), ...a) {
  live is_current = (router.segments().first() else "") == section

  <a aria-current={if @is_current { "page" }} ...>
    <Icon name={icon}/>
    children()
    if count > 0 { <span class="badge primary">"{count}"</span> }
  </a>
}
