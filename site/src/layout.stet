// What the screens share.
import avatar { Avatar }
import drafts
import icons { Icon }
import router
import widgets/dialog
import widgets/toasts
import ../../share/book { Topic }
import ../../src/account
import ../../src/proposals
import ./sign_in { SignInAgain }

// Goes around every screen, including those for a visitor.
pub view Layout(children: view()) {
  <title>"Launch Log Shorthand"</title>
  if Server.session_ended { <SignInAgain/> }

  // An invisible screen keeps its typing and its scroll position.
  <div class.signed-out={Server.session_ended}>children()</div>

  // The last title wins, and the screen's may be private.
  if Server.session_ended { <title>"Sign in again"</title> }
}

// Goes around the screens that need an account.
pub view Station(children: view()) in Layout {
  live me = await Server.account.me()
  live waiting = await Server.proposals.waiting_count()

  // Shows what the rest of the station has done meanwhile.
  task live { await Server.follow_changes() }

  <div class="shell">
    <header>
      <a class="brand" href="/"><Icon name={icons.balloon}/>"Launch Log"</a>
      <nav>
        <a href="/" aria-current={current("")}><Icon name={icons.pen_line}/>"Desk"</a>
        <a href="/log" aria-current={current("log")}><Icon name={icons.scroll_text}/>"Log"</a>
        <a href="/codes" aria-current={current("codes")}>
          <Icon name={icons.book_open}/>"Code book"
        </a>
        <a href="/proposals" aria-current={current("proposals")}>
          <Icon name={icons.inbox}/>
          "Proposals"
          if @waiting > 0 { <span class="badge primary">"{@waiting}"</span> }
        </a>
        if @me.is_chief {
          <a href="/people" aria-current={current("people")}><Icon name={icons.users}/>"People"</a>
        }
      </nav>
      <div class="row">
        <a class="me" href="/account" aria-label="Your account">
          <Avatar name={@me.name}/>
          <span class="wide-only">{@me.name}</span>
        </a>
        // This waits for unfinished saves itself, and holds even if the tab is closed meanwhile.
        <button class="ghost small" on.click={Server.sign_out("/")}>"Sign out"</button>
      </div>
    </header>
    <main class="flow"><drafts.UnsavedDrafts/>children()</main>
  </div>
  <dialog.ConfirmDialog/>
  <toasts.ToastList/>
}

fn current(section: Str) -> Literal? {
  if (router.segments().first() else "") == section { "page" } else { none }
}

// An input and its label. If what's typed is refused, Stet puts the reason after the label, inside
// the div.
pub view Field(label: Str, ...input) {<div><label>{label} <input .../></label></div>}

// Goes around the screens for choosing a password.
pub view Porch(children: view()) in Layout { <main class="flow narrow">children()</main> }

pub view CodeChip(letters: Str, topic: Topic) {
  <code class="letters topic-{topic.name}">{letters}</code>
}

// The top of a screen that's about one code. Its children follow the topic, in small type.
pub view CodeHeading(letters: Str, meaning: Str, topic: Topic, children: view()) {
  <div class="code-heading">
    <CodeChip letters={letters} topic={topic}/>
    <hgroup><h1>{meaning}</h1><p>"{topic.label} · " children()</p></hgroup>
  </div>
}
