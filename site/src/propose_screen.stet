// The form for proposing a code, which tries it against the log as it's typed.
import calls
import router
import ../../share/book { Meaning, Topic }
import ../../share/shorthand { Letters }
import ../../src/codes
import ../../src/proposals
import ../../src/reviews
import ./impact_view { ImpactView }
import ./layout { Field, Station }

view ProposeScreen(letters: Text = "") at "/propose" in Station {
  live book = await Server.codes.whole_book()
  var typed = letters
  var meaning = ""
  live tidy = Letters.of(shorthand.tidy(@typed))
  live existing = if @tidy is some(it) { @book.codes.get(it) } else { none }

  <title>"Propose a code"</title>
  <hgroup>
    <h1>"Propose a code"</h1>
    <p>"The chief will see what you see here."</p>
  </hgroup>
  <div class="with-aside form-first">
    <aside class="card">
      // allow(unchecked-edit): it adds a proposal, and only suggests a retired code's topic.
      <form
        key={letters}
        on.submit={
          id = await Server.proposals.propose(form)
          router.push("/proposals/{id}")
        }
      >
        <Field
          label="Code"
          name="letters"
          class="shorthand"
          value={edit @typed}
          required
          autofocus={letters.is_empty()}
          autocomplete="off"
          autocapitalize="characters"
          spellcheck="false"
        />
        <Field
          label="Meaning"
          name="meaning"
          value={edit @meaning}
          required
          autofocus={not letters.is_empty()}
          autocomplete="off"
        />
        <label>
          "Topic"
          <select name="topic" value={(@existing?.topic else Topic.other).name}>
            for topic in Topic.all { <option value={topic.name}>{topic.label}</option> }
          </select>
        </label>
        <div>
          <label>
            "Why it's needed" <textarea name="reason" placeholder="Optional"></textarea>
          </label>
        </div>
        <button class="primary">"Send to the chief"</button>
      </form>
    </aside>
    <div class="stack">
      <h2>"If it were approved"</h2>
      if @tidy is some(code) {
        if @book.obstacle(code, @meaning.trim()) is some(why) {
          <div class="alert warning">
            <span>{why}</span>
            if @existing is some(old_code) and old_code.last_day is not none {
              <button class="small" on.click={@meaning = old_code.meaning}>
                "Use that meaning"
              </button>
            }
          </div>
        } else {
          <Preview letters={code} meaning={Meaning.of(@meaning) else "the new code"}/>
        }
      } else if @typed.is_blank() {
        <p class="empty">
          "Type a code to see which saved remarks it would explain, and which it would make ambiguous."
        </p>
      } else {
        <p class="alert warning">{shorthand.code_hint}</p>
      }
    </div>
  </div>
}

view Preview(letters: Letters, meaning: Meaning) {
  var page = 1
  live latest = Server.reviews.preview(letters, meaning, @page)
  live shown = calls.keep_previous(@latest)

  task start_at_first_page {
    restart on letters
    @page = 1
  }

  if @latest.failure is some(error) {
    <p class="alert danger">"It couldn't be tried against the log. {error.message}"</p>
  } else if @shown.value is some(impact) {
    <div class.stale={impact.letters != letters}>
      <ImpactView impact={impact} on.page={@page = value}/>
    </div>
  }
}
