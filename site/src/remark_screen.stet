// One saved remark, which its author or the chief can settle, correct or delete.
import calls
import editing { Draft }
import icons { Icon }
import locale
import router
import widgets/dialog
import widgets/toasts
import ../../share/reading { Reading }
import ../../share/shorthand
import ../../src/codes
import ../../src/effect { Effect }
import ../../src/logbook { Prospect, RemarkPage }
import ../../src/remarks { SavedEntry }
import ./layout { CodeChip, Field, Station }
import ./live_reading { LiveReading }
import ./settling { SavedReading, SettlingCard }

view RemarkScreen(id: Text) at "/log/{id}" in Station {
  live remark = await Server.logbook.one(id)
  live entry = @remark.saved.entry
  var is_correcting = false

  <title>{@entry.text}</title>
  <header>
    <hgroup>
      <h1 class="shorthand">{@entry.text}</h1>
      <p>
        {locale.date(@entry.logged_on, :full)}
        if not @entry.note.is_blank() { " · {@entry.note}" }
      </p>
    </hgroup>
    if @remark.may_change and not @is_correcting {
      <button on.click={@is_correcting = true}><Icon name={icons.pencil}/>"Correct"</button>
      <DeleteButton saved={@remark.saved}/>
    }
  </header>
  if @is_correcting {
    <CorrectionForm
      saved={@remark.saved}
      shown={@remark.reading}
      on.close={@is_correcting = false}
    />
  }
  if @remark.may_change and @remark.reading.verdict() is :ambiguous | :settled {
    // New letters or a new date drop a choice. Stet quotes the reason as its form goes.
    <SettlingCard key={@remark.seen.rewrite_count} remark={@remark} is_correcting={@is_correcting}/>
  } else if not @is_correcting {
    <div class="card stack"><SavedReading remark={@remark}/></div>
  }
  <p class="muted provenance">
    "Saved by {@remark.author} on {locale.moment_date(@remark.saved_at)}."
    if @remark.last_correction is some((by, at)) {
      " Corrected by {by} on {locale.moment_date(at)}."
    }
  </p>
  if not @remark.prospects.is_empty() {
    <Prospects prospects={@remark.prospects} count={@remark.prospect_count}/>
  }
}

view DeleteButton(saved: SavedEntry) {
  live decision = calls.deciding_on(saved)

  fn delete() {
    text = saved.entry.text
    if await dialog.confirm(
      "Delete {text} from the log?",
      accept: "Delete it",
      is_destructive: true,
    ) {
      await Server.remarks.delete(@decision.seen)
      toasts.show("{text} has been deleted.")
      router.replace("/log")
    }
  }

  <button class="ghost" on.click={await delete()}><Icon name={icons.trash}/>"Delete"</button>
}

view CorrectionForm(saved: SavedEntry, shown: Reading, on.close) {
  live book = Server.codes.whole_book()
  var draft = Draft.of(saved.entry)
  live day = @draft.logged_on.value() else saved.entry.logged_on
  live is_rewritten =
    shorthand.tidy(@draft.text.text()) != saved.entry.text or @day != saved.entry.logged_on
  live chosen = if shown is :settled(pieces, _) and not @is_rewritten {
    pieces.map(it => it.letters)
  } else {
    []
  }

  <form
    class="card correction"
    edits={edit @draft}
    key={saved.id}
    on.submit={
      await Server.remarks.correct(saved.id, form)
      on.close()
    }
  >
    <div class="columns">
      <Field
        label="Remark"
        class="shorthand"
        value={edit @draft.text}
        required
        autofocus
        spellcheck="false"
      />
      <Field label="Log date (UTC)" type="date" value={edit @draft.logged_on} required/>
      <Field label="Flight or note" value={edit @draft.note}/>
    </div>
    if shown is :settled(_, _) {
      <p class="alert" class.warning={@is_rewritten} role="status">
        if @is_rewritten {
          "Saving this ends its settlement, and changing it back won't restore that."
        } else {
          "Correcting its letters or its date ends its settlement. Correcting only the note keeps it."
        }
      </p>
      <input type="hidden" name="was_warned" value="true"/>
    }
    if @book is some(book) {
      <LiveReading book={book} day={@day} typed={@draft.text.text()} chosen={@chosen}/>
    }
    <footer>
      <button type="button" on.click={on.close()}>"Cancel"</button>
      <button class="primary">"Save the correction"</button>
    </footer>
  </form>
}

table consequence(effect: Effect) -> Str {
  :makes_clear_ambiguous or :makes_unexplained_ambiguous => "would make it ambiguous"
  :adds_reading       => "would give it another reading"
  :stays_settled      => "would give it another reading, and it would stay settled"
  :explains           => "would explain it"
  :partly_explains    => "would explain part of it"
  :only_locks_meaning => "would explain no more of it, but it would rely on that code"
}

view Prospects(prospects: [Prospect], count: Int) {
  <h2>"Proposals that would change it"</h2>
  <ul class="list prospects">
    for it in prospects key it.proposal.id {
      <li>
        <CodeChip letters={it.proposal.letters} topic={it.proposal.topic}/>
        <div>
          <span>
            <a href="/proposals/{it.proposal.id}">{it.proposal.meaning}</a>
            " {consequence(it.effect)}"
          </span>
        </div>
      </li>
    }
  </ul>
  if count > prospects.size {
    <p><a href="/proposals">"And {(count - prospects.size).with_commas()} more"</a></p>
  }
}
