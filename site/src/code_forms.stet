// The chief's buttons for one code, and the dialogs that they open.
import calls { Seen }
import editing { Draft }
import icons { Icon }
import locale
import time { Date }
import widgets/dialog { Dialog }
import ../../share/book { Code, Topic }
import ../../share/shorthand { Letters }
import ../../src/revisions { CodeVersion, Confirmation, SeenCode, Wording }
import ../../src/state { Reliance }
import ./layout { Field }
import ./today

// A correction goes by the code as it was when its form was opened, whatever has come since.
type Task = editing | retiring | correcting(CodeVersion, last_day: Date)

pub view ChiefsButtons(letters: Letters, code: Code, reliance: Reliance, seen: CodeVersion) {
  live decision =
    calls.deciding_on(SeenCode { letters, meaning: code.meaning, last_day: code.last_day })
  var open: Task? = none

  fn remove() {
    if await dialog.confirm(
      "Remove {letters} from the book?",
      accept: "Remove it",
      is_destructive: true,
    ) {
      await Server.revisions.remove(@decision.seen)
    }
  }

  <div class="row">
    <button on.click={@open = :editing}><Icon name={icons.pencil}/>"Edit"</button>
    if code.last_day is some(day) {
      <button on.click={@open = :correcting(seen, day)}>
        <Icon name={icons.calendar}/>"Correct last day"
      </button>
    } else {
      <button on.click={@open = :retiring}><Icon name={icons.archive}/>"Retire"</button>
    }
    if reliance is :unused {
      <button class="ghost" on.click={await remove()}><Icon name={icons.trash}/>"Remove"</button>
    }
  </div>
  if @open is some(:editing) {
    <Dialog aria-label="Edit {letters}" on.close={@open = none}>
      <WordingForm letters={letters} code={code} reliance={reliance} on.close={@open = none}/>
    </Dialog>
  } else if @open is some(:retiring) {
    <Dialog aria-label="Retire {letters}" on.close={@open = none}>
      <RetireForm seen={@decision.seen} reliance={reliance} on.close={@open = none}/>
    </Dialog>
  } else if @open is some(:correcting(opened, day)) {
    <Dialog aria-label="Correct the last day of {letters}" on.close={@open = none}>
      <LastDayForm seen={opened} present={day} reliance={reliance} on.close={@open = none}/>
    </Dialog>
  }
}

view WordingForm(letters: Letters, code: Code, reliance: Reliance, on.close) {
  live is_locked = reliance is not :unused
  var draft = Draft.of(Wording { meaning: code.meaning, topic: code.topic })

  // A remark may come to rely on the code while a new meaning is being typed.
  task put_back_meaning {
    run while @is_locked
    @draft.meaning.set(code.meaning)
  }

  <form
    edits={edit @draft}
    key={letters}
    on.submit={
      await Server.revisions.reword(letters, form)
      on.close()
    }
  >
    <h2>"Edit {letters}"</h2>
    <Field label="Meaning" value={edit @draft.meaning} required readonly={@is_locked}/>
    if reliance is :current(_) {
      <p class="muted">"A saved remark relies on this meaning, so only the topic can change."</p>
    } else if reliance is :ended {
      <p class="muted">"A remark once relied on this meaning, so only the topic can change."</p>
    }
    <label>
      "Topic"
      <select value={edit @draft.topic}>
        for topic in Topic.all { <option value={topic.name}>{topic.label}</option> }
      </select>
    </label>
    <footer>
      <button type="button" on.click={on.close()}>"Cancel"</button>
      <button class="primary">"Save"</button>
    </footer>
  </form>
}

view RetireForm(seen: Seen<SeenCode>, reliance: Reliance, on.close) {
  <form
    on.submit={
      await Server.revisions.retire(seen, form)
      on.close()
    }
  >
    <h2>"Retire {seen.value.letters}"</h2>
    <p>
      "It will go on reading remarks that are dated up to its last day, so no saved remark will change."
    </p>
    <LastDayField suggested={today.date} reliance={reliance}/>
    <footer>
      <button type="button" on.click={on.close()}>"Cancel"</button>
      <button class="primary">"Retire it"</button>
    </footer>
  </form>
}

view LastDayForm(seen: CodeVersion, present: Date, reliance: Reliance, on.close) {
  // The day is sent first, so that the chief isn't asked about one that would be refused anyway.
  fn save(last_day: Date) {
    // allow(unchecked-edit): `seen` is from when the form was opened, and no refresh changes it.
    opened = Seen.of(seen)
    await Server.revisions.correct_last_day(opened, last_day) catch e {
      if e.code != "unconfirmed" { fail e }
      asked = await Server.revisions.reach_of(seen.letters, last_day)
      if asked is some(it) and not await ask_to_confirm(it) { return }
      await Server.revisions.correct_last_day(opened, last_day, asked)
    }

    await on.close()
  }

  // allow(unchecked-edit): the save is refused if the last day has changed since `seen`.
  <form on.submit={await save(form)}>
    <h2>"Correct the last day of {seen.letters}"</h2>
    <p>"It will stay retired, and read remarks that are dated up to this day."</p>
    <LastDayField suggested={present} reliance={reliance}/>
    <footer>
      <button type="button" on.click={on.close()}>"Cancel"</button>
      <button class="primary">"Save"</button>
    </footer>
  </form>
}

fn ask_to_confirm(asked: Confirmation) -> Bool {
  count = asked.explained + asked.ambiguous + asked.unexplained
  latest_day = locale.date(asked.latest_day)
  await dialog.confirm(
    "Make {remarks(count)} rely on {asked.letters}, with {locale.date(asked.last_day)} as its last day?",
    detail: "{remarks(asked.explained)} would be explained. "
      + "{remarks(asked.ambiguous)} would become ambiguous. "
      + "{remarks(asked.unexplained)} would stay unexplained. "
      + "The latest is {asked.latest_text}, from {latest_day}, "
      + "so the last day couldn't then go back before {latest_day}.",
    accept: "Confirm",
  )
}

fn remarks(count: Int) -> Text { count.with_noun("remark", "remarks") }

view LastDayField(suggested: Date, reliance: Reliance) {
  <Field label="Last day (UTC)" name="last_day" type="date" value="{suggested}" required/>
  if reliance is :current(day) {
    <p class="muted">"The latest remark that relies on it is from {locale.date(day)}."</p>
  }
}
