// The desk's form, which reads a remark as it's typed, and saves it.
import drafts
import editing { Draft }
import widgets/toasts
import ../../share/book { Book }
import ../../share/shorthand
import ../../src/remarks { NewEntry }
import ./desk_choice { Dropped, ReadingAndChoice }
import ./desk_date { log_date }
import ./layout { Field }
import ./welcome { Sonde }

pub view Reader(book: Book) {
  var draft =
    Draft<NewEntry>.blank().preset((edit entry) => entry.logged_on.set(desk_date.suggested))
  live date = log_date(@draft.logged_on.value(), on.move_on: @draft.logged_on.set(value))
  var dropped: Dropped? = none

  <form
    class="reader"
    edits={edit @draft}
    key={1}
    on.submit={
      (text, logged_on) = (shorthand.tidy(@draft.text.text()), @date.day)
      _ = await Server.remarks.save(form)
      toasts.show("{text} is in the log.", kind: :success)
      @date.start_after(logged_on)
      @dropped = none
      form.reset()
      Window.focus("remark")
    }
  >
    <div class="sky">
      <Sonde class="drifting"/>
      <h1>"What does the log say?"</h1>
      <div>
        <input
          id="remark"
          class="shorthand"
          aria-label="Remark"
          placeholder="Type a remark"
          value={edit @draft.text}
          required
          autofocus
          autocomplete="off"
          autocapitalize="characters"
          spellcheck="false"
        />
      </div>
    </div>
    <ReadingAndChoice
      book={book}
      typed={@draft.text.text()}
      date={@date}
      choice={edit @draft.choice}
      dropped={edit @dropped}
    />
    <div class="details">
      <Field
        label="Log date (UTC)"
        type="date"
        required
        value={edit @draft.logged_on}
        on.input={@date.mark_as_typed()}
      />
      <Field
        label="Flight or note"
        placeholder="Optional"
        value={edit @draft.note}
        autocomplete="off"
      />
      <button class="primary">"Save to the log"</button>
    </div>
    <div class="kept"><drafts.Autosave name="remark"/></div>
  </form>
}
