// The dialog in which someone picks one of an ambiguous remark's readings.
import icons { Icon }
import time { Date }
import widgets/dialog { Dialog }
import ../../share/book { Book }
import ../../share/forks { Fork, next_fork }
import ../../share/reading
import ../../share/shorthand { RemarkText }
import ../../share/splits { Line }
import ./readings { Split }

// Give it a key, so that it starts over if the text changes.
pub view ReadingPicker(book: Book, day: Date, text: RemarkText, on.pick: List<Text>, on.close) {
  // The codes so far, after each step.
  var steps: List<List<Text>> = []
  live fork = next_fork(Line { book, day, text }, @steps.last() else [])
  live has_many = reading.read(Line { book, day, text }) is :ambiguous(_, _, true)

  <Dialog class="picker" aria-label="Which reading was meant?" on.close={on.close()}>
    <div class="stack">
      <h2>"Which reading was meant?"</h2>
      if @has_many {
        <p class="muted">"It has more than two. Pick each next code until yours is shown below."</p>
      }
      if @fork is some(fork) {
        if @has_many {
          <div class="options">
            <button
              type="button"
              class="ghost"
              aria-label="Undo the last code"
              disabled={@steps.is_empty()}
              on.click={_ = @steps.pop()}
            >
              <Icon name={icons.undo_2}/>
            </button>
            for code in fork.options {
              <button
                type="button"
                aria-label="Next code {code}"
                on.click={@steps.push(fork.before + [code])}
              >
                <code>{code}</code><small>{book.codes[code].meaning}</small>
              </button>
            }
            if fork.options.is_empty() { <span class="muted">"That leaves one reading."</span> }
          </div>
          <Progress text={text} fork={fork}/>
        }
        for i, codes in fork.examples key i {
          <div class="example">
            <Split pieces={reading.spell_out(Line { book, day, text }, codes)}/>
            <button type="button" aria-label="Choose {codes.join(" ")}" on.click={on.pick(codes)}>
              "Choose this"
            </button>
          </div>
        }
      } else {
        <p class="alert warning">"The code book has changed, and it can't be read that way now."</p>
      }
      <div class="row">
        <button type="button" class="end" on.click={on.close()}>"Cancel"</button>
      </div>
    </div>
  </Dialog>
}

// The codes so far, and then the letters that are left.
view Progress(text: Str, fork: Fork) {
  <p class="progress shorthand" aria-live="polite">
    <strong>{fork.before.join(" ")}</strong>
    " "
    <span class="muted">{text[fork.before.sum(code => code.size)..]}</span>
  </p>
}
