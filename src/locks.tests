// Whatever people do, in any number of steps, a meaning that a remark has relied on stays.
import server/scenarios
import ../share/slow_models { relied_on }
import ./codes
import ./main { play }
import ./testing/actions { reword_as }
import ./testing/lookups { whole_log }
import ./testing/steps { Long, Short, Step, crew_with }

with scenarios

type Steps = List<Step> where it.size <= 20

// The run tries to reword every code after each step, so it has no step for that.
fn is_lock_step(step: Step) -> Bool {
  step is :save(_, _, _)
    | :correct(_, _, _)
    | :delete(_)
    | :add(_)
    | :bring_back(_)
    | :retire(_, _)
    | :insist_on_last_day(_, _)
    | :remove(_)
    | :restart
}

test "a meaning is locked just when a saved remark has ever relied on it" (
  first_code: Short,
  first_remark: Long,
  drawn: Steps,
) {
  set_time_limit(2m)
  play(() => {
    crew = crew_with([])
    opening: List<Step> = [:add(first_code), :save(:chief, first_remark, 2)]
    var promised = Map<Text, Text>()
    for number, step in opening + drawn.filter(is_lock_step).map(it => it.shortened()) {
      before = crew.chief.send(Server.codes.whole_book())
      was_taken = crew.attempt(step)
      if step is :remove(code) and code.letters(before) is some(letters) {
        expect was_taken == (before.codes.has(letters) and not promised.has(letters))
      }

      book = crew.chief.send(Server.codes.whole_book())
      for remark in whole_log(crew.chief) {
        for letters in relied_on(book, remark.text, remark.logged_on) {
          _ = promised.get_or_insert(letters, book.codes[letters].meaning)
        }
      }

      for letters, meaning in promised { expect book.codes.get(letters)?.meaning == meaning }
      for letters, _ in book.codes {
        if promised.has(letters) {
          expect reword_as(crew.chief, letters, "meaning {number}") fails e and e.kind is :invalid
        } else {
          reword_as(crew.chief, letters, "meaning {number}")
        }
      }
    }
  })
}
