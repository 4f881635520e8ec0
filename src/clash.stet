// Looks for a remark that nobody has written yet, which a new code would let be read in two ways.
import json { Json }
import time { Date }
import ../share/reading { Reading }
import ../share/shorthand { max_remark_size }
import ../share/splits { Line }
import ./comparison { with_new_code }
import ./effect { Trial }

// `last_day` is the latest log date on which it could happen, if it takes a retired code.
pub data Clash is Json { reading: Reading, last_day: Date? }

// Returns none if the code can't be mistaken for others in a remark of any date.
pub fn future_clash(trial: Trial) -> Clash? {
  if clash_on(trial, none) is some(reading) { return Clash { reading, last_day: none } }

  // An earlier day has every code that a later one has, so the days with a clash come first.
  days = Set.of(trial.after.codes.values().filter_map(code => code.last_day)).keys().sorted()
  count = days.partition_point(day => clash_on(trial, day) is not none)
  last_day = try days[..count].last()
  Clash { reading: clash_on(trial, last_day) else panic("that day has one"), last_day }
}

// The shortest clash in a remark of this day, or with none, among the codes that aren't retired.
fn clash_on(trial: Trial, day: Date?) -> Reading? {
  var book = copy trial.after
  book.codes.retain((_, code) => if day is some(it) {
    code.is_used_on(it)
  } else {
    code.last_day is none
  })

  text = try shortest_clash(book.codes.keys().map(letters => Text(letters)), trial.letters)

  // If no code that's left is retired, any day will do.
  line = Line { book, day: day else time.date(Moment.epoch()), text }
  with_new_code(trial, line, reading.read(line))
}

// ## The search
// This is Sardinas and Patterson's test. It grows two splits that start with different codes. One
// is always ahead by the end of a code, which the other has to cover next. If it ever covers that
// exactly, both splits spell the same text.

// `text` is what the split that's ahead spells, and `overhang` is the end of it that the other
// hasn't reached. `has_new` says whether either uses the new code.
data Race { text: Text, overhang: Text, has_new: Bool }

// Returns the shortest text that has two splits which share no cut, and one of which has the new
// code. `codes` includes that one.
fn shortest_clash(codes: [Text], new_code: Str) -> Text? {
  var races = Heap<Race>(), tried = Set<(Text, Bool)>()
  for race in starts(codes, new_code) { races.push(race, is_shorter) }

  while races.pop(is_shorter) is some(race) {
    if race.overhang.is_empty() {
      if race.has_new { return race.text }
      continue
    }

    // What can follow depends only on these, and the shortest way to get here came first.
    position = (copy race.overhang, race.has_new)
    if tried.has(position) { continue }
    tried.add(position)

    for code in codes {
      next = race.extended(code, is_new: code == new_code) else continue
      if next.text.size <= max_remark_size { races.push(next, is_shorter) }
    }
  }

  none
}

fn is_shorter(a: Race, b: Race) -> Bool { (a.text.size, a.text[..]) < (b.text.size, b.text[..]) }

// Two splits can only part where one code is the start of another.
fn starts(codes: [Text], new_code: Str) -> List<Race> {
  var races = List<Race>()
  for long in codes {
    for short in codes {
      overhang = long.strip_prefix(short) else continue
      has_new = long == new_code or short == new_code
      if not overhang.is_empty() { races.push(Race { text: long, overhang, has_new }) }
    }
  }

  races
}

// Adds a code to the split that's behind, or returns none if it doesn't fit the text.
fn Race.extended(self, code: Str, is_new: Bool) -> Race? {
  has_new = @has_new or is_new
  if @overhang.strip_prefix(code) is some(rest) {
    return Race { text: @text, overhang: rest, has_new }
  }

  beyond = try code.strip_prefix(@overhang)
  Race { text: @text + beyond, overhang: beyond, has_new }
}
