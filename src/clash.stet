// Looks for a remark that nobody has written yet, which a new code would let be read in two ways.
//
// This is Sardinas and Patterson's test. It grows two splits that start with different codes. One
// is always ahead by the end of a code, which the other has to cover next. If it ever covers that
// exactly, both splits spell the same text.
import ../share/shorthand { max_remark_size }

// `text` is what the split that's ahead spells, and `overhang` is the end of it that the other
// hasn't reached. `has_new` says whether either uses the new code.
data Race { text: Text, overhang: Text, has_new: Bool }

// Returns the shortest text that has two splits which share no cut, and one of which has the new
// code. `codes` includes that one.
pub fn shortest_clash(codes: [Text], new_code: Str) -> Text? {
  var races = Heap<Race>(), tried = Set<(Text, Bool)>()
  for race in starts(codes, new_code) { races.push(race, is_shorter) }

  while races.pop(is_shorter) is some(race) {
    if race.overhang.is_empty() {
      if race.has_new { return race.text }
      continue
    }

    // What can follow depends only on these, and the shortest way to get here came first.
    position = (copy race.overhang, race.has_new)
    if tried.has(position) { continue }
    tried.add(position)

    for code in codes {
      next = race.extended(code, is_new: code == new_code) else continue
      if next.text.size <= max_remark_size { races.push(next, is_shorter) }
    }
  }

  none
}

fn is_shorter(a: Race, b: Race) -> Bool { (a.text.size, a.text[..]) < (b.text.size, b.text[..]) }

// Two splits can only part where one code is the start of another.
fn starts(codes: [Text], new_code: Str) -> List<Race> {
  var races = List<Race>()
  for long in codes {
    for short in codes {
      overhang = long.strip_prefix(short) else continue
      has_new = long == new_code or short == new_code
      if not overhang.is_empty() { races.push(Race { text: long, overhang, has_new }) }
    }
  }

  races
}

// Adds a code to the split that's behind, or returns none if it doesn't fit the text.
fn Race.extended(self, code: Str, is_new: Bool) -> Race? {
  has_new = @has_new or is_new
  if @overhang.strip_prefix(code) is some(rest) {
    return Race { text: @text, overhang: rest, has_new }
  }

  beyond = try code.strip_prefix(@overhang)
  Race { text: @text + beyond, overhang: beyond, has_new }
}
