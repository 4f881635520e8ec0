// Why `Line.splits` is right. None of this runs.
part of splits

spec fn Line.is_split_from(self, at: Int, codes: [Text]) -> Bool {
  0 <= at <= @text.size
    and codes.flat_map(code => code.bytes) == @text.bytes[at..]
    and every code in codes { @book.has(code, @day) }
}

// Whether some codes lead from `at` to the end of the text.
spec fn Line.can_finish(self, at: Int) -> Bool {
  require 0 <= at <= @text.size
  decreases @text.size - at

  at == @text.size
    or any end in at + 1..=@text.size { @book.has(@text[at..end], @day) and @can_finish(end) }
}

// Whether a split of the text from `at` on can start with a code of this size.
spec fn Line.is_step(self, at: Int, size: Int) -> Bool {
  end = at + size
  0 <= at < end <= @text.size and @book.has(@text[at..end], @day) and @can_finish(end)
}

// Whether `found` has the shortest and the longest step from `at`, of those below some size.
spec fn Line.is_choice(self, at: Int, found: Choice?, below: Int) -> Bool {
  choice = found else return every size in 0..below { not @is_step(at, size) }
  @is_step(at, choice.shortest)
    and @is_step(at, choice.longest)
    and choice.shortest <= choice.longest < below
    and every size in 0..below {
      if @is_step(at, size) { choice.shortest <= size <= choice.longest }
    }
}

spec fn Line.are_choices(self, choices: [Choice?], from: Size) -> Bool {
  choices.size == @text.size
    and every at in from..@text.size { @is_choice(at, choices[at], below: max_code_size + 1) }
}

spec fn always_takes(choices: [Choice?], at: Int, preference: Preference, codes: [Text]) -> Bool {
  first = codes.first() else return true
  choices.get(at) is some(some(choice))
    and first.size == choice.size(preference)
    and always_takes(choices, at + first.size, preference, codes[1..])
}

proof fn first_code(line: Line, at: Int, codes: [Text]) {
  require line.is_split_from(at, codes), codes.size > 0
  claim line.is_split_from(at + codes[0].size, codes[1..])
  claim codes[0].size > 0 and codes[0] == line.text[at..at + codes[0].size]

  prove line.text.bytes[at..] == codes[0].bytes + codes[1..].flat_map(code => code.bytes)
}

proof fn split_finishes(line: Line, at: Int, codes: [Text]) {
  claim if line.is_split_from(at, codes) { line.can_finish(at) }

  if line.is_split_from(at, codes) and codes.size > 0 {
    first_code(line, at, codes)
    split_finishes(line, at + codes[0].size, codes[1..])
  }
}

// Any split's first code is between the shortest and the longest, so if those are the same, it's
// that one. The same then goes for the rest.
proof fn no_other_split(line: Line, choices: [Choice?], at: Int, found: [Text], other: [Text]) {
  require line.are_choices(choices, from: 0)
  require line.is_split_from(at, found), line.is_split_from(at, other)
  require always_takes(choices, at, :shortest, found), always_takes(choices, at, :longest, found)
  claim other == found

  if found.size > 0 { first_code(line, at, found) }
  if other.size > 0 {
    first_code(line, at, other)
    end = at + other[0].size
    split_finishes(line, end, other[1..])

    // The other split's first code is a step too, and there's only one.
    prove line.is_step(at, other[0].size)
    prove found.size > 0 and other[0] == found[0]
    no_other_split(line, choices, end, found[1..], other[1..])
  }
}

// Whether the start is marked, and so is the end of each step from a marked place.
pub spec fn Line.has_every_cut(self, is_cut: [Bool]) -> Bool {
  is_cut.size > 0 and is_cut[0] and every end in 1..is_cut.size {
    every at in 0..end {
      if is_cut[at] and @is_step(at, end - at) { is_cut[end] }
    }
  }
}

// A split that starts at a marked place is at another after any number of its codes.
proof fn stays_on_cuts(line: Line, is_cut: [Bool], at: Int, codes: [Text], count: Size) {
  require is_cut.size == line.text.size + 1, line.has_every_cut(is_cut)
  require line.is_split_from(at, codes), is_cut[at], count <= codes.size
  claim is_cut.get(at + codes[..count].flat_map(code => code.bytes).size) == true

  if count > 0 {
    first_code(line, at, codes)
    end = at + codes[0].size
    split_finishes(line, end, codes[1..])
    prove line.is_step(at, end - at) and is_cut[end]
    stays_on_cuts(line, is_cut, end, codes[1..], count - 1)
    prove codes[..count] == [codes[0]] + codes[1..][..count - 1]
  }
}

// Each code of a split is between two marked places.
pub proof fn is_between_cuts(line: Line, is_cut: [Bool], codes: [Text], i: Size) {
  require is_cut.size == line.text.size + 1, line.has_every_cut(is_cut)
  require line.is_split(codes), i < codes.size

  spec at = codes[..i].flat_map(code => code.bytes).size
  claim is_cut.get(at) == true and is_cut.get(at + codes[i].size) == true

  stays_on_cuts(line, is_cut, 0, codes, i)
  stays_on_cuts(line, is_cut, 0, codes, i + 1)
  prove codes[..i + 1] == codes[..i] + [codes[i]]
}
