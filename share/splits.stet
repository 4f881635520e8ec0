// Splits a remark into codes. The server and the page both read remarks with this.
part split_proofs

import time { Date }
import ./book { Book }
import ./shorthand { max_code_size }

// Some shorthand, with the book and the day that say which codes it may have.
pub data Line { book: read Book, day: Date, text: Str } where text.is_ascii()

pub fn Line.part(self, from: Size, to: Size) -> Line { Line { ..self, text: @text[from..to] } }

// A split is a list of codes that, run together, are exactly the text.
pub spec fn Line.is_split(self, codes: [Text]) -> Bool {
  codes.flat_map(code => code.bytes) == @text.bytes
    and every code in codes { @book.has(code, @day) }
}

pub type Splits = no_split | one(List<Text>) | several(List<Text>, List<Text>)

// This finds the split that always takes the shortest code it can, and the one that always takes
// the longest. They part wherever there's a choice, so if they're the same, there's no other.
pub fn Line.splits(self) -> Splits {
  claim match result {
    :no_split => every codes: List<Text> { not @is_split(codes) }
    :one(only) => every codes: List<Text> { @is_split(codes) == (codes == only) }
    :several(first, second) => @is_split(first) and @is_split(second) and first != second
  }

  choices = @find_choices()
  if choices.first() is some(none) {
    prove every codes: List<Text> { not @is_split(codes) } by { split_finishes(self, 0, codes) }
    return :no_split
  }

  (short, long) = (@follow(choices, 0, :shortest), @follow(choices, 0, :longest))
  if short != long { return :several(short, long) }

  prove every codes: List<Text> {
    if @is_split(codes) { codes == short }
  } by {
    no_other_split(self, choices, 0, short, codes)
  }

  :one(short)
}

// Whether the text can be settled as these codes, which takes another split besides them.
pub spec fn Line.is_one_of_several(self, codes: [Text]) -> Bool {
  @is_split(codes) and any other: List<Text> { @is_split(other) and other != codes }
}

// Finds a split other than this one. It's none if there's no other, or if this isn't a split.
pub fn Line.rival_of(self, codes: [Text]) -> List<Text>? {
  claim (result is not none) == @is_one_of_several(codes)
  claim if result is some(other) { @is_split(other) and other != codes }

  if codes.flat_map(code => code.bytes) != @text.bytes { return none }
  if not codes.all(code => @book.has(code, @day)) { return none }
  :several(first, second) = @splits() else return none
  if first == codes { second } else { first }
}

// Where each code that starts at `at` ends, whether or not the rest can be split.
pub fn Line.code_ends(self, at: Size) -> List<Size> {
  claim every end in result { at < end <= @text.size }
  claim every end in at + 1..=@text.size {
    if @book.has(@text[at..end], @day) { result.has(end) }
  }

  var ends = List<Size>()
  for end in at + 1..=min(at + max_code_size, @text.size) {
    if @book.has(@text[at..end], @day) { ends.push(end) }
  }

  ends
}

// Has an item for each place from the text's start to its end. It's true at the start, and wherever
// a code ends in any split. So a code that's between two such places is in a split.
pub fn Line.cuts(self) -> List<Bool> {
  claim result.size == @text.size + 1 and @has_every_cut(result)

  choices = @find_choices()
  var is_cut: List<Bool> = [true]
  for end in 1..=@text.size {
    invariant is_cut.size == end and @has_every_cut(is_cut)

    can_go_on = end == @text.size or choices[end] is not none
    is_cut.push(can_go_on and @follows_a_cut(is_cut, end))
  }

  is_cut
}

// Whether a code leads to `end` from an earlier cut.
fn Line.follows_a_cut(self, is_cut: [Bool], end: Size) -> Bool {
  proved require is_cut.size == end <= @text.size
  claim result == any at in 0..end { is_cut[at] and @book.has(@text[at..end], @day) }

  for at in max(0, end - max_code_size)..end {
    if is_cut[at] and @book.has(@text[at..end], @day) { return true }
  }

  false
}

type CodeSize = Int where 1 <= it <= max_code_size

// The sizes of the shortest and the longest code that start at one place in the text, and leave a
// rest that can be split too.
data Choice { shortest: CodeSize, longest: CodeSize }

// Has an item for each character. It works from the end, so each place can use the later ones.
fn Line.find_choices(self) -> List<Choice?> {
  claim @are_choices(result, from: 0)

  var choices: List<Choice?> = List.filled(@text.size, none)
  for at in reverse 0..@text.size {
    // The later places are done.
    invariant @are_choices(choices, from: at + 1)

    choices[at] = @find_choice(choices, at)
  }

  choices
}

fn Line.find_choice(self, choices: [Choice?], at: Size) -> Choice? {
  proved require at < @text.size, @are_choices(choices, from: at + 1)
  claim @is_choice(at, result, below: max_code_size + 1)

  var found: Choice? = none
  for size in 1..=min(max_code_size, @text.size - at) {
    invariant @is_choice(at, found, below: size)

    end = at + size
    can_go_on = end == @text.size or choices[end] is not none
    if can_go_on and @book.has(@text[at..end], @day) {
      found = Choice { shortest: found?.shortest else size, longest: size }
    }
  }

  found
}

type Preference = shortest | longest

fn Choice.size(self, preference: Preference) -> CodeSize {
  if preference is :shortest { @shortest } else { @longest }
}

// Splits the text from `at` on.
fn Line.follow(self, choices: [Choice?], at: Size, preference: Preference) -> List<Text> {
  proved require at <= @text.size, @are_choices(choices, from: 0), @can_finish(at)
  claim @is_split_from(at, result) and always_takes(choices, at, preference, result)
  decreases @text.size - at

  if at == @text.size { return [] }
  choice = choices[at] else panic("each choice leaves a rest that can be split")
  end = at + choice.size(preference)

  // allow(deep-input): each call takes at least one character, and a remark has at most 60.
  [Text(@text[at..end])] + @follow(choices, end, preference)
}
