// How a remark reads: its splits, spelled out with what each code means.
import json { Json }
import ./book { Code }
import ./splits { Line }

pub table Verdict | label: Str {
  clear           | "Clear"
  settled         | "Settled"
  ambiguous       | "Ambiguous"
  unexplained     | "Unexplained"
}

// A piece that has no code is a gap, which nothing in the book explains.
pub data Piece is Json { letters: Text, code: Code? }

pub type Reading =
  | clear(pieces: List<Piece>)
  | settled(chosen: List<Piece>, other: List<Piece>)
  | ambiguous(first: List<Piece>, second: List<Piece>, has_more: Bool)
  | unexplained(nearest: List<Piece>)

pub Reading is Json

pub table Reading.verdict(self) -> Verdict {
  :clear(_)           => :clear
  :settled(_, _)      => :settled
  :ambiguous(_, _, _) => :ambiguous
  :unexplained(_)     => :unexplained
}

// The brief's rule, which mentions nothing of how splits are found. Splits alone don't tell a
// settled remark from an ambiguous one.
pub spec fn is_verdict(line: Line, verdict: Verdict) -> Bool {
  match verdict {
    :unexplained => every codes: List<Text> { not line.is_split(codes) }
    :clear => any only: List<Text> {
      every codes: List<Text> { line.is_split(codes) == (codes == only) }
    }
    :ambiguous | :settled => any first: List<Text> {
      any second: List<Text> {
        line.is_split(first) and line.is_split(second) and first != second
      }
    }
  }
}

pub proof fn has_one_verdict(line: Line, one: Verdict, other: Verdict) {
  require is_verdict(line, one), is_verdict(line, other)
  require (one is :settled) == (other is :settled)
  claim one == other
}

// Whether these pieces are a split, and each has what the book says of its letters.
pub spec fn is_spelled_out(line: Line, pieces: [Piece]) -> Bool {
  line.is_split(pieces.map(piece => piece.letters))
    and every piece in pieces { piece.code == line.book.codes.get(piece.letters) }
}

// This says nothing of an unexplained remark's nearest reading, or of `has_more`.
pub spec fn is_reading(line: Line, shown: Reading) -> Bool {
  is_verdict(line, shown.verdict()) and match shown {
    :clear(pieces) => is_spelled_out(line, pieces)
    :ambiguous(first, second, _) | :settled(first, second) =>
      is_spelled_out(line, first) and is_spelled_out(line, second) and first != second
    :unexplained(_) => true
  }
}

// This is quicker than `read`, for going through the whole log.
pub fn verdict_of(line: Line) -> Verdict {
  claim is_verdict(line, result) and result is not :settled

  match line.splits() {
    :no_split => :unexplained
    :one(_) => :clear
    :several(_, _) => :ambiguous
  }
}

pub fn read(line: Line) -> Reading {
  claim result.verdict() == verdict_of(line)
  claim is_reading(line, result)

  match line.splits() {
    :no_split => :unexplained(nearest_split(line))
    :one(codes) => :clear(spell_out(line, codes))
    :several(first, second) =>
      :ambiguous(spell_out(line, first), spell_out(line, second), has_third_split(line))
  }
}

// How it reads once these codes are chosen, or none if they can't be.
pub fn settle(line: Line, codes: [Text]) -> Reading? {
  claim (result is not none) == line.is_one_of_several(codes)
  claim if result is some(shown) { is_reading(line, shown) and is_settled_as(shown, codes) }

  other = try line.rival_of(codes)
  :settled(spell_out(line, codes), spell_out(line, other))
}

pub spec fn is_settled_as(shown: Reading, codes: [Text]) -> Bool {
  shown is :settled(chosen, _) and chosen.map(piece => piece.letters) == codes
}

pub fn spell_out(line: Line, codes: [Text]) -> List<Piece> {
  claim result.map(piece => piece.letters) == codes
  claim every piece in result { piece.code == line.book.codes.get(piece.letters) }

  codes.map(letters => Piece { letters, code: line.book.codes.get(letters) })
}

fn has_third_split(line: Line) -> Bool {
  // How many splits the text has from each place on, counted up to three.
  var counts = List.filled(line.text.size, 0) + [1]
  for at in reverse 0..line.text.size {
    counts[at] = min(3, line.code_ends(at).sum(end => counts[end]))
  }

  counts[0] == 3
}

// Explains as many characters as it can, with as few pieces as it can.
fn nearest_split(line: Line) -> List<Piece> {
  size = line.text.size
  var plans = List.filled(size + 1, Plan { end: size })
  for at in reverse 0..size { plans[at] = best_plan(line, plans, at) }

  var pieces = List<Piece>(), start: Size = 0
  while start < size {
    Plan { end, is_gap, .. } = plans[start]
    letters = line.text[start..end]
    pieces.push(Piece { letters, code: if is_gap { none } else { line.book.codes.get(letters) } })
    start = end
  }

  pieces
}

// The best way to read the text from one place on. `end` and `is_gap` describe its first piece.
data Plan { end: Size, is_gap: Bool = false, unexplained: Int = 0, pieces: Int = 0 }

fn best_plan(line: Line, plans: [Plan], at: Size) -> Plan {
  // A character that's skipped joins the gap that follows it, if there is one.
  next = plans[at + 1]
  var best = if next.is_gap {
    copy next
  } else {
    Plan { ..next, end: at + 1, is_gap: true, pieces: next.pieces + 1 }
  }

  best.unexplained += 1

  for end in line.code_ends(at) {
    plan = Plan { end, unexplained: plans[end].unexplained, pieces: plans[end].pieces + 1 }
    if (plan.unexplained, plan.pieces) <= (best.unexplained, best.pieces) { best = plan }
  }

  best
}

// As in "balloon · released · [XQ?]".
pub fn in_words(pieces: [Piece]) -> Text {
  pieces.map(piece => Text(piece.code?.meaning else "[{piece.letters}?]")).join(" · ")
}

// The same for a whole reading, which is both of an ambiguous remark's.
pub fn Reading.in_words(self) -> Text {
  match self {
    :clear(pieces) | :settled(pieces, _) | :unexplained(pieces) => in_words(pieces)
    :ambiguous(first, second, _) => in_words(first + second)
  }
}

pub fn gaps(pieces: [Piece]) -> List<Text> {
  pieces.filter(piece => piece.code is none).map(piece => piece.letters)
}
