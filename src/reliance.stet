// Which codes a remark relies on. That's what stops the chief from giving one a different meaning.
import ../share/shorthand { Letters }
import ../share/splits { Line }

pub spec fn has_no_split(line: Line) -> Bool {
  every codes: List<Text> { not line.is_split(codes) }
}

pub spec fn is_in_a_split(line: Line, letters: Letters) -> Bool {
  any codes: List<Text> { line.is_split(codes) and codes.has(letters) }
}

// A remark that can't be split yet relies on every code whose letters it has, since any of them may
// be part of its reading once the gap is filled.
pub spec fn is_relied_on(line: Line, letters: Letters) -> Bool {
  is_there = line.book.has(letters, line.day) and line.text.contains(letters)
  is_in_a_split(line, letters) or (has_no_split(line) and is_there)
}

pub fn relies_on(line: Line, letters: Letters) -> Bool {
  claim result == is_relied_on(line, letters)

  split_with(line, letters) is not none
    or (line.text.contains(letters)
      and line.book.has(letters, line.day)
      and some_split(line) is none)
}

// All the codes for which `relies_on` is true, found without trying the whole book.
pub fn codes_relied_on(line: Line) -> Set<Text> {
  claim every letters: Letters {
    if is_relied_on(line, letters) { result.has(letters) }
  }

  all = line.splits()
  if all is :one(codes) { return Set.of(codes) }

  is_cut = line.cuts()
  var found = Set<Text>()
  for at in 0..line.text.size {
    invariant every start in 0..at {
      every end in line.code_ends(start) {
        if all is :no_split or (is_cut[start] and is_cut[end]) { found.has(line.text[start..end]) }
      }
    }

    spec earlier = found
    ends = line.code_ends(at)
    for done, end in ends {
      invariant every it in earlier { found.has(it) }
      invariant every it in ends[..done] {
        if all is :no_split or (is_cut[at] and is_cut[it]) { found.has(line.text[at..it]) }
      }

      if all is :no_split or (is_cut[at] and is_cut[end]) { found.add(line.text[at..end]) }
    }
  }

  prove every letters: Letters {
    if is_relied_on(line, letters) { found.has(letters) }
  } by {
    if is_relied_on(line, letters) { has_a_place(line, is_cut, letters) }
  }

  found
}

// Finds a split that has this code. It looks at every split, and not just the two that are shown.
pub fn split_with(line: Line, letters: Letters) -> List<Text>? {
  claim if result is some(codes) {
    line.is_split(codes) and codes.has(letters)
  } else {
    every codes: List<Text> { not (line.is_split(codes) and codes.has(letters)) }
  }

  if not line.text.contains(letters) {
    prove every codes: List<Text> { not (line.is_split(codes) and codes.has(letters)) } by {
      if line.is_split(codes) and codes.find(letters) is some(i) {
        fits_where_used(line, letters, codes, i)
      }
    }

    return none
  }

  // Splitting both sides is slow, so that's left for a place where it will work.
  is_cut = line.cuts()
  for at in 0..line.text.size {
    // No split has the code at an earlier place.
    invariant every earlier in 0..at {
      not fits_cuts(is_cut, letters, earlier) or is_ruled_out(line, letters, earlier)
    }

    if not fits_cuts(is_cut, letters, at) { continue }
    if split_around(line, letters, at) is some(codes) { return codes }
  }

  prove every codes: List<Text> { not (line.is_split(codes) and codes.has(letters)) } by {
    if line.is_split(codes) and codes.find(letters) is some(i) {
      fits_where_used(line, letters, codes, i)
      splits.is_between_cuts(line, is_cut, codes, i)
    }
  }

  none
}

fn fits_cuts(is_cut: [Bool], letters: Letters, at: Size) -> Bool {
  is_cut.get(at) == true and is_cut.get(at + letters.size) == true
}

// Finds a split that has this code at this place.
fn split_around(line: Line, letters: Letters, at: Size) -> List<Text>? {
  claim if result is some(codes) {
    line.is_split(codes) and codes.has(letters)
  } else {
    is_ruled_out(line, letters, at)
  }

  end = at + letters.size
  if end > line.text.size or line.text[at..end] != letters { return none }
  if not line.book.has(letters, line.day) { return none }
  left = try some_split(line.part(0, at))
  right = try some_split(line.part(end, line.text.size))
  left + [Text(letters)] + right
}

fn some_split(line: Line) -> List<Text>? {
  claim if result is some(codes) { line.is_split(codes) } else { has_no_split(line) }

  match line.splits() {
    :no_split => none
    :one(codes) | :several(codes, _) => codes
  }
}

// ## The proof

spec fn is_ruled_out(line: Line, letters: Letters, at: Size) -> Bool {
  end = at + letters.size
  end > line.text.size
    or line.text[at..end] != letters
    or not line.book.has(letters, line.day)
    or has_no_split(line.part(0, at))
    or has_no_split(line.part(end, line.text.size))
}

// The codes before and after one in a split are splits of the text on each side of it.
proof fn fits_where_used(line: Line, letters: Letters, codes: [Text], i: Size) {
  require line.is_split(codes), i < codes.size, codes[i] == letters

  spec left = codes[..i].flat_map(code => code.bytes)
  claim left.size < line.text.size and not is_ruled_out(line, letters, left.size)
  claim line.text.contains(letters)

  // Cut the split around that code, and then the text in the same places.
  prove codes == codes[..i] + [codes[i]] + codes[i + 1..]
  prove line.text.bytes == left + letters.bytes + codes[i + 1..].flat_map(code => code.bytes)
  prove line.text.bytes[left.size..left.size + letters.size] == letters.bytes
  prove line.part(0, left.size).is_split(codes[..i])
  prove line.part(left.size + letters.size, line.text.size).is_split(codes[i + 1..])
}

// A code that's relied on is somewhere in the text, and between two cuts if there's any split.
proof fn has_a_place(line: Line, is_cut: [Bool], letters: Letters) {
  require is_cut.size == line.text.size + 1, line.has_every_cut(is_cut)
  require is_relied_on(line, letters)
  claim line.book.has(letters, line.day) and any at in 0..=line.text.size - letters.size {
    line.text[at..at + letters.size] == letters
      and (has_no_split(line) or fits_cuts(is_cut, letters, at))
  }

  prove every codes: List<Text> {
    if line.is_split(codes) and codes.has(letters) {
      any at in 0..=line.text.size - letters.size {
        line.text[at..at + letters.size] == letters and fits_cuts(is_cut, letters, at)
      }
    }
  } by {
    if line.is_split(codes) and codes.find(letters) is some(i) {
      splits.is_between_cuts(line, is_cut, codes, i)
    }
  }
}
