import ../share/samples { Word, spelled }
import ../share/slow_models { all_splits }

test "a code clashes if it's made of others, is part of one, or straddles two" {
  expect shortest_clash(["NO", "ICE", "NOICE"], each("NOICE", "ICE")) == "NOICE"
  expect shortest_clash(["RA", "DRY", "RY", "RAD"], "RAD") == "RADRY"
  expect shortest_clash(["AB", "CD", "EF", "A", "BC", "F", "DE"], "DE") == "ABCDEF"
}

test "a code doesn't clash just by being the start of another" {
  expect shortest_clash(["RA", "DRY", "RAD"], "RAD") is none
  expect shortest_clash(["A", "AB", "BB"], "BB") is none  // This race could go on for ever.
}

test "a new code isn't blamed for a clash between others" {
  expect shortest_clash(["NO", "SIG", "NOSIG", "GW"], "GW") is none
}

// The slow model: whether two splits share no cut, and one of them has the new code.
pub fn is_clash(codes: [Text], new_code: Str, text: Str) -> Bool {
  all = all_splits(codes, text)
  all.any(one => {
    one.has(new_code)
      and all.any(other => other != one and not cuts(other).any(at => cuts(one).has(at)))
  })
}

fn cuts(split: [Text]) -> List<Int> {
  List.filled_by(split.size - 1, i => split[..i + 1].sum(code => code.size))
}

pub fn all_texts(max_size: Int) -> List<Text> {
  if max_size == 0 { return [] }
  shorter: List<Text> = [""] + all_texts(max_size - 1)
  shorter.flat_map(text => ["{text}A", "{text}B"])
}

type FewWords = List<Word> where it.size <= 4

test "it agrees with trying every short text" (words: FewWords, word: Word) {
  new_code = spelled(word)
  codes = Set.of(words.map(it => spelled(it)) + [new_code]).keys()
  shortest =
    all_texts(6).filter(text => is_clash(codes, new_code, text)).map(text => text.size).min()
  if shortest_clash(codes, new_code) is some(text) {
    expect is_clash(codes, new_code, text)
    expect if text.size <= 6 { shortest == text.size } else { shortest is none }
  } else {
    expect shortest is none
  }
}
