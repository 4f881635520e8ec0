// Narrows a remark's splits down a code at a time, since there may be too many to list.
import ./splits { Line }

// `before` is the codes up to the next place where splits part, and `options` are those that can
// come there. `examples` are two of the splits that are left. If only one is left, that's in both
// `before` and `examples`, and there are no options.
pub data Fork { before: List<Text>, options: List<Text>, examples: List<List<Text>> }

// `picked` is the first few codes of a split. It returns none if nothing can follow them.
pub fn next_fork(line: Line, picked: [Text]) -> Fork? {
  match after(line, picked).splits() {
    :no_split => none
    :one(rest) => Fork { before: picked + rest, options: [], examples: [picked + rest] }
    :several(short, long) => {
      // These two part at the first place where any do.
      var shared: Size = 0
      while short[shared] == long[shared] { shared += 1 }

      before = picked + short[..shared]
      options = first_codes(after(line, before))
      Fork { before, options, examples: [picked + short, picked + long] }
    }
  }
}

fn after(line: Line, codes: [Text]) -> Line {
  line.part(codes.sum(code => code.size), line.text.size)
}

// Leaves out a code that leads nowhere.
fn first_codes(line: Line) -> List<Text> {
  is_cut = line.cuts()
  line.code_ends(0).filter(end => is_cut[end]).map(end => Text(line.text[..end]))
}
