// Draws a reading, in full or on one line.
import icons { Icon }
import ../../share/reading { Piece, Reading, Verdict }
import ../../share/shorthand { Letters }

table tone(verdict: Verdict) -> Literal {
  :clear       => "success"
  :settled     => "primary"
  :ambiguous   => "warning"
  :unexplained => "danger"
}

pub table icon_of(verdict: Verdict) -> icons.Drawing {
  :clear       => icons.circle_check
  :settled     => icons.pin
  :ambiguous   => icons.split
  :unexplained => icons.circle_dashed
}

pub view VerdictBadge(verdict: Verdict) {
  <span class="badge verdict {tone(verdict)}"><Icon name={icon_of(verdict)}/>{verdict.label}</span>
}

// Each code is a tile, with its meaning under it.
pub view FullReading(reading: Reading) {
  <div class="full-reading">
    <p class="finding">
      <VerdictBadge verdict={reading.verdict()}/><span>{finding(reading)}</span>
    </p>
    match reading {
      :clear(pieces) | :unexplained(pieces) => <Tiles
        pieces={pieces}
        rival={pieces}
        label="Reading"
      />
      :settled(chosen, other) => {
        <Tiles pieces={chosen} rival={chosen} label="Chosen reading"/>
        <NotChosen pieces={other}/>
      }
      :ambiguous(first, second, _) => {
        <Tiles pieces={first} rival={second} label="One reading"/>
        <p class="or">"or"</p>
        <Tiles pieces={second} rival={first} label="Another reading"/>
      }
    }
  </div>
}

table finding(reading: Reading) -> Str {
  :clear(_)               => "Exactly one split uses every character."
  :settled(_, _)          => "It can be read in more than one way, and this is the one that was chosen."
  :ambiguous(_, _, false) => "It can be read in two ways."
  :ambiguous(_, _, true)  => "It can be read in more than two ways. Here are two of them."
  :unexplained(_)         => "No split uses every character. This is as near as the book gets."
}

// Marks the pieces that the rival reading doesn't have.
view Tiles(pieces: [Piece], rival: [Piece], label: Str) {
  <ol class="tiles" aria-label={label}>
    for i, piece in pieces key i {
      <li class={color_of(piece)} class.disputed={not is_shared(pieces, i, rival)}>
        <code>{piece.letters}</code>
        if piece.code is some(code) {
          <a href="/codes/{piece.letters}">{code.meaning}</a>
          if code.last_day is not none { <small>"retired"</small> }
        } else if Letters.of(piece.letters) is not none {
          <a href="/propose?letters={piece.letters}" aria-label="Propose {piece.letters}">
            "Propose a meaning"
          </a>
        } else {
          <span>"Not in the book"</span>
        }
      </li>
    }
  </ol>
}

// Whether the rival has the same piece at the same place in the remark.
fn is_shared(pieces: [Piece], index: Size, rival: [Piece]) -> Bool {
  start = pieces[..index].sum(piece => piece.letters.size)
  var at = 0
  for other in rival {
    if at == start { return other == pieces[index] }
    at += other.letters.size
  }

  false
}

fn color_of(piece: Piece) -> HtmlName {
  if piece.code is some(code) { "topic-{code.topic.name}" } else { "gap" }
}

// Each split is one line. The code that's named by `marked` stands out.
pub view BriefReading(reading: Reading, marked: Str = "") {
  <div class="brief-reading">
    match reading {
      :clear(pieces) | :settled(pieces, _) | :unexplained(pieces) => <Split
        pieces={pieces}
        marked={marked}
      />
      :ambiguous(first, second, has_more) => {
        <Split pieces={first} marked={marked}/>
        <Split pieces={second} marked={marked}/>
        if has_more { <small class="muted">"It has other readings too."</small> }
      }
    }
  </div>
}

pub view NotChosen(pieces: [Piece], marked: Str = "") {
  <div class="not-chosen">
    <small class="muted">"Not chosen"</small>
    <Split pieces={pieces} marked={marked}/>
  </div>
}

pub view Split(pieces: [Piece], marked: Str = "") {
  <p class="split-line">
    <span class="chips">
      for i, piece in pieces key i {
        is_marked = piece.letters == marked and piece.code is not none
        <code class={color_of(piece)} class.marked={is_marked}>{piece.letters}</code>
      }
    </span>
    <span class="words">{reading.in_words(pieces)}</span>
  </p>
}
