// The first screen, where an observer types in remarks and sees how the log stands.
import icons { Icon }
import locale
import ../../src/codes
import ../../src/logbook { ShownRemark }
import ../../src/overview { Gap, VerdictCount }
import ./layout { Station }
import ./reader { Reader }
import ./readings { BriefReading, VerdictBadge, icon_of }

view Desk() at "/" in Station {
  live book = await Server.codes.whole_book()
  live overview = await Server.overview.of_log()

  <title>"Desk"</title>
  if @book.codes.is_empty() {
    <p class="alert primary">
      <span>
        "The code book is empty. " <a href="/propose">"Propose the first code"</a>
        ", or save some remarks now. They'll be spelled out as the chief approves codes."
      </span>
    </p>
  }
  <Reader book={@book}/>
  <div class="below">
    <LatestRemarks remarks={@overview.latest}/>
    <aside>
      <VerdictTally counts={@overview.counts}/>
      if not @overview.gaps.is_empty() { <Gaps gaps={@overview.gaps}/> }
    </aside>
  </div>
}

view LatestRemarks(remarks: [ShownRemark]) {
  <div class="stack">
    <h2>"Last typed in"</h2>
    if remarks.is_empty() { <p class="empty">"No remarks have been saved yet."</p> }
    <ul class="list latest">
      for remark in remarks {
        <li>
          <div>
            <BriefReading reading={remark.reading}/>
            <small>
              <a href="/log/{remark.id}" aria-label="Open {remark.text}">
                {locale.date(remark.logged_on)}
              </a>
              " · {remark.author}"
              if not remark.note.is_blank() { " · {remark.note}" }
            </small>
          </div>
          <VerdictBadge verdict={remark.reading.verdict()}/>
        </li>
      }
    </ul>
  </div>
}

view VerdictTally(counts: [VerdictCount]) {
  <div class="stack">
    <h2>"The whole log"</h2>
    <ShareBar counts={counts}/>
    <ul class="tally">
      for it in counts {
        <li class="is-{it.verdict.name}">
          <a href="/log?filter=verdict:{it.verdict.name}">
            <Icon name={icon_of(it.verdict)}/>
            <span>{it.verdict.label}</span>
            <strong>{it.count.with_commas()}</strong>
          </a>
        </li>
      }
    </ul>
  </div>
}

// Each verdict's part of the bar is one unit wide for each remark.
view ShareBar(counts: [VerdictCount]) {
  live total = max(1, counts.sum(it => it.count))

  <svg class="share-bar" viewBox="0 0 {@total} 1" preserveAspectRatio="none" aria-hidden="true">
    for i, it in counts {
      start = counts[..i].sum(earlier => earlier.count)
      <rect class="is-{it.verdict.name}" x={start} width={it.count} height="1"/>
    }
  </svg>
}

view Gaps(gaps: [Gap]) {
  <div class="stack">
    <h2>"Know what these mean?"</h2>
    <ul class="tally gaps">
      for gap in gaps {
        <li>
          <a href="/propose?letters={gap.letters}">
            <code class="letters gap">{gap.letters}</code>
            <span class="muted">"in {gap.count.with_noun("remark", "remarks")}"</span>
            <Icon name={icons.plus}/>
          </a>
        </li>
      }
    </ul>
  </div>
}
