// Draws what a code would do to the log.
import icons { Icon }
import locale
import extra/data_table/pagination { Pagination }
import ../../src/clash { Clash }
import ../../src/comparison { Comparison }
import ../../src/effect { Effect }
import ../../src/impact { EffectCount, Impact }
import ./readings { BriefReading, NotChosen, VerdictBadge }

table heading(effect: Effect) -> Str {
  :makes_clear_ambiguous       => "Clear now, and would become ambiguous"
  :makes_unexplained_ambiguous => "Unexplained now, and would become ambiguous"
  :adds_reading                => "Ambiguous already, and would gain a reading"
  :stays_settled               => "Would gain a reading, and stay settled"
  :explains                    => "Would be explained"
  :partly_explains             => "Would be partly explained"
  :only_locks_meaning          => "Would be explained no further, but rely on it"
}

pub fn count_of(counts: [EffectCount], effects: [Effect]) -> Int {
  counts.filter(it => effects.has(it.effect)).sum(it => it.count)
}

const to_ambiguous: [Effect] = [:makes_clear_ambiguous, :makes_unexplained_ambiguous]

pub fn made_ambiguous(counts: [EffectCount]) -> Int { count_of(counts, to_ambiguous) }

// In the order that they're drawn. Each badge's count goes between `before` and `after`.
table Badge        | effects: [Effect]     | before: Str          | after: Str    | tone: Literal {
  explained        | [:explains]           | "Explains "          | ""            | "success"
  partly_explained | [:partly_explains]    | "Partly explains "   | ""            | ""
  ambiguous        | to_ambiguous          | "Makes "             | " ambiguous"  | "warning"
  more_readings    | [:adds_reading]       | "Adds a reading to " | ""            | "warning"
  settled          | [:stays_settled]      | "Leaves "            | " settled"    | "primary"
  relying          | [:only_locks_meaning] | "Makes "             | " rely on it" | ""
}

// The counts on one line, for a list of proposals.
pub view ImpactBadges(counts: [EffectCount]) {
  <span class="badges">
    for badge in Badge.all {
      count = count_of(counts, badge.effects)
      if count > 0 {
        <span class="badge {badge.tone}">"{badge.before}{count}{badge.after}"</span>
      }
    }
    if counts.is_empty() { <span class="badge">"Changes no remark"</span> }
  </span>
}

pub view ImpactView(impact: Impact, on.page: Int) {
  live partly_explained = count_of(impact.counts, [:partly_explains])
  live given_a_reading = count_of(impact.counts, [:adds_reading])
  live settled = count_of(impact.counts, [:stays_settled])
  live locking = count_of(impact.counts, [:only_locks_meaning])
  live unchanged = impact.log_size - impact.counts.sum(it => it.count)

  <div class="impact">
    <dl class="figures">
      <Figure label="Would explain" count={count_of(impact.counts, [:explains])} tone="good">
        if @partly_explained > 0 { "and part of {@partly_explained.with_commas()}" }
      </Figure>
      <Figure label="Would make ambiguous" count={made_ambiguous(impact.counts)} tone="bad">
        if @given_a_reading > 0 { "and add a reading to {@given_a_reading.with_commas()}" }
      </Figure>
      if @settled > 0 {
        <Figure label="Would stay settled" count={@settled} tone="settled">
          "but gain a reading"
        </Figure>
      }
      if @locking > 0 {
        <Figure label="Would only rely on it" count={@locking} tone="neutral">
          "and lock its meaning"
        </Figure>
      }
      <Figure label="Would not affect" count={@unchanged} tone="neutral"/>
    </dl>
    <Outlook clash={impact.clash} letters={impact.letters}/>
    if impact.counts.is_empty() {
      <p class="empty">"No saved remark would be affected."</p>
    }
    for group in impact.counts {
      remarks = impact.remarks.filter(it => it.effect == group.effect)
      if remarks.is_empty() { continue }
      <div class="group">
        <h3>"{heading(group.effect)} ({group.count.with_commas()})"</h3>
        if group.effect is :only_locks_meaning {
          <p class="muted">
            "Approving locks the meaning of {impact.letters} for good, since an unexplained remark relies on every code whose letters it has."
          </p>
        }
        for remark in remarks {
          <BeforeAndAfter remark={remark} letters={impact.letters}/>
        }
      </div>
    }
    if impact.page_count > 1 {
      <Pagination page={impact.page} page_count={impact.page_count} on.change={on.page(value)}/>
    }
  </div>
}

view Outlook(clash: Clash?, letters: Str) {
  if clash is some(found) {
    <div
      class="outlook"
      class.bad={found.last_day is none}
      class.neutral={found.last_day is not none}
    >
      if found.last_day is some(day) {
        <Icon name={icons.archive}/>
        <p>
          "{letters} can run into retired codes, but only in a remark dated up to {locale.date(day)}. "
          "One like this would be ambiguous:"
        </p>
      } else {
        <Icon name={icons.triangle_alert}/>
        <p>"{letters} can run into other codes. A remark like this would be ambiguous:"</p>
      }
      <div><BriefReading reading={found.reading} marked={letters}/></div>
    </div>
  } else {
    <div class="outlook good">
      <Icon name={icons.shield_check}/>
      <p>
        "However it's run together with other codes, in use or retired, {letters} can't be mistaken for them."
      </p>
    </div>
  }
}

view Figure(label: Str, count: Int, tone: Literal, children: view()) {
  <div class={if count > 0 { tone } else { "neutral" }}>
    <dt>{label}</dt>
    <dd>
      <strong>{count.with_commas()}</strong>if count == 1 { " remark" } else { " remarks" }
    </dd>
    <dd class="also">children()</dd>
  </div>
}

view BeforeAndAfter(remark: Comparison, letters: Str) {
  <article class="comparison">
    <header>
      <a class="shorthand" href="/log/{remark.id}">{remark.text}</a>
      <small class="muted">
        {locale.date(remark.logged_on)}
        if not remark.note.is_blank() { " · {remark.note}" }
      </small>
      <span class="verdicts">
        <VerdictBadge verdict={remark.before.verdict()}/>
        <Icon name={icons.arrow_right}/>
        <VerdictBadge verdict={remark.after.verdict()}/>
      </span>
    </header>
    <small class="muted">"Now"</small>
    <div class="before"><BriefReading reading={remark.before}/></div>
    <small class="muted">"After"</small>
    <div class="after">
      <BriefReading reading={remark.after} marked={letters}/>
      if remark.after is :settled(_, gained) { <NotChosen pieces={gained} marked={letters}/> }
    </div>
  </article>
}
