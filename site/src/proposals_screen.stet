// The proposals that are waiting for the chief, and those that have ended.
import fields
import icons { Icon }
import extra/data_table { DataTable }
import widgets/relative_time { RelativeTime }
import ../../src/proposals { ShownProposal }
import ../../src/reviews { Waiting }
import ./impact_view { ImpactBadges }
import ./layout { CodeChip, Station }
import ./review_screen { ending_label }
import ../../share/book { Topic }

view ProposalsScreen() at "/proposals" in Station {
  live waiting = await Server.reviews.waiting()
  live ended = await Server.proposals.ended()

  <title>"Proposals"</title>
  <header>
    <hgroup>
      <h1>"Proposals"</h1>
      <p>"A new code is tried against every saved remark before the chief decides."</p>
    </hgroup>
    <a class="button primary" href="/propose"><Icon name={icons.plus}/>"Propose a code"</a>
  </header>
  <h2>"Waiting for the chief"</h2>
  if @waiting.is_empty() { <p class="empty">"Nothing is waiting."</p> }
  <ul class="waiting">
    for it in @waiting key it.proposal.id { <WaitingCard waiting={it}/> }
  </ul>
  if not @ended.is_empty() {
    <h2>"Earlier"</h2>
    <EndedTable ended={@ended}/>
  }
}

view WaitingCard(waiting: Waiting) {
  live proposal = waiting.proposal

  <li class="card">
    <a
      href="/proposals/{@proposal.id}"
      aria-label="Review {@proposal.letters}, {@proposal.meaning}"
    >
      <CodeChip letters={@proposal.letters} topic={@proposal.topic}/>
      <strong>{@proposal.meaning}</strong>
    </a>
    <small class="muted">
      "{@proposal.author} · " <RelativeTime at={@proposal.proposed_at} is_past={true}/>
    </small>
    if waiting.obstacle is none {
      <ImpactBadges counts={waiting.counts}/>
    } else {
      <span class="row"><span class="badge danger">"Its letters are taken"</span></span>
    }
  </li>
}

data EndedRow {
  id: Text,
  letters: Text,
  topic: Topic,
  meaning: Text,
  author: Text,
  ending: Text,
  at: Moment,
}

EndedRow is fields.Fields

fn row_of(proposal: ShownProposal) -> EndedRow? {
  ShownProposal { id, letters, topic, meaning, author, .. } = proposal
  outcome = try proposal.outcome
  EndedRow {
    id,
    letters,
    topic,
    meaning,
    author,
    ending: ending_label(outcome.ending),
    at: outcome.at,
  }
}

view EndedTable(ended: [ShownProposal]) {
  live columns = [
    data_table.column("letters", "Code"),
    data_table.column("meaning", "Meaning", cell_class: "wrap"),
    data_table.column("author", "Proposed by"),
    data_table.column("ending", "Outcome", filter: true),
    data_table.column("at", "When"),
  ]
  live table =
    data_table.table(ended.filter_map(row_of), row => row.id, @columns, default_sort: "-at")

  <DataTable table={@table} label="Earlier proposals">
    view cell(row, field) {
      match field {
        "letters" => <a class="row-link" href="/proposals/{row.id}">
          <CodeChip letters={row.letters} topic={row.topic}/>
        </a>
        "at" => <RelativeTime at={row.at} is_past={true}/>
        else => "{@table.cell_text(row, field)}"
      }
    }
  </DataTable>
}
