// The proposals that are waiting for the chief, and those that have ended.
import calls
import icons { Icon }
import extra/data_table { DataTable, FilterOption, Query }
import extra/data_table/pagination { Pagination }
import widgets/relative_time { RelativeTime }
import ../../src/proposals
import ../../src/reviews { Waiting }
import ../../src/state { Ending }
import ./impact_view { ImpactBadges }
import ./layout { CodeChip, Station }
import ./review_screen { ending_label }

view ProposalsScreen(edit page: Int = 1) at "/proposals" in Station {
  live waiting = await Server.reviews.waiting(@page)

  <title>"Proposals"</title>
  <header>
    <hgroup>
      <h1>"Proposals"</h1>
      <p>"A new code is tried against every saved remark before the chief decides."</p>
    </hgroup>
    <a class="button primary" href="/propose"><Icon name={icons.plus}/>"Propose a code"</a>
  </header>
  <h2>"Waiting for the chief"</h2>
  if @waiting.items.is_empty() { <p class="empty">"Nothing is waiting."</p> }
  <ul class="waiting">
    for it in @waiting.items key it.proposal.id { <WaitingCard waiting={it}/> }
  </ul>
  if @waiting.page_count > 1 {
    <Pagination
      page={@waiting.page}
      page_count={@waiting.page_count}
      label="Pages of waiting proposals"
      on.change={@page = value}
    />
  }
  <h2>"Earlier"</h2>
  <EndedTable/>
}

view WaitingCard(waiting: Waiting) {
  live proposal = waiting.proposal

  <li class="card">
    <a
      href="/proposals/{@proposal.id}"
      aria-label="Review {@proposal.letters}, {@proposal.meaning}"
    >
      <CodeChip letters={@proposal.letters} topic={@proposal.topic}/>
      <strong>{@proposal.meaning}</strong>
    </a>
    <small class="muted">
      "{@proposal.author} · " <RelativeTime at={@proposal.proposed_at} is_past={true}/>
    </small>
    if waiting.obstacle is none {
      <ImpactBadges counts={waiting.counts}/>
    } else {
      <span class="row"><span class="badge danger">"Its letters are taken"</span></span>
    }
  </li>
}

view EndedTable() {
  var query = Query {}
  live latest = Server.proposals.ended(@query)
  live found = calls.keep_previous(@latest)
  live columns = [
    data_table.column("letters", "Code"),
    data_table.column("meaning", "Meaning", cell_class: "wrap"),
    data_table.column("author", "Proposed by"),
    data_table.column("ending", "Outcome", options: Ending.all.map(it => FilterOption {
      value: it.name,
      label: ending_label(it),
    })),
    data_table.column("at", "When"),
  ]
  live table = data_table.table(
    @found.value?.rows,
    row => row.id,
    @columns,
    @query,
    default_sort: "-at",
    server_total: @found.value?.total else 0,
    is_loading: @found.value?.query != @query,
    on.query: @query = value,
  )

  if @latest.failure is some(error) { <p class="alert danger">{error.message}</p> }
  <DataTable table={@table} label="Earlier proposals" empty="None has ended yet.">
    view cell(row, field) {
      match field {
        "letters" => <a class="row-link" href="/proposals/{row.id}">
          <CodeChip letters={row.letters} topic={row.topic}/>
        </a>
        "ending" => "{ending_label(row.ending)}"
        "at" => <RelativeTime at={row.at} is_past={true}/>
        else => "{@table.cell_text(row, field)}"
      }
    }
  </DataTable>
}
