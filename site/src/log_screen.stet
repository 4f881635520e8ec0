// The whole log, to search and filter.
import icons { Icon }
import extra/data_table { Query }
import ../../src/logbook
import ./layout { Station }
import ./log_table { LogTable }

view LogScreen(
  edit search: Text = "",
  edit filter: Text = "",
  edit sort: Text = "",
  edit page: Int = 1,
  edit page_size: Int = 25,
) at "/log" in Station {
  // An awaited query can only use the screen's parameters, and so can't share a live value.
  live found =
    await Server.logbook.search(query_of(@search, @filter, @sort, @page, @page_size), none)

  <title>"Log"</title>
  <header>
    <hgroup>
      <h1>"The log"</h1>
      <p>"Search by a remark's letters, what it means, its date or its note."</p>
    </hgroup>
    <a class="button primary" href="/"><Icon name={icons.plus}/>"Add a remark"</a>
  </header>
  <LogTable
    found={@found}
    query={query_of(@search, @filter, @sort, @page, @page_size)}
    empty="No remarks have been saved yet."
    on.query={(@search, @filter, @sort, @page, @page_size) = value.parts()}
  />
}

fn query_of(search: Str, filter: Str, sort: Str, page: Int, page_size: Int) -> Query {
  Query { search, filter, sort, page, page_size }
}
