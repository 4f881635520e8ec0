// A table of remarks, which the server sends a page at a time.
import locale
import extra/data_table { DataTable, FilterOption, Query, ServerPage }
import ../../share/reading { Verdict }
import ../../src/logbook { ShownRemark }
import ./readings { BriefReading, VerdictBadge }

pub view LogTable(
  found: ServerPage<ShownRemark>,
  query: Query,
  empty: Str,
  marked: Str = "",
  on.query: Query,
) {
  live columns = [
    data_table.column("text", "Remark", cell_class: "wrap"),
    data_table.column(
      "verdict",
      "Verdict",
      sortable: false,
      options: verdict_options(),
      cell_class: "card-top",
    ),
    data_table.column("logged_on", "Log date"),
    data_table.column("note", "Flight or note", sortable: false, width: 160),
    data_table.column("author", "Saved by", sortable: false, cell_class: "wide-only"),
  ]
  live table = data_table.table(
    found.rows,
    remark => remark.id,
    @columns,
    query,
    default_sort: "-logged_on",
    server_total: found.total,
    is_loading: found.query != query,
    on.query: on.query(value),
  )

  <DataTable table={@table} label="Remarks" empty={empty} class="log">
    view cell(remark, field) {
      match field {
        "text" => <a class="row-link" href="/log/{remark.id}" aria-label="Open {remark.text}">
          <BriefReading reading={remark.reading} marked={marked}/>
        </a>
        "verdict" => <VerdictBadge verdict={remark.reading.verdict()}/>
        "logged_on" => "{locale.date(remark.logged_on)}"
        "note" => "{remark.note}"
        else => "{remark.author}"
      }
    }
  </DataTable>
}

fn verdict_options() -> List<FilterOption> {
  Verdict.all.map(verdict => FilterOption { value: verdict.name, label: verdict.label })
}
