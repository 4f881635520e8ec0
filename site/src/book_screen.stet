// The code book, with how much the log relies on each code.
import icons { Icon }
import extra/data_table { DataTable, FilterOption, Query }
import ../../share/book { Topic }
import ../../src/codes { Status }
import ./layout { CodeChip, Station }

view BookScreen() at "/codes" in Station {
  live all = await Server.codes.list()
  live in_use = @all.count(code => code.status is :in_use)
  live columns = [
    data_table.column("letters", "Code"),
    data_table.column("meaning", "Meaning", cell_class: "wrap"),
    data_table.column("topic", "Topic", options: Topic.all.map(it => FilterOption {
      value: it.name,
      label: it.label,
    })),
    data_table.column(
      "status",
      "Status",
      options: Status.all.map(it => FilterOption { value: it.name, label: label_of(it) }),
      cell_class: "card-top",
    ),
    data_table.column("remark_count", "Remarks", cell_class: "wide-only", searchable: false),
  ]
  var query = Query { page_size: 100 }
  live table = data_table.table(
    @all,
    code => code.letters,
    @columns,
    @query,
    default_sort: "letters",
    on.query: @query = value,
  )

  <title>"Code book"</title>
  <header>
    <hgroup>
      <h1>"The code book"</h1>
      <p>"{@in_use.with_noun("code", "codes")} in use, and {@all.size - @in_use} retired"</p>
    </hgroup>
    <a class="button primary" href="/propose"><Icon name={icons.plus}/>"Propose a code"</a>
  </header>
  <DataTable table={@table} label="Codes" empty="No code has been approved yet.">
    view cell(code, field) {
      match field {
        "letters" => <a class="row-link" href="/codes/{code.letters}">
          <CodeChip letters={code.letters} topic={code.topic}/>
        </a>
        "status" => <span class="status" class.success={code.status is :in_use}>
          {label_of(code.status)}
        </span>
        else => "{@table.cell_text(code, field)}"
      }
    }
  </DataTable>
}

table label_of(status: Status) -> Str {
  :in_use  => "In use"
  :retired => "Retired"
}
