// One code, with the remarks that rely on it and its history.
import calls
import icons { Icon }
import locale
import extra/data_table { Query }
import ../../share/book { Code }
import ../../share/shorthand { Letters }
import ../../src/codes { CodePage, HistoryLine }
import ../../src/logbook
import ./code_forms { ChiefsButtons }
import ./layout { CodeHeading, Station }
import ./log_table { LogTable }

view CodeScreen(letters: Text) at "/codes/{letters}" in Station {
  live page = await Server.codes.one(letters)

  <title>{@page.letters}</title>
  if @page.code is some(code) {
    <header>
      <CodeHeading letters={@page.letters} meaning={code.meaning} topic={code.topic}>
        if code.last_day is none { "In use" } else { "Retired" }
      </CodeHeading>
      if @page.may_change {
        <ChiefsButtons
          letters={@page.letters}
          code={code}
          reliance={@page.reliance}
          seen={@page.seen}
        />
      }
    </header>
    <LastDayAndLock page={@page} code={code}/>
    if @page.reliance is :current(_) { <RelyingRemarks letters={@page.letters}/> }
  } else {
    <h1>"{@page.letters} has been removed from the book"</h1>
    <p>
      "No remark relied on it. " <a href="/propose?letters={@page.letters}">"Propose it again"</a>
    </p>
  }
  <History lines={@page.history}/>
}

view LastDayAndLock(page: CodePage, code: Code) {
  <ul class="standing">
    if code.last_day is some(day) {
      <li>
        <Icon name={icons.archive}/>
        <span>
          "It reads remarks dated up to {locale.date(day)}, and none after. "
          <a href="/propose?letters={page.letters}">"Propose bringing it back"</a>
        </span>
      </li>
    }
    <li>
      if page.reliance is :unused {
        <Icon name={icons.lock_open}/>
        <span>"No saved remark relies on it, so the chief can still reword or remove it."</span>
      } else if page.reliance is :ended {
        <Icon name={icons.lock}/>
        <span>"A remark once relied on it, so its meaning can't change."</span>
      } else {
        <Icon name={icons.lock}/>
        <span>"The log relies on it, so its meaning can't change."</span>
      }
    </li>
  </ul>
}

view RelyingRemarks(letters: Letters) {
  var query = Query { page_size: 10 }
  live latest = Server.logbook.search(@query, letters)
  live found = calls.keep_previous(@latest)

  <h2>"Remarks that rely on it"</h2>
  if @latest.failure is some(error) {
    <p class="alert danger">{error.message}</p>
  } else if @found.value is some(rows) {
    <LogTable
      found={rows}
      query={@query}
      empty="None does."
      marked={letters}
      on.query={@query = value}
    />
  }
}

view History(lines: [HistoryLine]) {
  <h2>"History"</h2>
  <ol class="history">
    for i, line in lines key i {
      <li>
        <span>{line.what}</span>
        <small class="muted">"{line.by} · {locale.date_time(line.at)}"</small>
      </li>
    }
  </ol>
}
