// How the station stands, in short forms that a test can compare.
import extra/data_table { Query }
import server/scenarios { TestClient }
import ../../share/reading { Piece }
import ../../share/shorthand { Letters }
import ../codes
import ../logbook { ShownRemark }
import ../overview

pub fn spaced(pieces: [Piece]) -> Text { pieces.map(it => it.letters).join(" ") }

// A remark's verdict, or all about its settlement but the time.
pub fn standing(member: TestClient, id: Str) -> Text {
  page = member.send(Server.logbook.one(id))
  :settled(chosen, _) = page.reading else {
    expect page.settlement is none
    return page.reading.verdict().name
  }

  settlement = page.settlement else panic("someone settled it")
  "{spaced(chosen)} by {settlement.by} ({settlement.reason})"
}

// The desk's counts that aren't 0.
pub fn tally(member: TestClient) -> List<Text> {
  counts = member.send(Server.overview.of_log()).counts
  counts.filter(it => it.count > 0).map(it => "{it.count} {it.verdict.name}")
}

// The letters of each remark that a search of the log finds.
pub fn found(
  member: TestClient,
  query: Query = Query {},
  relying_on: Letters? = none,
) -> List<Text> {
  member.send(Server.logbook.search(query, relying_on)).rows.map(it => it.text)
}

// Oldest first.
pub fn history(member: TestClient, letters: Str) -> List<Text> {
  member.send(Server.codes.one(letters)).history.map(line => line.what).reversed()
}

pub fn last_day_of(member: TestClient, letters: Letters) -> Text {
  code = member.send(Server.codes.whole_book()).codes[letters]
  if code.last_day is some(last) { "{last}" } else { "in use" }
}

// In the order that they were saved.
pub fn whole_log(member: TestClient) -> List<ShownRemark> {
  member.send(Server.logbook.search(Query { page_size: 100 }, none)).rows.sorted_by(it => it.id[..])
}
