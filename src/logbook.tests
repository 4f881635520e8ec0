import server/scenarios { TestClient }
import ./main { play }
import ./proposals { add_code }
import ./remarks { save_as }
import ./sample_station { sample_station }

with scenarios

pub fn found(
  member: TestClient,
  query: Query = Query {},
  relying_on: Letters? = none,
) -> List<Text> {
  member.send(Server.logbook.search(query, relying_on)).rows.map(it => it.text)
}

test "the log is in the order of its dates, and not of when it was typed" {
  play(() => {
    ann = sample_station().ann
    expect found(ann, Query { page_size: 3 }) == ["H2OK", "GWXQSIGLOST", "RAGWNOSIG"]
    expect found(ann, Query { page_size: 3, page: 3 }) == ["RAICEBST", "H2BLNOK"]
    expect found(ann, Query { page_size: 2, sort: "logged_on" }) == ["H2BLNOK", "RAICEBST"]
    expect found(ann, Query { page_size: 2, sort: "text" }) == ["BLNOKNOICE", "GWBLNBST"]
  })
}

test "the log can be narrowed by verdict, by words, or to what relies on a code" {
  play(() => {
    ann = sample_station().ann
    expect found(ann, Query { filter: "verdict:ambiguous" }) == ["RANOSIG"]
    expect found(ann, Query { search: "Icing" }) == ["BLNOKNOICE", "RAICEBST"]
    expect found(ann, Query { search: "rain flight", filter: "verdict:clear" }) == ["RAICEBST"]
    expect found(ann, Query { search: each("1998", "book 14", "h2bln") }) == ["H2BLNOK"]
    expect found(ann, relying_on: "H2") == ["H2BLNOK"]
    expect found(ann, relying_on: "SIG") == ["GWXQSIGLOST", "RAGWNOSIG", "RANOSIG"]
  })
}

test "the overview counts each verdict and each gap, and follows the code book" {
  play(() => {
    station = sample_station()
    _ = save_as(station.ann, "XQOKXQ")
    _ = save_as(station.ann, "ABCDEFGHJOK")
    before = station.ann.send(Server.logbook.overview())
    expect before.counts.map(it => it.count) == [3, 1, 6]
    expect before.gaps.map(it => "{it.letters} {it.count}") == ["GW 2", "GWXQ 1", "H2 1", "XQ 1"]

    add_code(station.chief, "GW", "gusty wind")
    after = station.ann.send(Server.logbook.overview())
    expect after.counts.map(it => it.count) == [4, 2, 4]
    expect after.gaps.map(it => "{it.letters} {it.count}") == ["XQ 2", "H2 1"]
  })
}
