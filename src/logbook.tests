import server/scenarios
import ./main { play }
import ./testing/lookups { found }
import ./testing/stations { sample_station }

with scenarios

test "the log is in the order of its dates, and not of when it was typed" {
  play(() => {
    ann = sample_station().ann
    expect found(ann, Query { page_size: 3 }) == ["H2OK", "GWXQSIGLOST", "RAGWNOSIG"]
    expect found(ann, Query { page_size: 3, page: 3 }) == ["RAICEBST", "H2BLNOK"]
    expect found(ann, Query { page_size: 2, sort: "logged_on" }) == ["H2BLNOK", "RAICEBST"]
    expect found(ann, Query { page_size: 2, sort: "text" }) == ["BLNOKNOICE", "GWBLNBST"]
  })
}

test "the log can be narrowed by verdict, by words, or to what relies on a code" {
  play(() => {
    ann = sample_station().ann
    expect found(ann, Query { filter: "verdict:ambiguous" }) == ["RANOSIG"]
    expect found(ann, Query { search: "Icing" }) == ["BLNOKNOICE", "RAICEBST"]
    expect found(ann, Query { search: "rain flight", filter: "verdict:clear" }) == ["RAICEBST"]
    expect found(ann, Query { search: each("1998", "book 14", "h2bln") }) == ["H2BLNOK"]
    expect found(ann, Query { search: "Feb 15" }) == ["H2OK"]
    expect found(ann, relying_on: "H2") == ["H2BLNOK"]
    expect found(ann, relying_on: "SIG") == ["GWXQSIGLOST", "RAGWNOSIG", "RANOSIG"]
  })
}
