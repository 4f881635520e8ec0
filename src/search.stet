// How a table's search matches a row, for the tables that the server pages.
import text_search
import time { Date }
import zone

// Whether a row has all these words, which are folded. Its day can be written as 2027-02-15, or as
// the page shows it. A month needs its first three letters, so that NO doesn't find November.
pub fn has_words(text: Str, day: Date, words: [Text]) -> Bool {
  all = text_search.fold("{text} {day} {day.day},")
  month = zone.format("%B", day.start_of_day()).lower_ascii()
  words.all(word => all.contains(word) or (word.size >= 3 and month.starts_with(word)))
}

test "a day is found in the ways that it's written" {
  day = Date.of(2026, 11, 5) else never
  expect has_words(
    "OK",
    day,
    each("2026-11-05", "nov 5, 2026", "5 november ok").words().list().map(it => Text(it)),
  )
  expect not has_words("OK", day, [each("no", "dec", "ember", "6,")])
}
