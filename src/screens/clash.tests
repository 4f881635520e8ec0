import test_tabs { css }
import server/scenarios { TestClient }
import ../codes
import ../main { play }
import ../testing/actions { add_code, propose_as, remove_as }
import ../testing/stations { Station, plain_codes, station_with }

with scenarios, test_tabs

fn review_of_okra(chief: TestClient) -> Text { "/proposals/{propose_as(chief, "OKRA", "lunch")}" }

fn mild_warning(day: Str) -> Text {
  "OKRA can run into retired codes, but only in a remark dated up to {day}. One like this would be ambiguous:"
}

test "a code that only clashes with a retired one gets a milder warning, and can be approved" {
  play(() => {
    (last_day, shown_day) = each(("2020-06-30", "Jun 30, 2020"), ("2027-03-01", "Mar 1, 2027"))
    Station { chief, ann, .. } = station_with(plain_codes(["RA", "OK"]), [("OK", last_day)])
    preview = ann.open_tab("/propose?letters=ZZ")
    expect preview.has_text(css(".outlook"), "ZZ can't be mistaken")
    preview.type("Code", "OKRA")
    preview.type("Meaning", "lunch")

    review = chief.open_tab(review_of_okra(chief))
    for tab in [copy preview, copy review] {
      expect tab.texts(css(".outlook > p")) == [mild_warning(shown_day)]
      expect tab.texts(css(".outlook code")) == ["OK", "RA", "OKRA"]
      expect tab.texts(css(".outlook .words")) == ["ok · ra", "lunch"]
    }

    review.click("Approve")
    expect review.is_visible("See it in the code book")
  })
}

test "the warning is of the latest day with a clash, and is in full once that code is back" {
  play(() => {
    book = plain_codes(["O", "RA", "OK", "KRA"])
    chief = station_with(book, [("OK", "2020-06-30"), ("KRA", "2022-03-01")]).chief
    tab = chief.open_tab(review_of_okra(chief))
    expect tab.texts(css(".outlook > p")) == [mild_warning("Mar 1, 2022")]
    expect tab.texts(css(".outlook .words")) == ["o · kra", "lunch"]

    add_code(chief, "KRA", "kra")
    tab.reload()
    expect tab.texts(css(".outlook > p"))
      == ["OKRA can run into other codes. A remark like this would be ambiguous:"]
    expect tab.texts(css(".outlook .words")) == ["o · kra", "lunch"]
  })
}

test "a clash that needs two retired codes ends with the earlier of their last days" {
  play(() => {
    book = plain_codes(["OK", "RA"])
    chief = station_with(book, [("OK", "2020-06-30"), ("RA", "2022-03-01")]).chief
    tab = chief.open_tab(review_of_okra(chief))
    expect tab.texts(css(".outlook > p")) == [mild_warning("Jun 30, 2020")]
  })
}

test "an approval is refused if the milder warning has changed since the chief looked" {
  play(() => {
    chief = station_with(plain_codes(["RA", "OK"]), [("OK", "2020-06-30")]).chief
    tab = chief.open_tab(review_of_okra(chief))
    remove_as(chief, "OK")
    tab.click("Approve")
    expect tab.has_text(css("body"), "has changed since")
    expect not chief.send(Server.codes.whole_book()).codes.has("OKRA")

    tab.reload()
    expect tab.has_text(css(".outlook"), "OKRA can't be mistaken")
    tab.click("Approve")
    expect tab.is_visible("See it in the code book")
  })
}
