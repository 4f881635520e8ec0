#!/usr/bin/env python3
"""Fills the built server with decades of remarks, and checks what each screen's query says.

The answers come from counting splits here, in another language and by another method.
"""
import collections
import datetime
import os
import random
import string

from station import fill, running_server, sign_in

REMARKS = int(os.environ.get("REMARKS", 20_000))
CODES = 400


def count_splits(codes, text):
    counts = [1]
    for end in range(1, len(text) + 1):
        counts.append(sum(counts[at] for at in range(max(0, end - 8), end) if text[at:end] in codes))
    return counts[-1]


def verdict(codes, text):
    return ["unexplained", "clear", "ambiguous"][min(2, count_splits(codes, text))]


def invent_station():
    dice = random.Random(1)
    codes = {"A", "AA"}
    while len(codes) < CODES:
        codes.add("".join(dice.choices(string.ascii_uppercase, k=dice.choice([2, 2, 3, 3, 4, 8]))))
    written = sorted(codes) + ["Q1", "Q2"] * 10
    remarks = ["".join(dice.choices(written, k=dice.randint(1, 7))) for _ in range(REMARKS - 1)]
    return codes, remarks + ["A" * 60]  # The last has over a trillion splits.


def check_log(chief, codes, remarks):
    expected = collections.Counter(verdict(codes, text) for text in remarks)
    counts = chief.timed("overview/of_log")["counts"]
    assert {it["verdict"]: it["count"] for it in counts} == {"settled": 0, **expected}, counts

    query = {"search": "", "filter": "verdict:ambiguous", "sort": "", "page": 1, "page_size": 25}
    assert chief.timed("logbook/search", query=query)["total"] == expected["ambiguous"]
    query |= {"search": "q1", "filter": ""}
    assert chief.timed("logbook/search", query=query)["total"] == sum("Q1" in it for it in remarks)
    assert len(chief.timed("codes/list")) == len(codes)


def check_approval(chief, codes, remarks, letters):
    after = codes | {letters}
    changes = collections.Counter(
        (verdict(codes, text), verdict(after, text)) for text in remarks if letters in text
    )
    review = chief.timed("reviews/one", id=chief.propose(letters), page=1)
    counts = collections.Counter({it["effect"]: it["count"] for it in review["impact"]["counts"]})
    assert counts["explains"] == changes["unexplained", "clear"], counts
    assert counts["confuses"] == changes["clear", "ambiguous"], counts
    assert counts["muddles"] == changes["unexplained", "ambiguous"], counts
    assert counts["helps"] + counts["locks"] == changes["unexplained", "unexplained"], counts
    chief.timed("reviews/waiting", page=1)
    chief.timed("decisions/approve", seen=review["stakes"], reply="")
    chief.timed("codes/one", typed=letters)
    codes.add(letters)


def check_long_queue(chief):
    ids = [chief.propose("T", f"meaning {number}") for number in range(1000)]
    assert chief.timed("reviews/waiting", page=1)["items"][0]["proposal"]["id"] == ids[0]
    assert chief.timed("reviews/waiting", page=84)["items"][-1]["proposal"]["id"] == ids[-1]


def check_retired_book(chief):
    """Each code has a last day of its own. All are the same size, so only a pair can clash."""
    last_days = {
        f"{number:04}": str(datetime.date(2000, 1, 1) + datetime.timedelta(days=number))
        for number in range(CODES)
    }
    fill(chief, last_days, [])
    for letters, last_day in last_days.items():
        seen = {"letters": letters, "meaning": letters}
        chief.call("revisions/retire", seen=seen, last_day=last_day)

    def preview(letters):
        return chief.timed("reviews/preview", letters=letters, meaning="new", page=1).get("clash")

    for first, second in [("0000", "0399"), ("0251", "0137"), ("0399", "0399")]:
        assert preview(first + second)["last_day"] == min(last_days[first], last_days[second])
    assert preview("03990400") is None


def check_correcting_last_day(chief):
    """H2 is all over each remark, but is in none of their splits."""
    fill(chief, {"H2", "H2H2X"}, [])
    chief.call("revisions/retire", seen={"letters": "H2", "meaning": "h2"}, last_day="1989-12-31")
    fill(chief, [], ["H2H2X" * 12] * REMARKS)

    def correct(last_day):
        seen = chief.call("codes/one", typed="H2")["seen"]
        chief.timed("revisions/correct_last_day", seen=seen, last_day=last_day)
        assert chief.call("codes/one", typed="H2")["code"]["last_day"] == last_day

    correct("2020-01-01")
    correct("1980-01-01")
    counts = {it["verdict"]: it["count"] for it in chief.call("overview/of_log")["counts"]}
    assert counts["clear"] == REMARKS, counts


def check_confirming_last_day(chief):
    """Every remark is as long as can be, and unexplained until the last day reaches it."""
    fill(chief, {"H2", "A", "AA"}, [])
    chief.call("revisions/retire", seen={"letters": "H2", "meaning": "h2"}, last_day="1989-12-31")
    kinds = ["H2" * 30, "H2" + "A" * 58, "H2" * 29 + "XX", "H2" * 29 + "XX"]
    remarks = [kinds[number % 4] for number in range(REMARKS)]
    fill(chief, [], remarks)

    reach = chief.timed("revisions/reach_of", letters="H2", last_day="2020-01-01")
    expected = collections.Counter(verdict({"H2", "A", "AA"}, text) for text in remarks)
    asked = {"clear": reach["explained"], **{it: reach[it] for it in ["ambiguous", "unexplained"]}}
    assert asked == expected, reach

    seen = chief.call("codes/one", typed="H2")["seen"]
    chief.timed("revisions/correct_last_day", seen=seen, last_day="2020-01-01", confirmed=reach)
    counts = {it["verdict"]: it["count"] for it in chief.call("overview/of_log")["counts"]}
    assert counts == {"settled": 0, **expected}, counts


def check_keeping_readings(chief):
    fill(chief, {"RA", "NO", "SIG", "NOSIG", "DRY", "RY"}, ["RADRY"] * 3000 + ["RA"] * 17_000)
    review = chief.timed("reviews/one", id=chief.propose("RAD"), page=1)
    chief.timed("decisions/approve", seen=review["stakes"], reply="", keeps_readings=True)
    counts = {it["verdict"]: it["count"] for it in chief.timed("overview/of_log")["counts"]}
    assert counts == {"settled": 3000, "clear": 17_000, "ambiguous": 0, "unexplained": 0}, counts

    query = {"search": "dry", "filter": "verdict:settled", "sort": "", "page": 1, "page_size": 25}
    assert chief.timed("logbook/search", query=query)["total"] == 3000
    review = chief.timed("reviews/one", id=chief.propose("RADRY"), page=1)
    assert review["impact"]["counts"] == [{"effect": "stays_settled", "count": 3000}], review


with running_server():
    codes, remarks = invent_station()
    fill(sign_in(), codes, remarks)
    for letters in ["Q1", "E"]:
        check_approval(sign_in(), codes, remarks, letters)
    check_log(sign_in(), codes, remarks)
    check_long_queue(sign_in())

with running_server():
    check_retired_book(sign_in())

with running_server():
    check_keeping_readings(sign_in())

with running_server():
    check_correcting_last_day(sign_in())

with running_server():
    check_confirming_last_day(sign_in())
