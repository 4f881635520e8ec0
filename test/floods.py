#!/usr/bin/env python3
"""Saves what would cost an observer little and the server most, and then tries every query.

Times are only compared with others from the same run, so a slow machine passes too.
"""
import json
import pathlib
import re
import time

from station import fill, running_server, sign_in

SOURCE = pathlib.Path(__file__).resolve().parent.parent / "src"
FIRST_PAGE = {"search": "", "filter": "", "sort": "", "page": 1, "page_size": 25}


def module_of(file):
    part_of = re.search(r"^part of (\w+)", file.read_text(), re.MULTILINE)
    return part_of[1] if part_of else file.stem


def every_query(chief, proposal_id):
    remark_id = chief.call("logbook/search", query=FIRST_PAGE)["rows"][0]["id"]
    queries = {
        "account/me": {},
        "codes/list": {},
        "codes/one": {"typed": "A"},
        "codes/whole_book": {},
        "logbook/one": {"id": remark_id},
        "logbook/search": {"query": FIRST_PAGE, "relying_on": "A"},
        "overview/of_log": {},
        "people/list": {},
        "proposals/ended": {"query": FIRST_PAGE},
        "proposals/waiting_count": {},
        "reviews/one": {"id": proposal_id, "page": 1},
        "reviews/preview": {"letters": "AAA", "meaning": "new", "page": 1},
        "reviews/waiting": {"page": 1},
        "revisions/reach_of": {"letters": "A", "last_day": "2020-01-01"},
    }
    exported = {
        f"{module_of(file)}/{name}"
        for file in SOURCE.rglob("*.stet")
        for name in re.findall(r"^export query (\w+)", file.read_text(), re.MULTILINE)
    }
    assert exported == set(queries), f"list each query above: {exported ^ set(queries)}"
    return queries


def measure(chief, path, arguments):
    """Returns the size of the reply, and the seconds that the quickest of a few calls took."""
    times = []
    for _ in range(5):
        started = time.monotonic()
        reply = chief.call(path, **arguments)
        times.append(time.monotonic() - started)
    return len(json.dumps(reply)), min(times)


def add_proposals(chief, numbers):
    for number in numbers:
        chief.propose("Z", f"waiting {number:04}")
        chief.call("proposals/withdraw", id=chief.propose("Z", f"withdrawn {number:04}"))


def many_proposals():
    """With thirty times the proposals, no reply is larger, and none is much slower."""
    chief = sign_in()
    fill(chief, {"A", "OK"}, ["AOKZ"] * 2000)
    queries = every_query(chief, chief.propose("Z"))
    add_proposals(chief, range(50))
    few = {path: measure(chief, path, arguments) for path, arguments in queries.items()}
    add_proposals(chief, range(50, 1500))
    for path, arguments in queries.items():
        (old_size, old_time), (size, seconds) = few[path], measure(chief, path, arguments)
        if size > old_size + 20:  # A count may have more digits.
            yield f"{path}: the reply grew from {old_size} to {size} bytes"
        if seconds > 5 * old_time + 0.25:
            yield f"{path}: it slowed from {old_time:.3f} to {seconds:.3f} s"


def long_remarks(codes, text, keeping=None):
    """No query takes more than a few times as long as reading each remark once."""
    chief = sign_in()
    fill(chief, codes, [text] * 1000)
    if keeping:
        review = chief.call("reviews/one", id=chief.propose(keeping), page=1)
        chief.call("decisions/approve", seen=review["stakes"], reply="", keeps_readings=True)
    _, one_pass = measure(chief, "logbook/search", {"query": FIRST_PAGE | {"search": "x"}})
    for path, arguments in every_query(chief, chief.propose("AAA")).items():
        _, seconds = measure(chief, path, arguments)
        if seconds > 10 * one_pass + 0.02:
            yield f"{path}: {seconds:.3f} s on {text}, and one pass takes {one_pass:.3f} s"


problems = []
with running_server():
    problems += many_proposals()

# A is all over each of these, and is in many of the splits, in none, or there is no split.
for codes, text in [
    ({"A", "AA"}, "A" * 60),
    ({"A", "AB", "BA", "ABAB"}, "AB" * 30),
    ({"A", "AA"}, "A" * 59 + "Z"),
]:
    with running_server():
        problems += long_remarks(codes, text)

# Each of these is settled as sixty codes.
with running_server():
    problems += long_remarks({"A"}, "A" * 60, keeping="AA")

assert not problems, "\n".join(problems)
