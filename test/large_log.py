#!/usr/bin/env python3
"""Fills the built server with decades of remarks, and checks what each screen's query says.

The answers come from counting splits here, in another language and by another method.
"""
import collections
import concurrent.futures
import datetime
import http.client
import json
import os
import random
import string
import subprocess
import tempfile
import time
import uuid

REMARKS = int(os.environ.get("REMARKS", 20_000))
CODES = 400
PORT = int(os.environ["PORT"])
CHIEF = {"email": "chief@example.com", "password": "a-long-test-password"}


class Client:
    def __init__(self, cookie=""):
        self.connection = http.client.HTTPConnection("127.0.0.1", PORT, timeout=60)
        self.cookie = cookie

    def call(self, path, **arguments):
        headers = {
            "Content-Type": "application/json",
            "Cookie": self.cookie,
            "Idempotency-Key": str(uuid.uuid4()),
            "Origin": f"http://127.0.0.1:{PORT}",
        }
        self.connection.request("POST", f"/_calls/{path}", json.dumps(arguments), headers)
        reply = self.connection.getresponse()
        body = reply.read()
        assert reply.status < 300, f"{path}: {reply.status} {body[:300]}"
        if cookie := reply.getheader("Set-Cookie"):
            self.cookie = cookie.split(";")[0]
        return json.loads(body) if body else None

    def timed(self, path, **arguments):
        started = time.monotonic()
        result = self.call(path, **arguments)
        print(f"{path}: {(time.monotonic() - started) * 1000:.0f} ms")
        return result

    def propose(self, letters, meaning=None):
        meaning = meaning or letters.lower()
        idea = {"letters": letters, "meaning": meaning, "topic": "other", "reason": ""}
        return self.call("proposals/propose", idea=idea)


def count_splits(codes, text):
    counts = [1]
    for end in range(1, len(text) + 1):
        counts.append(sum(counts[at] for at in range(max(0, end - 8), end) if text[at:end] in codes))
    return counts[-1]


def verdict(codes, text):
    return ["unexplained", "clear", "ambiguous"][min(2, count_splits(codes, text))]


def invent_station():
    dice = random.Random(1)
    codes = {"A", "AA"}
    while len(codes) < CODES:
        codes.add("".join(dice.choices(string.ascii_uppercase, k=dice.choice([2, 2, 3, 3, 4, 8]))))
    written = sorted(codes) + ["Q1", "Q2"] * 10
    remarks = ["".join(dice.choices(written, k=dice.randint(1, 7))) for _ in range(REMARKS - 1)]
    return codes, remarks + ["A" * 60]  # The last has over a trillion splits.


def save_remarks(cookie, remarks):
    client = Client(cookie)
    for number, text in enumerate(remarks):
        day = datetime.date(1990, 1, 1) + datetime.timedelta(days=number)
        client.call("remarks/save", entry={"text": text, "logged_on": str(day), "note": ""})


def fill(chief, codes, remarks):
    for letters in sorted(codes):
        review = chief.call("reviews/one", id=chief.propose(letters), page=1)
        chief.call("decisions/approve", seen=review["stakes"], reply="")
    with concurrent.futures.ThreadPoolExecutor(8) as pool:
        list(pool.map(lambda part: save_remarks(chief.cookie, remarks[part::8]), range(8)))


def check_log(chief, codes, remarks):
    expected = collections.Counter(verdict(codes, text) for text in remarks)
    counts = chief.timed("overview/of_log")["counts"]
    assert {it["verdict"]: it["count"] for it in counts} == expected, counts

    query = {"search": "", "filter": "verdict:ambiguous", "sort": "", "page": 1, "page_size": 25}
    assert chief.timed("logbook/search", query=query)["total"] == expected["ambiguous"]
    query |= {"search": "q1", "filter": ""}
    assert chief.timed("logbook/search", query=query)["total"] == sum("Q1" in it for it in remarks)
    assert len(chief.timed("codes/list")) == len(codes)


def check_approval(chief, codes, remarks, letters):
    after = codes | {letters}
    changes = collections.Counter(
        (verdict(codes, text), verdict(after, text)) for text in remarks if letters in text
    )
    review = chief.timed("reviews/one", id=chief.propose(letters), page=1)
    counts = collections.Counter({it["effect"]: it["count"] for it in review["impact"]["counts"]})
    assert counts["explains"] == changes["unexplained", "clear"], counts
    assert counts["confuses"] == changes["clear", "ambiguous"], counts
    assert counts["muddles"] == changes["unexplained", "ambiguous"], counts
    chief.timed("reviews/waiting")
    chief.timed("decisions/approve", seen=review["stakes"], reply="")
    chief.timed("codes/one", typed=letters)
    codes.add(letters)


def check_long_queue(chief):
    ids = [chief.propose("T", f"meaning {number}") for number in range(1000)]
    assert chief.timed("reviews/waiting")[0]["proposal"]["id"] == ids[0]


def sign_in():
    for _ in range(300):
        try:
            chief = Client()
            chief.call("account/sign_in", **CHIEF)
            return chief
        except ConnectionRefusedError:
            time.sleep(0.1)
    raise SystemExit("the server didn't start")


def main(data):
    settings = {"DATA": data, "ADMIN_EMAIL": CHIEF["email"], "ADMIN_PASSWORD": CHIEF["password"]}
    server = subprocess.Popen(
        [os.environ["PROGRAM"]],
        env=os.environ | settings,
        stdout=subprocess.DEVNULL,
        stderr=subprocess.DEVNULL,
    )
    try:
        codes, remarks = invent_station()
        fill(sign_in(), codes, remarks)
        for letters in ["Q1", "E"]:
            check_approval(sign_in(), codes, remarks, letters)
        check_log(sign_in(), codes, remarks)
        check_long_queue(sign_in())
    finally:
        server.terminate()
        server.wait()


with tempfile.TemporaryDirectory() as folder:
    main(os.path.join(folder, "data"))
