"""Starts the built server and calls it, for the scripts beside this."""
import concurrent.futures
import contextlib
import datetime
import http.client
import json
import os
import subprocess
import tempfile
import time
import uuid

PORT = int(os.environ["PORT"])
CHIEF = {"email": "chief@example.com", "password": "a-long-test-password"}


class Client:
    def __init__(self, cookie=""):
        self.connection = http.client.HTTPConnection("127.0.0.1", PORT, timeout=60)
        self.cookie = cookie

    def call(self, path, **arguments):
        headers = {
            "Content-Type": "application/json",
            "Cookie": self.cookie,
            "Idempotency-Key": str(uuid.uuid4()),
            "Origin": f"http://127.0.0.1:{PORT}",
        }
        self.connection.request("POST", f"/_calls/{path}", json.dumps(arguments), headers)
        reply = self.connection.getresponse()
        body = reply.read()
        assert reply.status < 300, f"{path}: {reply.status} {body[:300]}"
        if cookie := reply.getheader("Set-Cookie"):
            self.cookie = cookie.split(";")[0]
        return json.loads(body) if body else None

    def timed(self, path, **arguments):
        started = time.monotonic()
        result = self.call(path, **arguments)
        print(f"{path}: {(time.monotonic() - started) * 1000:.0f} ms")
        return result

    def propose(self, letters, meaning=None):
        meaning = meaning or letters.lower()
        idea = {"letters": letters, "meaning": meaning, "topic": "other", "reason": ""}
        return self.call("proposals/propose", idea=idea)


def sign_in():
    for _ in range(300):
        try:
            chief = Client()
            chief.call("account/sign_in", **CHIEF)
            return chief
        except ConnectionRefusedError:
            time.sleep(0.1)
    raise SystemExit("the server didn't start")


def save_remarks(cookie, remarks):
    client = Client(cookie)
    for number, text in enumerate(remarks):
        day = datetime.date(1990, 1, 1) + datetime.timedelta(days=number)
        client.call("remarks/save", entry={"text": text, "logged_on": str(day), "note": ""})


def fill(chief, codes, remarks):
    for letters in sorted(codes):
        review = chief.call("reviews/one", id=chief.propose(letters), page=1)
        chief.call("decisions/approve", seen=review["stakes"], reply="")
    with concurrent.futures.ThreadPoolExecutor(8) as pool:
        list(pool.map(lambda part: save_remarks(chief.cookie, remarks[part::8]), range(8)))


@contextlib.contextmanager
def running_server():
    with tempfile.TemporaryDirectory() as folder:
        settings = {
            "DATA": os.path.join(folder, "data"),
            "ADMIN_EMAIL": CHIEF["email"],
            "ADMIN_PASSWORD": CHIEF["password"],
        }
        server = subprocess.Popen(
            [os.environ["PROGRAM"]],
            env=os.environ | settings,
            stdout=subprocess.DEVNULL,
            stderr=subprocess.DEVNULL,
        )
        try:
            yield
        finally:
            server.terminate()
            server.wait()
