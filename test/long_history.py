#!/usr/bin/env python3
"""Gives the built server the longest list and years of runs, restarts it, and reads the review.

It prints how long each screen's query takes. To try a longer history, set RUNS.
"""
import contextlib
import http.client
import json
import os
import re
import socket
import subprocess
import threading
import time
import timeit
import uuid
from concurrent.futures import ThreadPoolExecutor

RUNS = int(os.environ.get("RUNS", 250))
RUNS_PER_PERSON = 300  # within a day's allowance
LINES = range(1, 31)
LOGIN = {"email": "admin@example.com", "password": "a-long-test-password"}
LONG_TEXTS = [
    "é" * 1_000,
    " ".join(str(n) for n in range(500)),
    " ".join(str(n) for n in range(100_000)),
    "é" * 200_000,
    "order " * 100_000,
    ",".join(f"status:{n:09}" for n in range(50_000)),
]


class Client:
    def __init__(self, port):
        self.port, self.cookie, self.local = port, "", threading.local()

    def call(self, export, **arguments):
        status, body = self.send(export, **arguments)
        assert status < 300, (export, status, body)
        return json.loads(body or "null")

    def send(self, export, **arguments):
        if not hasattr(self.local, "connection"):
            self.local.connection = http.client.HTTPConnection("127.0.0.1", self.port, timeout=60)
        headers = {
            "Content-Type": "application/json",
            "Cookie": self.cookie,
            "Idempotency-Key": str(uuid.uuid4()),
        }
        self.local.connection.request("POST", f"/_calls/{export}", json.dumps(arguments).encode(), headers)
        reply = self.local.connection.getresponse()
        if cookies := reply.headers.get_all("Set-Cookie"):
            self.cookie = "; ".join(cookie.split(";")[0] for cookie in cookies)
        return reply.status, reply.read()


@contextlib.contextmanager
def signed_in_to_server():
    with socket.create_server(("127.0.0.1", 0)) as probe:
        port = probe.getsockname()[1]
    settings = {
        "PORT": str(port),
        "SMTP": "log",
        "ADMIN_EMAIL": LOGIN["email"],
        "ADMIN_PASSWORD": LOGIN["password"],
    }
    with open("server.log", "a") as log:
        server = subprocess.Popen([os.environ["PROGRAM"]], env=os.environ | settings, stderr=log)
    try:
        wait_for(port)
        client = Client(port)
        client.call("account/sign_in", **LOGIN)
        yield client
    finally:
        server.kill()
        server.wait()


def wait_for(port):
    for _ in range(600):
        with contextlib.suppress(OSError), socket.create_connection(("127.0.0.1", port)):
            return
        time.sleep(0.1)
    raise SystemExit("The server didn't start.")


def mailed_code(email):
    for _ in range(600):
        with open("server.log") as log:
            if found := re.search(rf'to "{email}".*?mail: +(\w+-\w+-\w+)\n', log.read(), re.DOTALL):
                return found[1]
        time.sleep(0.1)
    raise SystemExit("The server didn't print a code.")


def new_teammate(owner, checklist, name):
    teammate = Client(owner.port)
    account = {"name": name, "email": f"{name}@example.com", "password": LOGIN["password"]}
    teammate.call("account/join", **account, code=None)
    teammate.call("account/join", **account, code=mailed_code(account["email"]))
    teammate.call("teams/ask_to_join", id=checklist)
    [applicant] = owner.call("teams/roster", id=checklist)["waiting"]
    owner.call("teams/let_in", id=checklist, person=applicant["id"])
    return teammate


def deliver(client, checklist, count):
    """Line n catches something in every nth run, except for the last line, which never does.

    Line 3's catches are serious, and so are the mistakes, which get past line 2.
    """
    number = client.call("running/start", id=checklist, delivery=f"Order {count}")
    run = {"id": checklist, "number": number}
    caught = [line for line in LINES[:-1] if count % line == 0]
    for line in LINES:
        if line in caught:
            client.call("running/mark_caught", **run, line_id=line, note="n" * 300, is_serious=line == 3)
        else:
            client.call("running/mark_fine", **run, line_id=line)
    client.call("running/complete", **run, caught=caught)
    if count % 10 == 0:
        report = {"description": "d" * 500, "link": {"line": 2}, "run": str(number), "is_serious": True}
        client.call("reporting/add", id=checklist, report=report)


def timed(client, export, **arguments):
    start = time.monotonic()
    answer = client.call(export, **arguments)
    print(f"{export}: {(time.monotonic() - start) * 1000:.0f} ms")
    return answer


def best_seconds(client, export, **arguments):
    return min(timeit.repeat(lambda: client.send(export, **arguments), number=1, repeat=5))


def check_is_cheap(client, checklist, text, export, **arguments):
    """A query should take about as long as receiving its text and reading the history once."""
    receiving = best_seconds(client, "checklists/summary", id=text)
    reading = best_seconds(client, "run_log/list", id=checklist, query={})
    taken = best_seconds(client, export, id=checklist, **arguments)
    assert taken < 10 * (receiving + reading), (export, text[:20], receiving, reading, taken)


def set_aside_and_count_again(client, checklist):
    """Reports a mistake against the quiet last line, in the last run to end. It's withdrawn afterward."""
    def last_line():
        return timed(client, "review/whole_list", id=checklist)["listed"][-1]

    report = {"description": "é" * 500, "link": {"line": 30}, "run": str(last_line()["latest"][-1]["run_number"])}
    client.call("reporting/add", id=checklist, report=report)
    newest = timed(client, "mistakes/list", id=checklist, only_gaps=False, wanted_page=1)["items"][0]
    mistake = {"id": checklist, "mistake_id": newest["id"]}
    timed(client, "reporting/set_aside", **mistake, seen=report)
    line = last_line()
    assert (line["verdict"], line["quiet_runs"], line["mistakes"]) == ("watching", RUNS, 1)
    timed(client, "reporting/count_again", **mistake)
    assert last_line()["verdict"] == "ticked_but_missed"
    client.call("reporting/withdraw", **mistake, seen=report)


def longest_checklist(client):
    checklist = client.call("checklists/create", name="Orders", max_lines=len(LINES))
    for line in LINES:
        client.call("lines/add", id=checklist, wording={"text": f"{line:x>120}", "hint": "h" * 240})
    return checklist


if __name__ == "__main__":
    with signed_in_to_server() as client:
        checklist = longest_checklist(client)
        crew = [new_teammate(client, checklist, f"packer{n}") for n in range(RUNS // RUNS_PER_PERSON + 1)]
        with ThreadPoolExecutor(8) as pool:
            list(pool.map(lambda count: deliver(crew[count % len(crew)], checklist, count), range(1, RUNS + 1)))

    with signed_in_to_server() as client:
        review = timed(client, "review/whole_list", id=checklist)
        assert (review["completed_runs"], review["mistakes"]) == (RUNS, RUNS // 10)
        assert [line["catches"] for line in review["listed"]] == [RUNS // n for n in LINES[:-1]] + [0]
        assert review["listed"][-1]["quiet_runs"] == RUNS
        assert [line["wait"] for line in review["listed"]] == [50, 100, 100] + [50] * 26 + [10]

        story = timed(client, "review/one_line", id=checklist, line_id=2)
        assert (len(story["catches"]), len(story["mistakes"])) == (20, 20)
        assert timed(client, "run_log/list", id=checklist, query={})["total"] == RUNS
        assert len(timed(client, "mistakes/run_choices", id=checklist, search="order")) == 20
        assert timed(client, "mistakes/run_choices", id=checklist, search=" ORDER  1")[0]["delivery"] == "Order 1"
        assert len(timed(client, "runs/sheet", id=checklist, number=1)["checks"]) == len(LINES)

        for text in LONG_TEXTS:
            check_is_cheap(client, checklist, text, "mistakes/run_choices", search=text)
            assert client.call("mistakes/run_choices", id=checklist, search=text) == []
            for part in ["search", "filter", "sort"]:
                check_is_cheap(client, checklist, text, "run_log/list", query={part: text})
                status, _ = client.send("run_log/list", id=checklist, query={part: text})
                assert status == (200 if len(text.encode()) <= 2_000 else 400), (part, text[:20], status)

        set_aside_and_count_again(client, checklist)
        timed(client, "lines/make_essential", id=checklist, line_id=1, reason="é" * 200)
        choices = timed(client, "review/swap_choices", id=checklist)
        assert [line["id"] for line in choices] == [30, *range(2, 30)]
        wording = {"text": "y" * 120, "hint": "h" * 240}
        assert timed(client, "lines/add", id=checklist, wording=wording, in_place_of=choices[0]) == 31
        timed(client, "lines/restore", id=checklist, line_id=30, in_place_of=choices[1])
        listed = client.call("checklists/listed_lines", id=checklist)
        assert [line["id"] for line in listed] == [1, *range(3, 30), 31, 30]
