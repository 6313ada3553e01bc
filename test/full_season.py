#!/usr/bin/env python3
"""Enters a season's interviews into the built server, with all the workers at once, and compares
every finding with one that's worked out here from the README's words."""
import http.client
import json
import math
import os
import random
import re
import subprocess
import time
from concurrent.futures import ThreadPoolExecutor
from fractions import Fraction

VILLAGES, WORKERS, INTERVIEWS = 300, 8, 6000
PASSWORD = "a-long-password"


class Client:
    def __init__(self):
        self.cookie = ""

    def call(self, export, **arguments):
        connection = http.client.HTTPConnection("127.0.0.1", int(os.environ["PORT"]), timeout=60)
        headers = {"content-type": "application/json", "origin": os.environ["URL"], "cookie": self.cookie}
        connection.request("POST", f"/_calls/{export}", json.dumps(arguments), headers)
        reply = connection.getresponse()
        body = reply.read()
        connection.close()
        assert reply.status == 200, (export, reply.status, body)
        self.cookie = reply.getheader("set-cookie", self.cookie).split(";")[0]
        return json.loads(body)


def signed_in(email):
    client = Client()
    client.call("account/sign_in", email=email, password=PASSWORD)
    return client


def wait_for_log(pattern, count=1):
    """Returns the pattern's match with that number in the server's log, which has its mail too."""
    for _ in range(600):
        with open("server.log") as log:
            found = re.findall(pattern, log.read())
        if len(found) >= count:
            return found[count - 1]
        time.sleep(0.1)
    raise AssertionError(f"the server never logged {pattern}")


def invited(coordinator, number):
    email = f"worker{number}@example.com"
    coordinator.call("people/invite", name=f"Worker {number}", email=email, role="field_worker")
    code = wait_for_log(r"/reset#([\w.-]+)", count=number + 1)
    Client().call("reset/set_password", code=code, password=PASSWORD)
    return signed_in(email)


def make_up_interviews(villages):
    """Returns (worker, details) pairs. A few distributors forget to say that they are."""
    draw = random.Random(2022)
    teams = {village: draw.sample(range(WORKERS), 3) for village in villages}
    moods = {(village, kind): draw.choice([1, 8, 50]) for village in villages for kind in (True, False)}
    interviews = []
    for village in draw.choices(villages, weights=range(1, VILLAGES + 1), k=INTERVIEWS):
        worker = draw.randrange(WORKERS)
        distributes = worker in teams[village]
        enough, fair = draw.choices(["yes", "partly", "no"], [moods[village, distributes], 1, 1], k=2)
        asker = "distributor" if distributes and draw.random() < 0.9 else "independent"
        details = dict(village_id=village, date="2022-09-01", asker=asker, enough=enough, fair=fair)
        interviews.append((worker, details))
    return interviews


def expected(interviews):
    """Returns one village's finding and gap."""
    team = {worker for worker, details in interviews if details["asker"] == "distributor"}
    theirs = [details for worker, details in interviews if worker in team]
    others = [details for worker, details in interviews if worker not in team]
    if len(others) < 5:
        return "visit_needed", None

    def share(group, question):
        return Fraction(sum(details[question] == "yes" for details in group), len(group))

    def percent(group, question):
        return math.floor(100 * share(group, question) + Fraction(1, 2))

    questions = ["enough", "fair"]
    gap = {q: percent(theirs, q) - percent(others, q) for q in questions} if len(theirs) >= 5 else None
    if gap and max(gap.values()) >= 25:
        return "polite", gap
    if any(share(others, question) < Fraction(4, 5) for question in questions):
        return "unsatisfied", gap
    return "conflicting" if gap and min(gap.values()) <= -25 else "satisfied", gap


def timed(client, export, **arguments):
    started = time.monotonic()
    result = client.call(export, **arguments)
    print(f"{export} took {1000 * (time.monotonic() - started):.0f} ms")
    return result


def play_season():
    coordinator = signed_in("nadia@example.com")
    workers = [invited(coordinator, number) for number in range(WORKERS)]
    names = [dict(name=f"Goth {number}", district="Dadu") for number in range(VILLAGES)]
    interviews = make_up_interviews([coordinator.call("villages/add", details=name) for name in names])

    def enter_and_read_back(number):
        own = [details for worker, details in interviews if worker == number]
        for details in own:
            workers[number].call("interviews/add", details=details)
        assert workers[number].call("interview_log/page", query={})["total"] == len(own)

    with ThreadPoolExecutor(WORKERS) as pool:
        list(pool.map(enter_and_read_back, range(WORKERS)))

    assert timed(coordinator, "interview_log/page", query={"sort": "village"})["total"] == INTERVIEWS
    findings = timed(coordinator, "findings/all")
    for found in findings:
        here = [pair for pair in interviews if pair[1]["village_id"] == found["village"]["id"]]
        assert (found["comparison"]["finding"], found["comparison"].get("gap")) == expected(here), found
    assert len(findings) == VILLAGES
    assert len({found["comparison"]["finding"] for found in findings}) == 5


settings = dict(ADMIN_EMAIL="nadia@example.com", ADMIN_PASSWORD=PASSWORD, SMTP="log")
with open("server.log", "w") as output:
    server = subprocess.Popen([os.environ["PROGRAM"]], env=os.environ | settings, stdout=output, stderr=output)
try:
    wait_for_log("ready")
    play_season()
finally:
    server.terminate()
    server.wait()
