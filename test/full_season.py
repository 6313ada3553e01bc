#!/usr/bin/env python3
"""Enters a season's interviews into the built server, with all the workers at once. They then
correct and delete some, while the coordinator lists distributors. Last come deliveries, and new
dates. After each stage, this compares every round's finding, each distributor's own gap, the
spreadsheet and the log with what's worked out here from the README's words."""
import csv
import http.client
import json
import math
import os
import random
import re
import subprocess
import time
from collections import Counter, defaultdict
from concurrent.futures import ThreadPoolExecutor
from fractions import Fraction

VILLAGES, WORKERS, INTERVIEWS = 300, 8, 6000
PASSWORD = "a-long-password"
QUESTIONS = ["enough", "fair"]
DAYS = ["2022-09-01", "2022-09-30", "2022-10-01", "2022-11-30", "2022-12-01"]
TITLES = dict(
    polite="Praise may be politeness",
    visit_needed="Independent visit needed",
    unsatisfied="Not satisfied",
    conflicting="Accounts conflict",
    satisfied="Satisfied",
)


class Client:
    def __init__(self):
        self.cookie = ""

    def call(self, export, **arguments):
        return json.loads(self.send("POST", f"/_calls/{export}", json.dumps(arguments)))

    def send(self, method, path, body=None, status=200):
        connection = http.client.HTTPConnection("127.0.0.1", int(os.environ["PORT"]), timeout=60)
        headers = {"content-type": "application/json", "origin": os.environ["URL"], "cookie": self.cookie}
        connection.request(method, path, body, headers)
        reply = connection.getresponse()
        body = reply.read()
        connection.close()
        assert reply.status == status, (path, reply.status, body[:200])
        self.cookie = reply.getheader("set-cookie", self.cookie).split(";")[0]
        return body.decode()


def signed_in(email):
    client = Client()
    client.call("account/sign_in", email=email, password=PASSWORD)
    return client


def wait_for_log(pattern, count=1):
    """Returns the pattern's match with that number in the server's log, which has its mail too."""
    for _ in range(600):
        with open("server.log") as log:
            found = re.findall(pattern, log.read())
        if len(found) >= count:
            return found[count - 1]
        time.sleep(0.1)
    raise AssertionError(f"the server never logged {pattern}")


def invited(coordinator, number):
    email = f"worker{number}@example.com"
    coordinator.call("people/invite", name=f"Worker {number}", email=email, role="field_worker")
    code = wait_for_log(r"/reset#([\w.-]+)", count=number + 1)
    Client().call("reset/set_password", code=code, password=PASSWORD)
    return signed_in(email)


def make_up_interviews(villages):
    """Returns (worker, details) pairs. A few distributors forget to say that they are."""
    draw, draw_day = random.Random(2022), random.Random(12)
    teams = {village: draw.sample(range(WORKERS), 3) for village in villages}
    moods = {(village, kind): draw.choice([1, 8, 50]) for village in villages for kind in (True, False)}
    interviews = []
    for village in draw.choices(villages, weights=range(1, VILLAGES + 1), k=INTERVIEWS):
        worker = draw.randrange(WORKERS)
        distributes = worker in teams[village]
        enough, fair = draw.choices(["yes", "partly", "no"], [moods[village, distributes], 1, 1], k=2)
        asker = "distributor" if distributes and draw.random() < 0.9 else "independent"
        [date] = draw_day.choices(DAYS, [1, 1, 1, 1, 6])
        details = dict(village_id=village, date=date, asker=asker, enough=enough, fair=fair)
        interviews.append((worker, details))
    return interviews


def distributors(interviews, on_record):
    """Returns (village, worker) pairs."""
    return on_record | {(it["village_id"], worker) for worker, it in interviews if it["asker"] == "distributor"}


def is_complaint(details):
    return any(details[question] != "yes" for question in QUESTIONS)


def share(group, question):
    return Fraction(sum(details[question] == "yes" for details in group), len(group))


def percent(group, question):
    return math.floor(100 * share(group, question) + Fraction(1, 2)) if len(group) >= 5 else None


def expected(theirs, others):
    """Returns a village's finding and gap, from what distributors and the others heard."""
    if len(others) < 5:
        return "visit_needed", None
    gap = {q: percent(theirs, q) - percent(others, q) for q in QUESTIONS} if len(theirs) >= 5 else None
    if gap and max(gap.values()) >= 25:
        return "polite", gap
    if any(share(others, question) < Fraction(4, 5) for question in QUESTIONS):
        return "unsatisfied", gap
    if gap and min(gap.values()) <= -25:
        return "conflicting", gap
    complaints = max(sum(details[question] != "yes" for details in theirs) for question in QUESTIONS)
    return "conflicting" if complaints >= max(2, len(theirs) / 2) else "satisfied", gap


def timed(client, export, **arguments):
    started = time.monotonic()
    result = client.call(export, **arguments)
    print(f"{export} took {1000 * (time.monotonic() - started):.0f} ms")
    return result


def whole_log(client):
    rows, page = [], 1
    while True:
        reply = client.call("interview_log/page", query=dict(page=page, page_size=100))
        rows += reply["rows"]
        if len(rows) >= reply["total"]:
            return rows
        page += 1


class Season:
    def __init__(self):
        self.coordinator = signed_in("nadia@example.com")
        self.workers = [invited(self.coordinator, number) for number in range(WORKERS)]
        people = {person["name"]: person["id"] for person in self.coordinator.call("people/list")}
        self.worker_ids = [people[f"Worker {number}"] for number in range(WORKERS)]
        names = [dict(name=f"Goth {number}", district="Dadu") for number in range(VILLAGES)]
        self.villages = [self.coordinator.call("villages/add", details=name) for name in names]
        self.saved = [{} for _ in range(WORKERS)]  # each worker's interviews, by id
        self.on_record = set()  # who is listed, or has retracted that they handed out aid
        self.taken_back = [Counter() for _ in range(WORKERS)]  # each worker's complaints, by village
        self.deliveries = {village: set() for village in self.villages}

    def enter(self, worker, interviews):
        for details in [details for by, details in interviews if by == worker]:
            self.saved[worker][self.workers[worker].call("interviews/add", details=details)] = details

    def revise(self, worker):
        """Revises one interview in ten, and in a fifth of the villages, all that own up to handing out aid."""
        draw, client = random.Random(worker), self.workers[worker]
        denied_in = set(draw.sample(self.villages, VILLAGES // 5))
        for id, was in list(self.saved[worker].items()):
            owns_up = was["asker"] == "distributor"
            changes = [None, dict(asker="independent"), dict(village_id=draw.choice(self.villages))]
            if not (owns_up and was["village_id"] in denied_in):
                if draw.random() >= 0.1:
                    continue
                changes += [dict(asker="distributor"), dict(enough="no"), dict(fair="yes")]
            change, seen = draw.choice(changes), client.call("interviews/own", id=id)
            if change is None:
                client.call("interviews/delete", seen=seen)
                del self.saved[worker][id]
            else:
                client.call("interviews/correct", id=id, change=dict(was=seen["details"], now=was | change))
                self.saved[worker][id] = was | change
            now = self.saved[worker].get(id, {})
            if owns_up and (now.get("asker"), now.get("village_id")) != ("distributor", was["village_id"]):
                self.on_record.add((was["village_id"], worker))
            is_gone = now.get("village_id") != was["village_id"]
            if any(was[question] != "yes" and (is_gone or now[question] == "yes") for question in QUESTIONS):
                self.taken_back[worker][was["village_id"]] += 1

    def set_listed(self, postings, is_listed):
        for village, worker in postings:
            ids = dict(village_id=village, worker_id=self.worker_ids[worker])
            if is_listed:
                self.coordinator.call("distributors/add", **ids)
                self.on_record.add((village, worker))
            else:
                shown = self.coordinator.call("village_report/get", id=village)["workers"]
                [grounds] = [it["grounds"] for it in shown if it["id"] == ids["worker_id"]]
                self.coordinator.call("distributors/remove", **ids, seen=grounds)
                self.on_record.discard((village, worker))

    def deliver(self, villages, date):
        timed(self.coordinator, "deliveries/record", village_ids=villages, date=date)
        for village in villages:
            self.deliveries[village].add(date)

    def remove_latest_deliveries(self, villages):
        heard = self.heard(self.on_record)
        for village in villages:
            date = self.latest_delivery(village)
            self.deliveries[village].remove(date)
            finding, _ = expected(*self.during(heard[village], self.latest_delivery(village)))
            assert self.coordinator.call("village_report/get", id=village)["finding_without_latest_delivery"] == finding
            self.coordinator.call("deliveries/remove", village_id=village, date=date, seen=finding)

    def redate(self, worker):
        """Gives one interview in ten a date that may be in another round."""
        draw = random.Random(worker)
        for id, was in list(self.saved[worker].items()):
            if draw.random() < 0.1:
                now = self.saved[worker][id] = was | dict(date=draw.choice(DAYS))
                seen = self.workers[worker].call("interviews/own", id=id)
                self.workers[worker].call("interviews/correct", id=id, change=dict(was=seen["details"], now=now))
                if is_complaint(was) and self.round_of(now) != self.round_of(was):
                    self.taken_back[worker][was["village_id"]] += 1

    def latest_delivery(self, village):
        return max(self.deliveries[village], default=None)

    def round_of(self, details):
        """A round is known by the day of its delivery, and the first by None."""
        return max((day for day in self.deliveries[details["village_id"]] if day <= details["date"]), default=None)

    def during(self, heard, round):
        return [[details for details in group if self.round_of(details) == round] for group in heard]

    def interviews(self):
        return [(worker, details) for worker in range(WORKERS) for details in self.saved[worker].values()]

    def heard(self, on_record):
        """Returns what distributors and what the others heard, by village."""
        team = distributors(self.interviews(), on_record)
        heard = {village: ([], []) for village in self.villages}
        for worker, details in self.interviews():
            theirs, others = heard[details["village_id"]]
            (theirs if (details["village_id"], worker) in team else others).append(details)
        return heard

    def check(self):
        self.check_findings()
        self.check_own_gaps()
        self.check_logs()

    def check_findings(self):
        heard, findings = self.heard(self.on_record), timed(self.coordinator, "findings/all")
        assert [found["village"]["id"] for found in findings] == self.villages
        assert {found["comparison"]["finding"] for found in findings} == set(TITLES)
        sheet = list(csv.reader(self.coordinator.send("GET", "/findings.csv").splitlines()))[1:]
        for found, row in zip(findings, sheet, strict=True):
            village = found["village"]["id"]
            theirs, others = self.during(heard[village], self.latest_delivery(village))
            finding, gap = expected(theirs, others)
            assert (found["comparison"]["finding"], found["comparison"].get("gap")) == (finding, gap), found
            report = self.coordinator.call("village_report/get", id=village)
            assert report["found"] == found
            self.check_rounds(report, heard[village])
            self.check_taken_back(report)
            cells = [found["village"]["name"], "Dadu", TITLES[finding], len(theirs), len(others)]
            for question in QUESTIONS:
                cells += [percent(theirs, question), percent(others, question), gap and gap[question]]
            cells.append(self.latest_delivery(village))
            assert row == ["" if cell is None else str(cell) for cell in cells], row

    def check_rounds(self, report, heard):
        days = sorted(self.deliveries[report["found"]["village"]["id"]], reverse=True)
        rounds = [(day, *self.during(heard, day)) for day in days + [None]]
        listed = [it for it in rounds if any(it) or not days]
        for shown, (day, theirs, others) in zip(report["rounds"], listed, strict=True):
            judged = shown["comparison"]
            assert shown["round"].get("delivery") == day
            assert (judged["finding"], judged.get("gap")) == expected(theirs, others), shown
            assert [judged[kind]["interviews"] for kind in ("distributors", "independent")] == [len(theirs), len(others)]
        earlier = [(expected(a, b)[0], sum(map(is_complaint, a + b))) for _, a, b in rounds[1:] if a or b]
        shown = report["found"].get("earlier")
        assert earlier[:1] == ([(shown["comparison"]["finding"], shown["complaints"])] if shown else []), shown

    def check_taken_back(self, report):
        village = report["found"]["village"]["id"]
        wanted = {id: counts[village] for id, counts in zip(self.worker_ids, self.taken_back) if counts[village]}
        assert {it["id"]: it["taken_back"]["count"] for it in report["workers"] if it.get("taken_back")} == wanted
        assert report["found"]["taken_back"] == sum(wanted.values()), report

    def check_own_gaps(self):
        heard, team = self.heard(self.on_record), distributors(self.interviews(), self.on_record)
        wanted, shown, latest = {}, {}, defaultdict(list)
        for worker, details in self.interviews():
            village = details["village_id"]
            if (village, worker) in team and self.round_of(details) == self.latest_delivery(village):
                latest[village, self.worker_ids[worker]].append(details)
        for (village, id), theirs in latest.items():
            _, others = self.during(heard[village], self.latest_delivery(village))
            _, gap = expected(theirs, others)
            wanted[village, id] = dict(points=gap) if gap else "too_few"
        for village in self.villages:
            workers = self.coordinator.call("village_report/get", id=village)["workers"]
            shown |= {(village, it["id"]): it["own_gap"] for it in workers if it.get("own_gap")}
        assert {gap == "too_few" for gap in wanted.values()} == {True, False}
        assert shown == wanted, [(it, shown.get(it), wanted.get(it)) for it in shown | wanted if shown.get(it) != wanted.get(it)][:5]

    def check_logs(self):
        team = distributors(self.interviews(), self.on_record)

        def rows_of(worker):
            for id, it in self.saved[worker].items():
                kind = "distributor" if (it["village_id"], worker) in team else "independent"
                yield id, it["village_id"], f"Worker {worker}", kind, it["enough"], it["fair"]

        def read_by(client):
            columns = ["id", "village_id", "worker", "counts_as", "enough", "fair"]
            return sorted(tuple(row[column] for column in columns) for row in whole_log(client))

        for worker in range(WORKERS):
            assert read_by(self.workers[worker]) == sorted(rows_of(worker)), worker
        assert read_by(self.coordinator) == sorted(row for worker in range(WORKERS) for row in rows_of(worker))

    def check_long_queries(self):
        """The longest that the page can send is answered, and no other keeps the server busy."""
        worker = self.workers[0]
        all_ticked = ",".join([f"village:{id}" for id in self.villages] + ["fair:yes", "fair:partly", "fair:no"])
        assert timed(worker, "interview_log/page", query=dict(filter=all_ticked))["total"] == len(self.saved[0])
        for query in [
            dict(filter=",".join(f"fair:{number:x}" for number in range(90_000))),
            dict(sort=",".join(f"s{number}" for number in range(100_000))),
            dict(search="ک" * 150_000),
        ]:
            worker.send("POST", "/_calls/interview_log/page", json.dumps(dict(query=query)), status=400)


def play_season():
    season, draw = Season(), random.Random(2027)
    interviews = make_up_interviews(season.villages)
    with ThreadPoolExecutor(WORKERS + 1) as pool:
        list(pool.map(lambda worker: season.enter(worker, interviews), range(WORKERS)))
        assert timed(season.coordinator, "interview_log/page", query={"sort": "village"})["total"] == INTERVIEWS
        season.check()
        season.check_long_queries()

        listed = {(draw.choice(season.villages), draw.randrange(WORKERS)) for _ in range(100)}
        listing = pool.submit(season.set_listed, listed, True)
        list(pool.map(season.revise, range(WORKERS)))
        listing.result()
        assert all(season.taken_back)
        season.check()

    # Some village has to be one that would wrongly be satisfied, if the retractions were forgotten.
    kept, forgotten = season.heard(season.on_record), season.heard(listed)
    assert any(expected(*forgotten[it])[0] == "satisfied" != expected(*kept[it])[0] for it in season.villages)

    in_order = sorted(season.on_record, key=lambda posting: (season.villages.index(posting[0]), posting[1]))
    season.set_listed(in_order[::2], False)
    season.check()

    season.deliver(season.villages[::2], "2022-12-01")
    season.deliver(season.villages, "2022-10-01")
    season.deliver(season.villages[::3], "2022-12-01")
    season.check()

    counted = sum(counts.total() for counts in season.taken_back)
    with ThreadPoolExecutor(WORKERS) as pool:
        list(pool.map(season.redate, range(WORKERS)))
    assert sum(counts.total() for counts in season.taken_back) > counted
    season.remove_latest_deliveries(season.villages[::5])
    season.check()


settings = dict(ADMIN_EMAIL="nadia@example.com", ADMIN_PASSWORD=PASSWORD, SMTP="log")
with open("server.log", "w") as output:
    server = subprocess.Popen([os.environ["PROGRAM"]], env=os.environ | settings, stdout=output, stderr=output)
try:
    wait_for_log("ready")
    play_season()
finally:
    server.terminate()
    server.wait()
