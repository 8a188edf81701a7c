#!/usr/bin/env python3
# Runs a mass claim, with 200 parties and 5,000 filings, through the built server on its ordinary
# settings. A scene can't, since it has no limit on a request's memory, and its work takes no time.
import datetime
import http.client
import json
import os
import pathlib
import re
import subprocess
import tempfile
import time
import uuid
from concurrent.futures import ThreadPoolExecutor

PARTIES = int(os.environ.get("PARTIES", 200))
FILINGS = int(os.environ.get("FILINGS", 5000))
PORT = int(os.environ["PORT"])
PASSWORD = "a-password"

# The court is put where it's about noon, so that its date can't change during the run.
NOW = datetime.datetime.now(datetime.timezone.utc)
ZONE = f"Etc/GMT{NOW.hour - 12:+d}"
TODAY = str(NOW.date())
EARLIER = str(NOW.date() - datetime.timedelta(days=9))


class Refused(Exception):
    def __init__(self, call, status, body):
        super().__init__(f"{call} answered {status}: {body}")
        self.status = status


class Server:
    def __init__(self, folder):
        self.data, self.log = f"{folder}/data", f"{folder}/log"
        self.process = None

    # Mail is printed, or else it waits, since a relay with no sender's address can't be used.
    def start(self, prints_mail=False):
        settings = {
            "DATA": self.data, "ADMIN_EMAIL": "ada@example.com", "ADMIN_PASSWORD": PASSWORD,
            "SMTP": "log" if prints_mail else "127.0.0.1:1",
        }
        with open(self.log, "a") as log:
            self.process = subprocess.Popen(
                [os.environ["PROGRAM"]], env=os.environ | settings, stdout=log, stderr=log)
        wait_for("the server to start", self.is_up)

    def is_up(self):
        assert self.process.poll() is None, "the server has exited"
        try:
            return request("GET", "/healthz")[0].status == 200
        except OSError:
            return False

    def kill(self):
        if self.process:
            self.process.kill()
            self.process.wait()

    def restart(self):
        self.kill()
        self.start()

    def mailed_codes(self):
        with open(self.log) as log:
            return re.findall(r"/reset#([\w-]+)", log.read())


def wait_for(what, is_done):
    deadline = time.monotonic() + 300
    while not is_done():
        assert time.monotonic() < deadline, f"gave up waiting for {what}"
        time.sleep(0.05)


def request(method, path, body=None, headers={}):
    connection = http.client.HTTPConnection("127.0.0.1", PORT, timeout=120)
    try:
        connection.request(method, path, body, headers)
        response = connection.getresponse()
        return response, response.read()
    finally:
        connection.close()


class Person:
    def __init__(self, name, id=None):
        self.name, self.id, self.cookie = name, id, ""

    def __call__(self, call, **arguments):
        response, body = request("POST", f"/_calls/{call}", json.dumps(arguments), {
            "content-type": "application/json", "cookie": self.cookie,
            "idempotency-key": str(uuid.uuid4()),
        })
        if response.status != 200:
            raise Refused(call, response.status, body.decode())
        self.cookie = response.getheader("set-cookie", self.cookie).split(";")[0]
        return json.loads(body)

    def sign_in(self):
        self("account/sign_in", email=f"{self.name}@example.com", password=PASSWORD)
        return self


def edit(was, **changes):
    return {"was": was, "now": was | changes}


def together(work, items):
    with ThreadPoolExecutor(4) as pool:
        return list(pool.map(work, items))


def invite(server, ada, members, clerks):
    for name in members + clerks:
        role = "clerk" if name in clerks else "member"
        ada("people/invite", name=name, email=f"{name}@example.com", role=role)
    wait_for("the invitations", lambda: len(server.mailed_codes()) == len(members + clerks))
    together(
        lambda code: Person("")("reset/set_password", code=code, password=PASSWORD),
        server.mailed_codes())
    people = [Person(it["email"].split("@")[0], it["id"]) for it in ada("people/list")]
    return {it.name: it for it in together(Person.sign_in, people)}


class Case:
    def __init__(self, clerk, number, title):
        self.clerk = clerk
        self.id = clerk("cases/open", caption={"number": number, "title": title})
        self.parties, self.clients = {}, {}

    def add_party(self, name, **details):
        details = {"name": name, "side": "plaintiff"} | details
        self.parties[name] = self.clerk("parties/add", case_id=self.id, details=details)

    def add_client(self, name, lawyer):
        self.add_party(name)
        self.clients[lawyer.name] = self.clerk(
            "counsel/appoint", case_id=self.id, party_id=self.parties[name],
            appointment={"lawyer_id": lawyer.id, "term": {"starts": EARLIER}})

    def file(self, lawyer, title, audience="everyone", seen=None, responds_to=None):
        seen = seen or lawyer("filings/preview", case_id=self.id, audience=audience)
        return lawyer("filings/enter", case_id=self.id, seen=seen, new={
            "party_id": self.clients[lawyer.name]["party_id"], "audience": audience,
            "title": title, "text": "Take notice.", "responds_to": responds_to,
        })


# Pat is linked to Sid's account by mistake, and Bo is served by post. Each of the others has a
# lawyer of their own. Lee is also in a small case, where Di's copy waits to be posted.
class Court:
    def __init__(self, server):
        self.server = server
        ada = Person("ada").sign_in()
        ada("court_settings/update", change=edit(
            ada("court_settings/current")["settings"], zone=ZONE))
        others = [f"lawyer{i}" for i in range(PARTIES - 4)]
        self.people = invite(server, ada, ["pat", "sid", "max", "lee"] + others, ["nell"])
        server.restart()  # Printing a million notices of service would only slow the rest.
        nell, sid, max, lee = self.cast("nell sid max lee")
        for name in ["max", "lee"] + others:
            ada("people/update", id=self.people[name].id,
                change=edit({"name": name}, bar_number="1"))

        self.large = large = Case(nell, "27-CV-1", "In re Quay Street")
        large.add_party("Pat", account_id=sid.id)
        large.add_party("Bo", address="1 Quay St")
        large.add_client("Cam", max)
        large.add_client("Lee's client", lee)
        for name in others:
            large.add_client(f"Client of {name}", self.people[name])

        filers = [self.people[name] for name in others]
        seen = lee("filings/preview", case_id=large.id, audience="everyone")
        large.file(filers[0], "Complaint", seen=seen)
        together(
            lambda i: large.file(filers[i % len(filers)], "Notice", seen=seen, responds_to=1),
            range(1, FILINGS))

        self.small = small = Case(nell, "27-CV-2", "Eve v. Di")
        small.add_client("Eve", lee)
        small.add_party("Di", address="2 Dock Rd")
        small.file(lee, "Petition")

    def cast(self, names):
        return [self.people[name] for name in names.split()]


def quickly(person, call):
    # The best of a few tries, since other tests share the machine.
    for _ in range(5):
        started = time.monotonic()
        reply = person(call)
        if time.monotonic() - started < 0.5:
            return reply
    raise AssertionError(f"{call} took {person.name} over half a second")


def everyone_reads_their_cases(court):
    (lee, sid, nell), large, small = court.cast("lee sid nell"), court.large, court.small
    for reader in [lee, sid, nell]:
        counts = {it["id"]: it["filings"] for it in quickly(reader, "cases/list")}
        assert counts == {large.id: FILINGS} | ({} if reader is sid else {small.id: 1})

        # The page searches these rows, and picks from them the filing to respond to.
        docket = reader("docket/list", case_id=large.id)
        assert [it["number"] for it in docket] == list(range(1, FILINGS + 1))
        assert [it["number"] for it in docket if it["title"] == "Complaint"] == [1]
        for number in [1, FILINGS]:
            assert reader("docket/one", case_id=large.id, number=number)["document"]

    assert len(lee("inbox/list")) == len(sid("inbox/list")) == FILINGS
    assert quickly(lee, "inbox/count_new") == quickly(sid, "inbox/count_new") == FILINGS
    lee("inbox/mark_opened", case_id=large.id, number=1)
    assert quickly(lee, "inbox/count_new") == FILINGS - 1
    assert lee("docket/one", case_id=small.id, number=1)["document"]["title"] == "Petition"


# Gives each export of this kind, with the names of the arguments that its caller passes.
def exports(kind):
    for source in sorted(pathlib.Path(__file__).resolve().parent.parent.glob("src/*.stet")):
        found = re.findall(rf"export {kind} (\w+)\((.*?)\)", source.read_text(), re.S)
        for name, parameters in found:
            names = re.findall(r"(\w+): (?!User|Staff|Now|State|Tx)", parameters)
            yield f"{source.stem}/{name}", names


# This finds the queries by itself, so it covers those that are added later.
def every_query_answers_everyone(court):
    large = court.large
    known = {
        "id": large.id, "case_id": large.id, "number": 1, "audience": "everyone",
        "party_id": large.parties["Bo"], "pile": "post", "search": "", "page": 1,
    }
    failures = []
    for call, names in exports("query"):
        answered = 0
        for person in court.cast("ada nell sid pat max lee"):
            try:
                person(call, **{name: known[name] for name in names})
                answered += 1
            except Refused as refusal:
                if refusal.status not in (403, 404):
                    failures.append(f"{call} answered {person.name} with {refusal.status}")
        if answered == 0:
            failures.append(f"{call} answered nobody")
    assert not failures, "\n".join(failures)


# Gives the rows on every page.
def desk(clerk, pile, search=""):
    def page(number):
        return clerk("follow_ups/waiting", pile=pile, search=search, page=number)

    return [row for it in together(page, range(1, page(1)["page_count"] + 1)) for row in it["rows"]]


def copies(rows):
    return [(it["party_name"], it["task"]["number"]) for it in rows]


def to_all_filings(*names):
    return [(name, number) for number in range(1, FILINGS + 1) for name in names]


def a_clerk_works_through_the_desk(court):
    [nell] = court.cast("nell")
    assert nell("follow_ups/count") == {"flags": 0, "post": FILINGS + 1}
    for search, copy in [("di petition", ("Di", 1)), (f"Bo {FILINGS}", ("Bo", FILINGS))]:
        [row] = desk(nell, "post", search)
        assert copies([row]) == [copy]
        nell("follow_ups/mark_posted", seen=row["task"])
    assert nell("follow_ups/count") == {"flags": 0, "post": FILINGS - 1}
    assert copies(desk(nell, "post")) == to_all_filings("Bo")[:-1]


def is_refused(person, call, **arguments):
    try:
        person(call, **arguments)
        return False
    except Refused as refusal:
        assert refusal.status == 404, refusal
        return True


def change_party(case, name, why=None, **changes):
    listed = case.clerk("roster/list", case_id=case.id)
    [was] = [it["details"] for it in listed if it["id"] == case.parties[name]]
    case.clerk("parties/update", case_id=case.id, party_id=case.parties[name],
               change=edit(was, **changes), why=why)


def some_lists(case):
    return [case.clerk("docket/one", case_id=case.id, number=number)["filing"]
            for number in [1, 2, FILINGS // 2, FILINGS]]


def a_clerk_corrects_an_account_and_an_address(court):
    (nell, pat, sid), large = court.cast("nell pat sid"), court.large
    issued = some_lists(large)
    change_party(large, "Pat", account_id=pat.id)
    change_party(large, "Bo", "was_wrong", address="7 Mill Rd")
    for is_restarted in [False, True]:
        if is_restarted:
            court.server.restart()
        assert is_refused(sid, "cases/heading", id=large.id)
        assert is_refused(sid, "docket/one", case_id=large.id, number=1)
        assert pat("docket/one", case_id=large.id, number=1)["document"]["title"] == "Complaint"
        assert nell("follow_ups/count") == {"flags": 2 * FILINGS, "post": 0}
        assert some_lists(large) == issued
    assert copies(desk(nell, "flags")) == to_all_filings("Pat", "Bo")


def a_clerk_stops_a_lawyer_and_closes_the_case(court):
    (nell, max, lee), large = court.cast("nell max lee"), court.large
    issued = some_lists(large)
    nell("counsel/change_dates", which=large.clients["max"],
         change=edit({"starts": EARLIER}, stops=TODAY))
    assert copies(desk(nell, "flags", "Cam")) == to_all_filings("Cam")
    assert some_lists(large) == issued

    assert large.file(lee, "Offer", "lawyers_only") == FILINGS + 1
    lines = nell("docket/one", case_id=large.id, number=FILINGS + 1)["filing"]["service_list"]
    assert [it["party_name"] for it in lines if "flagged" in it["service"]] == ["Pat", "Bo", "Cam"]
    assert is_refused(max, "docket/one", case_id=large.id, number=FILINGS + 1)
    assert quickly(max, "cases/list")[0]["filings"] == quickly(max, "inbox/count_new") == FILINGS
    nell("cases/set_closed", id=large.id, is_closed=True)
    assert nell("cases/heading", id=large.id)["is_closed"]


# Each starts from what the one before it left, since the case takes a while to build.
CHECKS = [
    everyone_reads_their_cases, every_query_answers_everyone, a_clerk_works_through_the_desk,
    a_clerk_corrects_an_account_and_an_address, a_clerk_stops_a_lawyer_and_closes_the_case,
]


def main():
    with tempfile.TemporaryDirectory() as folder:
        server = Server(folder)
        try:
            server.start(prints_mail=True)
            court = Court(server)
            for check in CHECKS:
                check(court)
                print(f"ok: {check.__name__}", flush=True)
        finally:
            server.kill()


if __name__ == "__main__":
    main()
