#!/usr/bin/env python3
"""Runs a large election through the built server: a register that fills the largest file that can
be imported, and 40 nominations, one of which has the most names allowed. All of those are given up on."""
import http.cookiejar, json, os, subprocess, tempfile, time, urllib.error, urllib.request, uuid

URL = os.environ["URL"]
MEMBERS = 200_000
BRANCHES = list("ABCDEFGHIJKL")
browser = urllib.request.build_opener(
    urllib.request.ProxyHandler({}), urllib.request.HTTPCookieProcessor(http.cookiejar.CookieJar()))
slowest = {}


def post(name, body, content_type):
    headers = {"Content-Type": content_type, "Idempotency-Key": str(uuid.uuid4()), "Origin": URL}
    started = time.monotonic()
    try:
        reply = browser.open(urllib.request.Request(f"{URL}/_calls/{name}", body, headers), timeout=60)
    except urllib.error.HTTPError as refusal:
        raise SystemExit(f"{name} got {refusal.code}: {refusal.read().decode()}")
    text = reply.read()
    slowest[name] = max(slowest.get(name, 0), time.monotonic() - started)
    return json.loads(text) if text else None


def call(name, **arguments):
    return post(name, json.dumps(arguments).encode(), "application/json")


def import_register(shift, phone):
    rows = (f"{n},M{shift} {n},{BRANCHES[(n + shift) % 12]},{phone}" for n in range(MEMBERS))
    sheet = "number,name,branch,phone\n" + "\n".join(rows)
    assert 4_500_000 < len(sheet) <= 5_000_000, len(sheet)
    arguments = 'Content-Disposition: form-data; name="arguments"\r\n\r\n{"file": 1}'
    part = 'Content-Disposition: form-data; name="file"; filename="register.csv"\r\nContent-Type: text/csv'
    body = f"--edge\r\n{arguments}\r\n--edge\r\n{part}\r\n\r\n{sheet}\r\n--edge--\r\n"
    return post("register_import/from_file", body.encode(), "multipart/form-data; boundary=edge")


def require_tries(tries, hours):
    was = call("election/current")
    requirements = {**was["requirements"], "effort": {"tries": tries, "hours_between": hours}}
    call("election/update", change={"was": was, "now": {**was, "requirements": requirements}})


def not_reached():
    return sum(it["tally"]["not_reached"] for it in call("nominations/overview")["nominations"])


def wait_until_serving():
    for _ in range(300):
        try:
            return browser.open(f"{URL}/healthz")
        except OSError:
            time.sleep(0.1)
    raise SystemExit("the server didn't start")


def run_election():
    call("account/sign_in", email="officer@example.com", password="a-long-password")
    call("links/to_outsider", seen=call("people/list")[0]["link"])
    was = call("election/current")
    now = {**was, "branches": BRANCHES, "requirements": {"heads": 50, "branches": 6}}
    call("election/update", change={"was": was, "now": now})
    assert import_register(0, "5550")["added"] == MEMBERS

    for candidate in range(40):
        first = 1000 * (candidate + 1)
        named = range(first, first + (500 if candidate == 0 else 75))
        call("names/nominate", candidate=str(candidate), supporters=[str(n) for n in named])
    assert len(call("call_list/all")) == 500 + 39 * 75

    for member in range(1000, 1500):
        call("phoning/miss", member=str(member), note="")
    for _ in range(9):
        latest = call("phoning/miss", member="1000", note="")
    require_tries(10, hours=0)
    assert not_reached() == 1
    call("phoning/remove_miss", member="1000", id=latest)
    assert not_reached() == 0
    require_tries(1, hours=72)
    assert not_reached() == 500
    assert sum(it["need"] == "not_reached" for it in call("call_list/all")) == 500
    given_up = call("nominations/detail", candidate="0")["supporters"][0]["given_up"]
    call("tries/try_again", seen=given_up, reason="Home")
    assert not_reached() == 499

    # Every phone number is respelled, which undoes no tries.
    assert import_register(0, "5-550")["already_there"] == MEMBERS
    assert not_reached() == 499

    # Everyone moves to another branch, and gets a new name and phone number.
    assert import_register(1, "5551")["already_there"] == MEMBERS
    assert not_reached() == 0
    assert [it["text"] for it in call("election/changes", count=4)] == [
        "Imported 200,000 members, 0 of them new.",
        "Renamed M0 199999 (199999) to M1 199999.",
        "Changed the phone number of M0 199999 (199999).",
        "Moved M0 199999 (199999) from H to I.",
    ]
    for member in range(1000, 1500):
        call("answers/record", candidate="0", member=str(member), verdict="confirmed")
    call("decisions/declare_valid", seen=call("nominations/detail", candidate="0")["summary"])

    standings = [it["standing"] for it in call("nominations/overview")["nominations"]]
    assert standings == ["checking"] * 39 + ["valid"], standings
    assert call("register/suggest", typed="999")[0]["number"] == "999"
    query = {"search": "", "filter": "", "sort": "", "page": 1, "page_size": 25}
    assert call("register/list", query=query)["total"] == MEMBERS
    assert call("call_list/card", member="2000")["call"]["need"] == "could_matter"
    assert len(call("election/changes", count=51)) == 51


with tempfile.TemporaryDirectory() as folder:
    settings = {"DATA": f"{folder}/data", "ADMIN_EMAIL": "officer@example.com", "ADMIN_PASSWORD": "a-long-password"}
    server = subprocess.Popen([os.environ["PROGRAM"]], env={**os.environ, **settings}, stderr=subprocess.DEVNULL)
    try:
        wait_until_serving()
        run_election()
    finally:
        server.terminate()
        server.wait()

for name, seconds in slowest.items():
    print(f"{seconds * 1000:6.0f} ms  {name}")
