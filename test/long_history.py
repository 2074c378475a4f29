#!/usr/bin/env python3
"""Runs the built server on 50 years of daily records for 20 partners, with the largest figures that
it accepts and 5,000 passes, and has several callers claim one turn, or pass one day, at once."""
import datetime
import json
import os
import subprocess
import time
import urllib.error
import urllib.request
from concurrent.futures import ThreadPoolExecutor
from decimal import Decimal

ADMIN = "the-admin-token-for-this-script"
PARTNERS = 20
DAYS = 50 * 365
LARGEST = 10_000_000
PASSES = 5000
YESTERDAY = datetime.datetime.now(datetime.timezone.utc).date() - datetime.timedelta(days=1)
FIRST_DAY = YESTERDAY - datetime.timedelta(days=DAYS)


def call(token, method, path, body=None):
    request = urllib.request.Request(
        os.environ["URL"] + path,
        data=None if body is None else json.dumps(body, default=str).encode(),
        method=method,
        headers={"authorization": f"Bearer {token}", "content-type": "application/json"},
    )
    try:
        reply = urllib.request.urlopen(request, timeout=60)
    except urllib.error.HTTPError as refusal:
        reply = refusal
    return reply.status, json.loads(reply.read() or "null", parse_float=Decimal)


def succeed(token, method, path, body=None):
    status, reply = call(token, method, path, body)
    assert status < 300, (method, path, status, reply)
    return reply


def timed(token, method, path, body=None):
    began = time.monotonic()
    reply = succeed(token, method, path, body)
    print(f"{time.monotonic() - began:5.2f} s  {method} {path}")
    return reply


def run_sql(statement):
    subprocess.run(["psql", "-qXc", statement, os.environ["DATABASE_URL"]], check=True)


def wait_until_up():
    for _ in range(300):
        try:
            return urllib.request.urlopen(os.environ["URL"] + "/healthz")
        except OSError:
            time.sleep(0.1)
    raise TimeoutError("the server didn't start")


def add_account(role):
    account = succeed(ADMIN, "POST", "/accounts", {"name": role, "role": role})
    return succeed(ADMIN, "POST", f"/accounts/{account['id']}/token")["token"]


def enter_agreement(lawyer):
    for number in range(PARTNERS):
        succeed(lawyer, "POST", "/partners", {"name": f"Partner {number + 1}"})
    for year in range(50):
        shares = [
            {"partner_id": at + 1, "percent": 5.5 if (at + year) % 2 else 4.5}
            for at in range(PARTNERS)
        ]
        day = FIRST_DAY + datetime.timedelta(days=365 * year)
        succeed(lawyer, "POST", "/ownership", {"effective_on": day, "shares": shares})
    terms = {"limit_ahead": 1_000_000_000, "cargo_size": LARGEST, "settlement_price": 10_000}
    succeed(lawyer, "POST", "/terms", {"effective_on": FIRST_DAY, **terms})


# Each day has production and a loss, and every other day a cargo. One request for each would take
# too long, so these go straight into the database.
def insert_history():
    statement = f"""
        insert into movement (day, kind, barrels, partner_id, bill_of_lading, recorded_by)
        select date '{FIRST_DAY}' + n, kind, barrels, partner_id, bill, 3
        from generate_series(0, {DAYS - 1}) n, lateral (values
          ('production', 5000100.07, null, null),
          ('loss', 100.07, null, null),
          ('loading', {LARGEST}, n / 2 % {PARTNERS} + 1, 'B' || n)
        ) entry (kind, barrels, partner_id, bill)
        where kind <> 'loading' or n % 2 = 1"""
    run_sql(statement)


def check_routes(lawyer, terminal):
    timed(terminal, "PUT", "/tanks", {"capacity": 1_000_000_000})
    added = timed(terminal, "POST", "/production", {"day": YESTERDAY, "barrels": LARGEST - 1})
    correction = {"barrels": LARGEST, "reason": "x" * 2000}
    timed(terminal, "POST", f"/movements/{added['id']}/corrections", correction)
    assert len(timed(lawyer, "GET", "/movements")["items"]) == 500

    positions = timed(lawyer, "GET", "/positions")
    assert sum(partner["position"] for partner in positions["partners"]) == 0
    assert sum(partner["in_tanks"] for partner in positions["partners"]) == LARGEST

    statement = timed(lawyer, "GET", "/partners/1/statement")
    assert len(statement["past_cargoes"]) == DAYS // 2
    assert statement["past_cargoes"][-1]["position_after"] == positions["partners"][0]["position"]

    schedule = timed(lawyer, "GET", f"/schedule?days=1096&daily_production={LARGEST}")
    assert len(schedule["cargoes"]) == 1000 and schedule["tanks_full_on"] is None
    furthest_behind = min(positions["partners"], key=lambda partner: partner["position"])
    assert schedule["cargoes"][0]["partner_id"] == furthest_behind["partner_id"]
    return furthest_behind["partner_id"]


def check_whole_barrels(lawyer):
    exact = succeed(lawyer, "GET", "/positions")["partners"]
    rounded = timed(lawyer, "GET", "/positions?round=barrel")["partners"]
    assert sum(partner["position"] for partner in rounded) == 0
    for before, after in zip(exact, rounded, strict=True):
        position = after["position"]
        assert position % 1 == 0 and abs(position - before["position"]) < 1
        assert after == {**before, "position": position}

    furthest_ahead = max(rounded, key=lambda partner: partner["position"])
    path = f"/partners/{furthest_ahead['partner_id']}/statement?round=barrel"
    statement = timed(lawyer, "GET", path)
    assert statement["figures"] == furthest_ahead
    assert statement["settlement"]["would_pay"] == furthest_ahead["position"] * 10_000


def check_race(terminal, partner_id):
    def load(number):
        cargo = {"day": YESTERDAY, "partner_id": partner_id, "barrels": LARGEST}
        return call(terminal, "POST", "/loadings", {**cargo, "bill_of_lading": f"R{number}"})[0]

    with ThreadPoolExecutor(8) as pool:
        statuses = sorted(pool.map(load, range(8)))
    assert statuses == [201] + [409] * 7, statuses


# Ordinary writes all read the whole history, so each conflicts with the others.
def check_busy_terminal(terminal):
    def report(number):
        body = {"barrels": 5000200, "reason": "Meter proved"}
        return call(terminal, "POST", f"/movements/{number * 5 + 1}/corrections", body)[0]

    began = time.monotonic()
    with ThreadPoolExecutor(8) as pool:
        statuses = list(pool.map(report, range(16)))
    print(f"{time.monotonic() - began:5.2f} s  16 corrections, 8 at a time")
    assert statuses == [201] * 16, statuses


# The partner furthest behind passes a day at a time, and the latest is entered first. So each of
# 1,000 cargoes has to follow the whole run of passes to its end. Each past loading has all the
# other partners passing.
def check_many_passes(lawyer, terminal):
    path = f"/schedule?days=1096&daily_production={LARGEST}"
    passer = succeed(lawyer, "GET", path)["cargoes"][0]["partner_id"]
    run_sql(f"""
        insert into pass (partner_id, first_day, last_day, recorded_by)
        select {passer}, date '{YESTERDAY}' + n, date '{YESTERDAY}' + n, 2
        from generate_series({PASSES - 1}, 0, -1) n;
        update movement
        set passing = array(select id from partner where id <> partner_id order by id)
        where kind = 'loading';""")
    assert len(timed(lawyer, "GET", "/passes")["items"]) == 500

    cargoes = timed(lawyer, "GET", path)["cargoes"]
    assert [cargo["passing"] for cargo in cargoes] == [[passer]] * 1000
    assert all(cargo["partner_id"] != passer and cargo["turn_lost_on"] is None for cargo in cargoes)
    statement = timed(lawyer, "GET", f"/partners/{passer}/statement")
    assert statement["turn"] is None
    assert {wait["reason"] for wait in statement["waits_for"]} == {"passed"}

    # At this rate the window outlasts the passes.
    [cargo] = timed(lawyer, "GET", "/schedule?days=1096&daily_production=10000")["cargoes"]
    assert cargo["turn_lost_on"] == str(YESTERDAY + datetime.timedelta(days=PASSES))

    loading = {"day": YESTERDAY, "partner_id": cargoes[0]["partner_id"], "barrels": 1000}
    timed(terminal, "POST", "/loadings", {**loading, "bill_of_lading": "P"})


# Today has no report yet, so this loading is judged twice.
def check_unreported_day(lawyer, terminal):
    cargo = succeed(lawyer, "GET", "/schedule")["cargoes"][0]
    today = YESTERDAY + datetime.timedelta(days=1)
    loading = {"day": today, "partner_id": cargo["partner_id"], "barrels": 1, "bill_of_lading": "U"}
    timed(terminal, "POST", "/loadings", loading)
    statement = timed(lawyer, "GET", "/partners/1/statement")
    assert f"only reported through {YESTERDAY}" in statement["summary"]


def check_pass_race(lawyer):
    path, days = "/partners/1/passes", {"from": "2199-01-01", "through": "2199-12-31"}
    added = timed(lawyer, "POST", path, days)
    timed(lawyer, "DELETE", f"/passes/{added['id']}")
    with ThreadPoolExecutor(8) as pool:
        replies = pool.map(lambda _: call(lawyer, "POST", path, days), range(8))
    outcomes = sorted((status, reply.get("code")) for status, reply in replies)
    assert outcomes == [(201, None)] + [(409, "already_passed")] * 7, outcomes


# Each of 1,000 cargoes has a window with no end, in which every day has a new price. Only the last
# day that can be entered changes the limit.
def check_distant_change(lawyer, terminal):
    today, last_day = YESTERDAY + datetime.timedelta(days=1), datetime.date(2199, 12, 31)
    run_sql(f"""
        insert into terms (effective_on, limit_ahead, cargo_size, settlement_price, recorded_by)
        select date '{today}' + n, 1000000000, 10000, n % 10000, 2
        from generate_series(0, {(last_day - today).days}) n""")
    terms = {"limit_ahead": 0, "cargo_size": 10_000, "settlement_price": 0}
    succeed(lawyer, "POST", "/terms", {"effective_on": last_day, **terms})
    timed(terminal, "POST", "/production", {"day": today, "barrels": LARGEST})

    cargoes = timed(lawyer, "GET", "/schedule?daily_production=0")["cargoes"]
    assert [cargo["agreement_changes_on"] for cargo in cargoes] == [str(last_day)] * 1000
    turn = timed(lawyer, "GET", f"/partners/{cargoes[0]['partner_id']}/statement")["turn"]
    assert turn["agreement_changes_on"] is None

    # Each of those turns is now lost on the last day that's searched.
    drop = today + datetime.timedelta(days=60)
    succeed(lawyer, "POST", "/terms", {**terms, "effective_on": drop, "cargo_size": LARGEST})
    cargoes = timed(lawyer, "GET", "/schedule?daily_production=0")["cargoes"]
    assert [cargo["turn_lost_on"] for cargo in cargoes] == [str(drop)] * 1000


server = subprocess.Popen([os.environ["PROGRAM"]], env={**os.environ, "ADMIN_TOKEN": ADMIN})
try:
    wait_until_up()
    lawyer, terminal = add_account("lawyer"), add_account("terminal")
    enter_agreement(lawyer)
    insert_history()
    check_race(terminal, check_routes(lawyer, terminal))
    check_busy_terminal(terminal)
    check_whole_barrels(lawyer)
    check_many_passes(lawyer, terminal)
    check_unreported_day(lawyer, terminal)
    check_pass_race(lawyer)
    check_distant_change(lawyer, terminal)
finally:
    server.terminate()
    server.wait()
