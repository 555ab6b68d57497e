#!/usr/bin/env python3
"""Runs two copies of the built server on one database, with many people working at once, and then
with the largest requests. Pass a number to enter that many expenses. It needs psql."""
import http.client
import json
import os
import subprocess
import sys
import time
from concurrent.futures import ThreadPoolExecutor
from decimal import Decimal

EXPENSES = int(sys.argv[1]) if len(sys.argv) > 1 else 600
PORTS = [int(os.environ["PORT"]), int(os.environ["PORT"]) + 1]
ADMIN = "an admin's token for this script"
LARGEST = 1_000_000_000
LONG_CLAIM = 20_000
BACKLOG = 30_000


def send(token, method, path, body, copy):
    connection = http.client.HTTPConnection("127.0.0.1", PORTS[copy % 2], timeout=60)
    headers = {"authorization": f"Bearer {token}", "content-type": "application/json"}
    text = None if body is None else json.dumps(body, separators=(",", ":"))
    connection.request(method, path, text, headers)
    reply = connection.getresponse()
    answer = reply.read()
    connection.close()
    return reply.status, answer


def call(token, method, path, body=None, expect=200, copy=0):
    status, answer = send(token, method, path, body, copy)
    assert status == expect, (method, path, status, answer[:300])
    return json.loads(answer, parse_float=Decimal)


def timed(name, work):
    began = time.monotonic()
    result = work()
    print(f"{name}: {time.monotonic() - began:.2f} s", flush=True)
    return result


def at_once(count, work):
    with ThreadPoolExecutor(8) as pool:
        return list(pool.map(work, range(count)))


def wait_until_up(copy):
    for _ in range(600):
        try:
            return call(ADMIN, "GET", "/donors", copy=copy)
        except ConnectionError:
            time.sleep(0.1)
    sys.exit("the server didn't start")


def person(role, **more):
    account = call(ADMIN, "POST", "/accounts", {"name": role, "role": role, **more}, 201)
    return call(ADMIN, "POST", f"/accounts/{account['id']}/token", expect=201)["token"]


def add_grant(finance, name, ends_on, budget, percent=7):
    terms = {"donor_id": 1, "name": name, "starts_on": "2020-01-01", "ends_on": ends_on,
             "locations": ["azraq"], "overhead_percent": percent, "budget": budget}
    return call(finance, "POST", "/grants", terms, 201)


def spend(program, category, amount, copy=0, description="Trucking"):
    receipt = {"spent_on": "2020-06-01", "location": "azraq", "category": category,
               "amount": amount, "description": description}
    return call(program, "POST", "/expenses", receipt, 201, copy)


def many_at_once(program, finance, donor):
    """Each expense is 10, and the sooner grant can pay for all but 5 of the whole."""
    spent = 10 * EXPENSES
    sooner = add_grant(finance, "Sooner", "2020-12-31", {"water": spent - 5})["id"]
    later = add_grant(finance, "Later", "2021-12-31", {"water": 505})["id"]
    timed("expenses", lambda: at_once(EXPENSES, lambda i: spend(program, "water", 10, i)))

    claim = timed("claim", lambda: call(finance, "POST", f"/grants/{sooner}/claims", {}, 201))
    assert (claim["lines"], claim["cost"]) == (EXPENSES, spent - 5), claim

    # The later grant has room for only 500 of what's disallowed.
    path = f"/claims/{claim['id']}"
    timed("decisions", lambda: at_once(100, lambda i: call(
        donor, "POST", f"{path}/lines/{i + 1}/disallow", {"reason": "No receipt"}, copy=i)))
    claim = timed("totals", lambda: call(donor, "GET", path))
    assert (claim["cost_disallowed"], claim["overhead_reversed"]) == (1000, 70), claim
    assert call(finance, "POST", f"/grants/{later}/claims", {}, 201)["cost"] == 505

    report = timed("unclaimed", lambda: call(finance, "GET", "/reports/unclaimed"))
    assert (report["spent"], report["unclaimed"]) == (spent, 500), report
    assert len(timed("lines", lambda: call(donor, "GET", f"{path}/lines"))["items"]) == 200
    rejected = timed("rejected", lambda: call(finance, "GET", "/expenses?only=rejected"))
    assert len(rejected["items"]) == 50


def claims_at_once(program, finance):
    grant = add_grant(finance, "Piecemeal", "2020-12-31", {"fuel": 100})["id"]
    expenses = [spend(program, "fuel", 1)["id"] for _ in range(100)]
    timed("claims", lambda: at_once(100, lambda i: call(
        finance, "POST", f"/grants/{grant}/claims", {"expense_ids": [expenses[i]]}, 201, i)))
    numbers = [made["number"] for made in call(finance, "GET", f"/claims?grant_id={grant}")["items"]]
    assert numbers == list(range(1, 101)), numbers


def vouchers_at_once(program):
    """Each voucher is sent eight times, with a different dash in each."""
    for number in range(20):
        receipts = [{"spent_on": "2020-06-01", "location": "azraq", "category": "soap", "amount": 1,
                     "description": "Soap", "voucher": f"PV{dash}{number}".ljust(64, "م")}
                    for dash in "-\u2010\u2011\u2012\u2013\u2014\u2015\u2212"]
        statuses = at_once(8, lambda i: send(program, "POST", "/expenses", receipts[i], i)[0])
        assert sorted(statuses) == [201] + 7 * [409], statuses


def credits_at_once(program, finance, donor):
    """Each line has room for five of the eight credits that are sent for it."""
    grant = add_grant(finance, "Audited", "2020-12-31", {"tents": 10_000})["id"]
    for _ in range(20):
        spend(program, "tents", 500)
    path = f"/claims/{call(finance, 'POST', f'/grants/{grant}/claims', {}, 201)['id']}"

    def credit(i):
        token, verb = (donor, "disallow") if i % 4 < 2 else (finance, "withdraw")
        body = {"reason": "م" * 2000, "amount": 100}
        return send(token, "POST", f"{path}/lines/{i // 8 + 1}/{verb}", body, i)[0]

    statuses = timed("credits", lambda: at_once(160, credit))
    assert sorted(statuses) == 100 * [200] + 60 * [409], statuses
    listed = call(donor, "GET", f"{path}/credits")["items"]
    assert [made["number"] for made in listed] == list(range(1, 101))
    assert sum(made["cost"] + made["overhead"] for made in listed) == 10_700
    assert call(donor, "GET", path)["due"] == 0


def refunds_at_once(program, finance):
    """Each expense has room for three of the eight refunds that are sent for it."""
    grant = add_grant(finance, "Refunded", "2020-12-31", {"rent": 20_000})["id"]
    paths = [f"/expenses/{spend(program, 'rent', 1000)['id']}" for _ in range(20)]
    statuses = timed("refunds", lambda: at_once(160, lambda i: send(
        finance, "POST", f"{paths[i // 8]}/refund", {"amount": 300}, i)[0]))
    assert sorted(statuses) == 60 * [200] + 100 * [409], statuses
    assert [call(finance, "GET", path)["refunded"] for path in paths] == 20 * [900]
    assert call(finance, "GET", f"/grants/{grant}")["budget_lines"][0]["unspent"] == 18_000


def long_claim(program, finance):
    """A backlog that's too large to claim, and then the largest claim, which takes seconds, while
    staff go on entering expenses on the same grant."""
    grant = add_grant(finance, "Long", "2020-12-31", {"cash": LARGEST})
    subprocess.run(["psql", os.environ["DATABASE_URL"], "--quiet", "--command", f"""
        with spent as (
          insert into expense (spent_on, location, category, amount, description, entered_by)
          select date '2020-05-31' + (n > {LONG_CLAIM})::int, 'azraq', 'cash', 10, 'Cash', 1
          from generate_series(1, {BACKLOG}) n
          returning id)
        insert into share (expense_id, grant_id, budget_line_id, amount, status)
        select id, {grant["id"]}, {grant["budget_lines"][0]["id"]}, 10, 'proposed' from spent;
        analyze expense, share"""], check=True)

    path = f"/grants/{grant['id']}"
    began = time.monotonic()
    refused = timed("refused claim", lambda: call(finance, "POST", f"{path}/claims", {}, 409))
    assert refused["code"] == "too_many_lines" and time.monotonic() - began < 3, refused

    with ThreadPoolExecutor(1) as pool:
        claim = pool.submit(timed, "long claim", lambda: call(
            finance, "POST", f"{path}/claims", {"through": "2020-05-31"}, 201))
        entered = 0
        while not claim.done():
            spend(program, "cash", 10, entered)
            entered += 1
            time.sleep(0.1)

    line = call(finance, "GET", path)["budget_lines"][0]
    assert line["claimed"] == claim.result()["cost"] == 10 * LONG_CLAIM, line
    assert line["claimed"] + line["proposed"] == 10 * (BACKLOG + entered), line

    path = f"/claims/{claim.result()['id']}"
    timed("credit on the long claim", lambda: call(
        finance, "POST", f"{path}/lines/{LONG_CLAIM}/withdraw", {"reason": "Twice", "amount": 1}))
    assert call(finance, "GET", path)["due"] == claim.result()["due"] - Decimal("1.07")


def largest_requests(program, finance):
    """A grant that nearly fills a request's body, with the largest amounts."""
    budget = {f"c{i}": LARGEST for i in range(3300)}
    grant = timed("largest grant", lambda: add_grant(finance, "Vast", "2100-01-01", budget, 100))
    spend(program, "c0", LARGEST, description="م" * 2000)
    assert call(finance, "POST", f"/grants/{grant['id']}/claims", {}, 201)["due"] == 2 * LARGEST
    timed("largest amendment", lambda: call(
        finance, "PATCH", f"/grants/{grant['id']}", {"budget": budget}))

    report = timed("lapsing", lambda: call(finance, "GET", "/reports/lapsing?within_days=36500"))
    assert report["unspent"] == report["overhead"] == 3299 * LARGEST

    expense = spend(program, "c1", LARGEST)["id"]
    shares = [{"budget_line_id": line["id"], "amount": 1} for line in grant["budget_lines"][:1700]]
    timed("largest division", lambda: call(
        finance, "PUT", f"/expenses/{expense}/proposal", {"shares": shares}, 409))
    refunded = call(finance, "POST", f"/expenses/{expense}/refund", {"amount": LARGEST})
    assert (refunded["refunded"], refunded["shares"]) == (LARGEST, []), refunded


def main():
    with open("server.log", "w") as log:
        servers = [
            subprocess.Popen([os.environ["PROGRAM"]], stderr=log,
                             env={**os.environ, "PORT": str(port), "ADMIN_TOKEN": ADMIN})
            for port in PORTS]
    try:
        wait_until_up(0)
        wait_until_up(1)
        call(ADMIN, "POST", "/donors", {"name": "North"}, 201)
        program, finance, donor = person("program"), person("finance"), person("donor", donor_id=1)
        many_at_once(program, finance, donor)
        claims_at_once(program, finance)
        vouchers_at_once(program)
        credits_at_once(program, finance, donor)
        refunds_at_once(program, finance)
        long_claim(program, finance)
        largest_requests(program, finance)
    finally:
        for server in servers:
            server.terminate()
            server.wait()


main()
