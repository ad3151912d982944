#!/usr/bin/env python3
"""Runs two copies of the built server on one database. It races them, and then takes the largest
contract that the limits allow through every route."""
import datetime
import http.client
import json
import os
import secrets
import subprocess
import time
from concurrent.futures import ThreadPoolExecutor
from decimal import Decimal

PORTS = [int(os.environ["PORT"]), int(os.environ["PORT"]) + 1]
ADMIN = secrets.token_hex(16)
TODAY = datetime.datetime.now(datetime.timezone.utc).date()
NOW = TODAY.year * 4 + (TODAY.month - 1) // 3


def call(token, method, path, body=None, copy=0):
    connection = http.client.HTTPConnection("127.0.0.1", PORTS[copy], timeout=60)
    headers = {"Authorization": f"Bearer {token}", "Content-Type": "application/json"}
    try:
        connection.request(method, path, None if body is None else json.dumps(body), headers)
        reply = connection.getresponse()
        text = reply.read()
    finally:
        connection.close()
    return reply.status, json.loads(text, parse_float=Decimal) if text[:1] == b"{" else None


def ok(token, method, path, body=None):
    status, reply = call(token, method, path, body)
    assert status < 300, (method, path, status, reply)
    return reply


def wait_until_up(copy):
    for _ in range(300):
        try:
            if call(ADMIN, "GET", "/healthz", copy=copy)[0] == 200:
                return
        except OSError:
            pass
        time.sleep(0.1)
    raise AssertionError("the server didn't start")


def hire(role):
    account = ok(ADMIN, "POST", "/accounts", {"name": role, "role": role})
    return ok(ADMIN, "POST", f"/accounts/{account['id']}/token")["token"]


def quarter(index):
    return f"{index // 4}-Q{index % 4 + 1}"


def day_in(index, offset=0):
    return datetime.date(index // 4, index % 4 * 3 + 1, 1) + datetime.timedelta(offset)


def commitments(regions, minimum, price):
    commitment = {"minimum_gb": minimum, "price_per_gb": price, "overage_price_per_gb": price}
    return [{"region": region, **commitment} for region in regions]


def add_contract(accountant, supplier, first, last, regions, minimum, price):
    return ok(accountant, "POST", "/contracts", {
        "supplier": supplier, "reference": "R" * 200, "makeup_quarters": 40, "shift_percent": 100,
        "first_quarter": quarter(first), "last_quarter": quarter(last),
        "commitments": commitments(regions, minimum, price),
    })["id"]


def amend(accountant, contract, index, copy=0, **terms):
    body = {"reference": "R" * 200, "from_quarter": quarter(index), **terms}
    return call(accountant, "POST", f"/contracts/{contract}/amendments", body, copy)


def add_bill(accountant, contract, index, charges, **fields):
    body = {"contract_id": contract, "quarter": quarter(index), "reference": "B", "charges": charges}
    return ok(accountant, "POST", "/bills", {**body, **fields})["id"]


def confirm(engineer, contract, index):
    return ok(engineer, "POST", f"/contracts/{contract}/quarters/{quarter(index)}/confirm")


def race_usage_with_confirmation(accountant, engineer):
    contract = add_contract(accountant, "race", NOW - 1, NOW - 1, ["eu"], 100, 1)
    ok(engineer, "PUT", f"/usage/race/eu/{day_in(NOW - 1)}", {"gigabytes": 0})
    for turn in range(80):
        if turn % 2:
            confirm(engineer, contract, NOW - 1)
        with ThreadPoolExecutor(2) as pool:
            confirmed = pool.submit(confirm, engineer, contract, NOW - 1)
            time.sleep(turn / 20_000)
            path = f"/usage/race/eu/{day_in(NOW - 1, turn // 3)}"
            usage = pool.submit(call, engineer, "PUT", path, {"gigabytes": turn + 1}, copy=1)
        assert usage.result()[0] == 204
        shown = ok(engineer, "GET", f"/contracts/{contract}/quarters/{quarter(NOW - 1)}")
        assert shown["usage_confirmed"] == (shown["regions"] == confirmed.result()["regions"])


def race_usage_with_approval(accountant, engineer):
    for turn in range(80):
        supplier = f"race-{turn}"
        contract = add_contract(accountant, supplier, NOW - 1, NOW - 1, ["eu"], 100, 1)
        charge = {"region": "eu", "kind": "shortfall", "gigabytes": 100, "amount": 100}
        bill = add_bill(accountant, contract, NOW - 1, [charge])
        ok(engineer, "PUT", f"/usage/{supplier}/eu/{day_in(NOW - 1, 1)}", {"gigabytes": 0})
        confirm(engineer, contract, NOW - 1)
        with ThreadPoolExecutor(2) as pool:
            approval = pool.submit(call, accountant, "POST", f"/bills/{bill}/approve")
            time.sleep(turn / 20_000)
            path = f"/usage/{supplier}/eu/{day_in(NOW - 1)}"
            # A day of 0 GB leaves the charges right, and only withdraws the confirmation.
            usage = pool.submit(call, engineer, "PUT", path, {"gigabytes": turn % 2}, copy=1)
        statuses = (approval.result()[0], usage.result()[0])
        assert statuses in [(200, 409), (409, 204)], statuses


def race_amendment_with_approval(accountant, engineer):
    for turn in range(80):
        supplier = f"amended-{turn}"
        contract = add_contract(accountant, supplier, NOW - 1, NOW, ["eu"], 100, 1)
        charge = {"region": "eu", "kind": "shortfall", "gigabytes": 100, "amount": 100}
        bill = add_bill(accountant, contract, NOW - 1, [charge])
        ok(engineer, "PUT", f"/usage/{supplier}/eu/{day_in(NOW - 1)}", {"gigabytes": 0})
        confirm(engineer, contract, NOW - 1)
        with ThreadPoolExecutor(2) as pool:
            approval = pool.submit(call, accountant, "POST", f"/bills/{bill}/approve")
            time.sleep(turn / 10_000)
            dearer = commitments(["eu"], 100, 2)
            amended = pool.submit(amend, accountant, contract, NOW - 1, 1, commitments=dearer)
        statuses = (approval.result()[0], amended.result()[0])
        assert statuses in [(200, 409), (409, 201)], statuses


def race_two_amendments_for_a_region(accountant):
    for turn in range(80):
        rivals = [add_contract(accountant, f"rival-{turn}", NOW, NOW, [r], 1, 1) for r in "ab"]
        wanted = commitments(["eu"], 1, 1)
        with ThreadPoolExecutor(2) as pool:
            replies = pool.map(lambda n: amend(accountant, rivals[n], NOW, n, commitments=wanted), [0, 1])
        statuses = sorted(status for status, _ in replies)
        assert statuses == [201, 409], statuses


def amend_to_the_limit(accountant, contract, first, regions, most, price):
    """Lists every region afresh in each of 40 quarters, by 100 amendments. Returns the last id."""
    for n in range(100):
        listed = commitments(regions[n % 50:] + regions[:n % 50], most, price)
        status, added = amend(
            accountant, contract, first + n * 40 // 100, commitments=listed, makeup_quarters=40,
            shift_percent=100, last_quarter=quarter(first + 39),
        )
        assert status == 201, (status, added)
    assert amend(accountant, contract, first + 39, shift_percent=0)[0] == 400
    assert len(ok(accountant, "GET", f"/contracts/{contract}")["amendments"]) == 100
    return added["id"]


def amend_backward(accountant, first, regions, most, price):
    """Enters 100 amendments from the last quarter to the first, and deletes each quarter's in turn."""
    contract = add_contract(accountant, "backward", first, first + 39, regions, most, price)
    path, entered = f"/contracts/{contract}", []
    for n in range(100):
        index = first + (99 - n) * 40 // 100
        status, added = amend(accountant, contract, index, commitments=commitments(regions, n, price))
        assert status == 201, (status, added)
        entered.append((index, n, added["id"]))

    for index in reversed(range(first, first + 40)):
        shown = ok(accountant, "GET", f"{path}/quarters/{quarter(index)}")
        own = [amendment for amendment in entered if amendment[0] == index]
        assert [region["minimum_gb"] for region in shown["regions"]] == [own[-1][1]] * 50
        for _, _, amendment in reversed(own):
            ok(accountant, "DELETE", f"{path}/amendments/{amendment}")
    ok(accountant, "DELETE", path)


def settle_largest_contract(accountant, engineer):
    regions = [f"{n:064}" for n in range(50)]
    first, most, price = NOW - 39, 10**10, 10**4
    contract = add_contract(accountant, "big", first, NOW, regions, most, price)
    last_amendment = amend_to_the_limit(accountant, contract, first, regions, most, price)

    # Every region falls short in every quarter, so all 1,950 balances are carried to the end.
    charges = [
        {"region": region, "kind": "shortfall", "gigabytes": most, "amount": most * price}
        for region in regions
    ]
    for index in range(first, NOW):
        for region in regions:
            ok(engineer, "PUT", f"/usage/big/{region}/{day_in(index)}", {"gigabytes": 0})

    for index in range(first, NOW - 1):
        confirm(engineer, contract, index)
        ok(accountant, "POST", f"/bills/{add_bill(accountant, contract, index, charges)}/approve")

    for offset in range(90):
        path = f"/usage/big/{regions[0]}/{day_in(NOW - 1, offset)}"
        ok(engineer, "PUT", path, {"gigabytes": 10**8})

    # Nothing limits how many regions are under no contract.
    strays = [f"x{n:063}" for n in range(1000)]
    for region in reversed(strays):
        ok(engineer, "PUT", f"/usage/big/{region}/{day_in(NOW - 1)}", {"gigabytes": 10**8})
    unmatched = [{"region": region, "gigabytes": 10**8} for region in strays]

    confirmed = confirm(engineer, contract, NOW - 1)
    assert len(confirmed["carried_forward"]) == 1950 and confirmed["unmatched"] == unmatched
    bill = add_bill(accountant, contract, NOW - 1, charges * 4)
    assert len(ok(engineer, "GET", f"/bills/{bill}")["differences"]) == 200
    assert call(accountant, "POST", f"/bills/{bill}/approve")[0] == 409
    ok(accountant, "POST", f"/bills/{bill}/reject")

    # Each shortfall is off by the largest tolerance, which allows it only without the overage.
    owed = [most - 90 * 10**8] + [most] * 49
    rounded = [
        {"region": region, "kind": "shortfall", "gigabytes": gb - 10, "amount": (gb - 10) * price}
        for region, gb in zip(regions, owed)
    ]
    overage = [{**line, "kind": "overage", "gigabytes": 10, "amount": 10 * price} for line in rounded]
    bill = add_bill(accountant, contract, NOW - 1, rounded + overage, tolerance_gb=10)
    shown = ok(engineer, "GET", f"/bills/{bill}")
    assert shown["tolerated"] == [] and shown["unmatched"] == unmatched
    assert [line["kind"] for line in shown["differences"]] == ["shortfall"] * 50 + ["overage"] * 50
    assert call(accountant, "POST", f"/bills/{bill}/approve")[0] == 409
    ok(accountant, "POST", f"/bills/{bill}/reject")
    bill = add_bill(accountant, contract, NOW - 1, rounded, tolerance_gb=10)
    shown = ok(engineer, "GET", f"/bills/{bill}")
    assert [line["kind"] for line in shown["tolerated"]] == ["shortfall"] * 50

    statement = ok(engineer, "GET", f"/contracts/{contract}/quarters/{quarter(NOW)}")
    assert len(statement["expiring"]) == 2000
    prepaid = ok(engineer, "GET", "/prepaid")["items"]
    assert sum(item["left_gb"] for item in prepaid) == 1950 * most - 90 * 10**8
    assert sum(item["is_paid"] for item in prepaid) == 1900
    ok(accountant, "POST", f"/bills/{bill}/approve")
    assert ok(engineer, "GET", f"/contracts/{contract}/quarters/{quarter(NOW)}") == statement
    assert ok(engineer, "GET", "/prepaid")["items"] == [{**item, "is_paid": True} for item in prepaid]
    path = "/usage?supplier=big&limit=1000"
    pages = [ok(engineer, "GET", path)]
    while pages[-1].get("next"):
        pages.append(ok(engineer, "GET", f"{path}&after={pages[-1]['next']}"))
    owners = [item["contract_id"] for page in pages for item in page["items"]]
    assert owners == [contract] * (1950 + 89) + [None] * len(strays)
    ok(accountant, "DELETE", f"/contracts/{contract}/amendments/{last_amendment}")

    earlier = add_contract(accountant, "big", first - 40, first - 1, regions, most, price)
    amend_to_the_limit(accountant, earlier, first - 40, regions, most, price)
    ok(accountant, "DELETE", f"/contracts/{earlier}")
    amend_backward(accountant, first, regions, most, price)


def main():
    servers = [
        subprocess.Popen(
            [os.environ["PROGRAM"]], env={**os.environ, "PORT": str(port), "ADMIN_TOKEN": ADMIN}
        )
        for port in PORTS
    ]
    try:
        wait_until_up(0)
        wait_until_up(1)
        accountant, engineer = hire("accountant"), hire("engineer")
        race_usage_with_confirmation(accountant, engineer)
        race_usage_with_approval(accountant, engineer)
        settle_largest_contract(accountant, engineer)
        race_amendment_with_approval(accountant, engineer)
        race_two_amendments_for_a_region(accountant)
    finally:
        for server in servers:
            server.terminate()
        for server in servers:
            server.wait()


main()
