#!/usr/bin/env python3
"""Runs a made-up season of hauling through the built server.

It decides what really happened, writes that down with the clerks' mistakes, and expects the sheets
and reports to match a slow model of the rules. Set DAYS for a longer season; each has 200 loads.
"""
import csv
import http.client
import itertools
import json
import os
import random
import re
import secrets
import subprocess
import threading
import time
from concurrent.futures import ThreadPoolExecutor
from dataclasses import dataclass, replace
from datetime import datetime, timedelta, timezone
from decimal import ROUND_HALF_UP, Decimal
from urllib.parse import urlencode

DAYS = int(os.environ.get("DAYS", 10))
START = datetime(2024, 1, 1, 7, tzinfo=timezone(timedelta(hours=3)))
ENGINEER = secrets.token_hex(16)
PITS = {1: (0, 2000), 2: (20_000, 1000)}  # The chainage, and the track's length.
PLATES = [f"KDA {n // 10}{n % 10}{n % 10}{'ACEF'[n // 10]}" for n in range(40)]
TRUCKERS, STRETCHES, STRETCH_M, ORDER_M3, LOAD_M3 = 8, 10, 2000, 1_000_000, 7
SOLD_EVERY = 4  # Every other truck changes hands after this many days.
BACK_PAY_PER_KM = Decimal("95.25")
WHOLE_SEASON = {"from": "2024-01-01", "through": "9999-12-31"}

rng = random.Random(1)
local = threading.local()


def call(method, path, body=None, token=ENGINEER, is_refused=False):
    if not hasattr(local, "connection"):
        connection = http.client.HTTPConnection("127.0.0.1", int(os.environ["PORT"]), timeout=150)
        connection.connect()
        local.connection = connection
    headers = {"authorization": f"Bearer {token}", "content-type": "application/json"}
    local.connection.request(method, path, body and json.dumps(body), headers)
    reply = local.connection.getresponse()
    text = reply.read().decode()
    is_expected = reply.status == 409 if is_refused else reply.status < 300
    assert is_expected, (method, path, reply.status, text)
    is_json = "json" in reply.getheader("content-type", "")
    return json.loads(text, parse_float=Decimal) if is_json else text


def timed(method, path, body=None, **options):
    started = time.monotonic()
    reply = call(method, path, body, **options)
    print(f"{time.monotonic() - started:6.2f} s  {method} {path}")
    return reply


def wait_for_server():
    for _ in range(600):
        try:
            return call("GET", "/healthz")
        except ConnectionRefusedError:
            time.sleep(0.1)
    raise TimeoutError("the server didn't start")


def add_clerk(role):
    account = call("POST", "/accounts", {"name": role, "role": role})
    return call("POST", f"/accounts/{account['id']}/token")["token"]


def owner(truck, day):
    sales = day // SOLD_EVERY if truck % 2 == 0 else 0
    return (truck + sales) % TRUCKERS + 1


def set_up_job():
    for pit, (chainage, track) in PITS.items():
        call("POST", "/pits", {"name": f"Pit {pit}", "chainage_m": chainage, "track_m": track,
                               "approved_from": "2024-01-01"})
    for n in range(STRETCHES):
        call("POST", "/stretches", {"name": f"Stretch {n + 1}", "from_m": n * STRETCH_M,
                                    "to_m": (n + 1) * STRETCH_M, "ordered_m3": ORDER_M3})
    for n in range(TRUCKERS):
        call("POST", "/truckers", {"name": f"Trucker {n + 1}"})
    for n, plate in enumerate(PLATES):
        call("POST", "/trucks", {"plate": plate, "trucker_id": owner(n, 0),
                                 "capacity_m3": LOAD_M3})
    for n, day in itertools.product(range(0, len(PLATES), 2), range(SOLD_EVERY, DAYS, SOLD_EVERY)):
        call("PATCH", f"/trucks/{n + 1}", {"trucker_id": owner(n, day),
                                           "owned_from": str((START + timedelta(days=day)).date())})
    call("PUT", "/rates/2024-01-01", {"per_load_kes": 500, "per_km_kes": 85.5})
    call("POST", "/closures", {"pit_id": 2, "first_day": "2024-01-03", "last_day": "2024-01-04"})
    call("POST", "/authorizations", {"pit_id": 1, "stretch_id": 10, "first_day": "2024-01-06",
                                     "last_day": "2024-01-07", "reason": "Better gravel"})


@dataclass
class Load:
    ticket: str
    receipt: str
    truck: int
    day: int
    pit: int
    chainage: int
    left: datetime
    tipped: datetime  # By the road clerk's watch.
    fate: str
    is_misread: bool


def tickets_of(loads):
    return [load for load in loads if load.fate != "no ticket"]


def receipts_of(loads):
    return [load for load in loads if load.fate != "stolen"]


def open_pits(day):
    return [1] if day in (2, 3) else [1, 2]


def distance(pit, chainage):
    return PITS[pit][1] + abs(chainage - PITS[pit][0])


def earnings(load, per_km=Decimal("85.5")):
    is_authorized = load.pit == 1 and load.chainage >= 9 * STRETCH_M and load.day in (5, 6)
    pits = [load.pit] if is_authorized else open_pits(load.day)
    metres = min(distance(pit, load.chainage) for pit in pits)
    return (500 + per_km * metres / 1000).quantize(Decimal("0.01"), ROUND_HALF_UP)


def make_season():
    loads = []
    for day in range(DAYS):
        watch_error = timedelta(minutes=rng.randint(-8, 8))
        for truck in range(len(PLATES)):
            left = START + timedelta(days=day, minutes=truck)
            for _ in range(5):
                pit, chainage = rng.choice(open_pits(day)), rng.randrange(STRETCHES * STRETCH_M)
                metres_an_hour = rng.randint(20_000, 45_000)
                drive = timedelta(minutes=60 * distance(pit, chainage) // metres_an_hour)
                [fate] = rng.choices(["tipped", "stolen", "no ticket"], [96, 3, 1])
                loads.append(Load(f"T{len(loads)}", f"R{len(loads)}", truck, day, pit, chainage,
                                  left, left + drive + watch_error, fate, rng.random() < 1 / 3))
                left += 2 * drive + timedelta(minutes=rng.randint(15, 30))
    return loads


def is_plausible(ticket, receipt):
    km = distance(ticket.pit, receipt.chainage) / 1000
    return km - 10 <= (receipt.tipped - ticket.left) / timedelta(minutes=1) <= 6 * km + 40


def readings(tickets, receipts, free_after=START - timedelta(days=1)):
    """Yields every way to pair one truck's papers, with the doubt that it raises."""
    yield [], 0
    for ticket, receipt in itertools.product(tickets, receipts):
        km = distance(ticket.pit, receipt.chainage) / 1000
        minutes = (receipt.tipped - ticket.left) / timedelta(minutes=1)
        if min(ticket.left, receipt.tipped) > free_after and is_plausible(ticket, receipt):
            load = replace(receipt, ticket=ticket.ticket, pit=ticket.pit, left=ticket.left)
            ends = max(receipt.tipped, ticket.left + timedelta(minutes=km))
            left_again = any(ticket.left < other.left <= receipt.tipped for other in tickets)
            own_doubt = abs(minutes - 2 * km) + 20 * (left_again + receipt.is_misread)
            for later, doubt in readings(tickets, receipts, ends):
                yield [load] + later, own_doubt + doubt


def pair_slowly(loads):
    """The loads that the papers show, by trying every reading of each truck's day."""
    paired = []
    for _, day in itertools.groupby(loads, lambda load: (load.day, load.truck)):
        day = list(day)
        ways = readings(tickets_of(day), receipts_of(day))
        paired += min(ways, key=lambda way: (-len(way[0]), way[1]))[0]

    # Papers can mislead, as when a stolen load is followed by one with no ticket, but seldom do.
    true_pairs = {(load.ticket, load.receipt) for load in loads if load.fate == "tipped"}
    mistakes = true_pairs ^ {(load.ticket, load.receipt) for load in paired}
    print(f"{len(mistakes)} pairs differ from what happened, in {len(loads)} loads")
    assert len(mistakes) <= len(loads) / 1000
    return paired


def scribble(plate, is_misread):
    if is_misread:
        return rng.choice([plate.replace("KD", "KP"), plate[1:]])
    return rng.choice([plate, plate.lower().replace(" ", ""), plate.replace("0", "O")])


def enter_books(loads, pit_clerk, road_clerk):
    papers = []
    for load in loads:
        plate = PLATES[load.truck]
        ticket = {"serial": load.ticket, "plate": plate, "pit_id": load.pit,
                  "left_at": load.left.isoformat()}
        receipt = {"serial": load.receipt, "plate": scribble(plate, load.is_misread),
                   "chainage_m": load.chainage, "tipped_at": load.tipped.isoformat()}
        if load.fate != "no ticket":
            papers.append(("/tickets", ticket, pit_clerk))
        if load.fate != "stolen":
            papers.append(("/receipts", receipt, road_clerk))
    rng.shuffle(papers)
    with ThreadPoolExecutor(4) as pool:
        list(pool.map(lambda paper: call("POST", *paper), papers))


def check_reports(loads, paired):
    for report, paper, written in [("never-arrived", "ticket", tickets_of(loads)),
                                   ("unpaired-receipts", "receipt", receipts_of(loads))]:
        reported = [item[paper]["serial"] for item in timed("GET", f"/reports/{report}")["items"]]
        expected = {getattr(load, paper) for load in written}
        expected -= {getattr(load, paper) for load in paired}
        assert sorted(reported) == sorted(expected), set(reported) ^ expected

    needed = [ORDER_M3] * STRETCHES
    for load in paired:
        needed[load.chainage // STRETCH_M] -= LOAD_M3
    assert [item["needed_m3"] for item in timed("GET", "/reports/gravel-needed")["items"]] == needed


def check_blocking(loads, pit_clerk, road_clerk):
    """Tries a hand pair that would take up the first truck's whole season."""
    paper = {"serial": "Misdated", "plate": "smudged"}
    left, tipped = START - timedelta(hours=1), START + timedelta(days=DAYS)
    ticket = call("POST", "/tickets", paper | {"pit_id": 1, "left_at": left.isoformat()}, pit_clerk)
    receipt = call("POST", "/receipts", paper | {"chainage_m": 0, "tipped_at": tipped.isoformat()},
                   road_clerk)
    refusal = timed("POST", "/hand-pairs", {"ticket_id": ticket["id"], "receipt_id": receipt["id"],
                                            "truck_id": 1, "reason": "Slow"}, is_refused=True)
    assert refusal["code"] == "blocks_other_loads", refusal

    own = [load for load in loads if load.truck == 0]
    blocked = [pair for pair in itertools.product(tickets_of(own), receipts_of(own))
               if is_plausible(*pair)]
    expected = [{pair[0].ticket for pair in blocked}, {pair[1].receipt for pair in blocked}]
    lists = refusal["error"].split(" and ")
    for book, named, serials in zip(["tickets", "receipts"], lists, expected, strict=True):
        ids = [call("GET", f"/{book}?serial={serial}")["items"][0]["id"] for serial in serials]
        assert [int(number) for number in re.findall(r"\d+", named)] == sorted(ids), named

    call("POST", f"/tickets/{ticket['id']}/void", {"reason": "Misdated"})
    call("POST", f"/receipts/{receipt['id']}/void", {"reason": "Misdated"})


def post_while_clerks_work(route, body, pit_clerk, road_clerk):
    """Sends the engineer's request while more papers come in, and then voids those."""
    extras = []
    with ThreadPoolExecutor(1) as pool:
        request = pool.submit(timed, "POST", route, body)
        while not request.done():
            paper = {"serial": f"X{len(extras)}", "plate": "smudged"}
            for path, rest, clerk in [
                    ("/tickets", {"pit_id": 1, "left_at": START.isoformat()}, pit_clerk),
                    ("/receipts", {"chainage_m": 0, "tipped_at": START.isoformat()}, road_clerk)]:
                extras.append(f"{path}/{call('POST', path, paper | rest, clerk)['id']}")
            time.sleep(0.2)
    for path in extras:
        call("POST", f"{path}/void", {"reason": "Not part of the season"})
    return request.result()


def check_csv(sheet):
    rows = list(csv.reader(call("GET", f"/sheets/{sheet['id']}/csv").splitlines()))
    if sheet["owing_kes"] > 0:
        assert rows.pop() == ["Still owing", "", "", "", str(sheet["owing_kes"])] + [""] * 10
    *amounts, total = [Decimal(row[-1]) for row in rows[1:]]
    assert total == sum(amounts) == sheet["total_kes"]


def check_pay(paired, clerks):
    unpaid = {load.ticket: load for load in paired}
    assert len(timed("GET", "/loads?status=payable")["items"]) == len(unpaid)
    through = str((START + timedelta(days=DAYS)).date())
    preview = timed("GET", f"/sheets/preview?through={through}")
    assert preview["total_kes"] == sum(map(earnings, unpaid.values()))

    run = {"through": through, "expected_loads_kes": float(preview["loads_kes"])}
    for sheet in post_while_clerks_work("/sheets", run, *clerks)["items"]:
        lines = call("GET", f"/sheets/{sheet['id']}")["items"]
        for line in lines:
            load = unpaid.pop(line["ticket_serial"])
            assert line["receipt_serial"] == load.receipt, line
            assert line["amount_kes"] == earnings(load), line
            assert sheet["trucker_id"] == owner(load.truck, load.day), line
        assert sheet["owing_kes"] == 0
        check_csv(sheet)
    assert not unpaid and not timed("GET", "/loads")["items"]


def settle_slowly(debts_and_credits):
    """One trucker's sheet with no loads: its total, and what it settles and carries, by id."""
    portions = {id: (amount, 0) for id, amount in debts_and_credits if amount > 0}
    total = sum(settled for settled, _ in portions.values())
    for id, amount in sorted(debts_and_credits):
        if amount < 0 and total > 0:
            recovered = min(total, -amount)
            portions[id] = (-recovered, amount + recovered)
            total -= recovered
    return total, sorted(portions.items())


def owing_now():
    return {trucker["id"]: trucker["owing_kes"] for trucker in timed("GET", "/truckers")["items"]}


def backdate_rate_and_sale(paired):
    """Changes both from the season's start. Returns the corrections due, by ticket and trucker."""
    call("PUT", "/rates/2024-01-01", {"per_load_kes": 500, "per_km_kes": float(BACK_PAY_PER_KM)})
    call("PATCH", "/trucks/2", {"trucker_id": 1, "owned_from": "2024-01-01"})
    expected = {}
    for load in paired:
        paid_to = owner(load.truck, load.day)
        owed_to = 1 if load.truck == 1 else paid_to
        expected[load.ticket, paid_to] = -earnings(load)
        expected[load.ticket, owed_to] = (expected.get((load.ticket, owed_to), 0)
                                          + earnings(load, BACK_PAY_PER_KM))
    return expected


def add_advance():
    """Advances one trucker more than their back pay. Returns it as an adjustment."""
    advance = {"trucker_id": 3, "day": "2024-01-01", "reason": "Fuel", "amount_kes": 10_000_000}
    return advance | call("POST", "/advances", advance) | {"amount_kes": -advance["amount_kes"]}


def preview_corrections():
    return timed("GET", f"/corrections/preview?{urlencode(WHOLE_SEASON)}")["items"]


def correct_season(reason, clerks):
    body = WHOLE_SEASON | {"reason": reason}
    return post_while_clerks_work("/corrections", body, *clerks)["items"]


def check_corrections(expected, clerks):
    """Corrects the whole season, and returns the corrections."""
    previewed = preview_corrections()
    made = correct_season("Back pay. " * 100, clerks)
    for items in previewed, made:
        found = [((item["ticket_serial"], item["trucker_id"]), item["amount_kes"])
                 for item in items]
        assert sorted(found) == sorted(expected.items())
        assert items == sorted(items, key=lambda item: (item["ticket_id"], item["trucker_id"]))
    assert not preview_corrections()
    return made


def check_settling(adjustments, clerks):
    """Makes a pay run that has no loads, and only these open adjustments."""
    owed = {trucker: [] for trucker in range(1, TRUCKERS + 1)}
    for item in adjustments:
        owed[item["trucker_id"]].append((item["id"], item["amount_kes"]))
    owing = {trucker: -sum(amount for _, amount in own if amount < 0)
             for trucker, own in owed.items()}
    assert owing_now() == owing
    preview = timed("GET", "/sheets/preview?through=2024-01-01")
    run = post_while_clerks_work("/sheets", {"through": "2024-01-01"}, *clerks)
    assert [sheet["trucker_id"] for sheet in run["items"]] == list(owed)
    for previewed, sheet in zip(preview["items"], run["items"], strict=True):
        saved = call("GET", f"/sheets/{sheet['id']}")
        portions = saved["adjustments"]
        assert portions == sheet["adjustments"] == previewed["adjustments"]
        found = [(each["id"], (each["settled_kes"], each["carried_kes"])) for each in portions]
        assert (sheet["total_kes"], found) == settle_slowly(owed[sheet["trucker_id"]])
        # Every debt is due, so a trucker is left with what their credits don't cover.
        left = max(-sum(amount for _, amount in owed[sheet["trucker_id"]]), 0)
        assert left == saved["owing_kes"] == sheet["owing_kes"] == previewed["owing_kes"]
        check_csv(sheet)

    assert owing_now() == {sheet["trucker_id"]: sheet["owing_kes"] for sheet in run["items"]}


def check_cancellation(advance, corrections):
    """Cancels the advance that took all of its trucker's back pay, who then gets that after all."""
    trucker = advance["trucker_id"]
    timed("GET", f"/adjustments?trucker_id={trucker}")
    timed("POST", f"/advances/{advance['id']}/cancel", {"reason": "Repaid in cash"})
    back_pay = sum(item["amount_kes"] for item in corrections
                   if item["trucker_id"] == trucker and item["amount_kes"] > 0)
    assert timed("POST", "/sheets", {"through": "2024-01-01"})["total_kes"] == back_pay


def check_amendments(paired, clerks):
    """Amends every paid receipt, and some twice, and corrects the season at the back pay's rate."""
    sheets = call("GET", "/sheets")["items"]
    ids = {line["receipt_serial"]: line["receipt_id"]
           for sheet in sheets for line in call("GET", f"/sheets/{sheet['id']}")["items"]}
    latest = {}
    for loads in paired, paired[::10]:
        for load in loads:
            latest[load.receipt] = load.chainage // STRETCH_M * STRETCH_M + rng.randrange(STRETCH_M)
        amendments = [{"receipt_id": ids[load.receipt], "chainage_m": latest[load.receipt],
                       "reason": "Mistyped. " * 100} for load in loads]
        with ThreadPoolExecutor(4) as pool:
            list(pool.map(lambda amendment: call("POST", "/amendments", amendment), amendments))
    del local.connection  # The server may have closed it while it was idle.
    timed("GET", "/amendments")

    expected = {load.ticket: earnings(replace(load, chainage=latest[load.receipt]), BACK_PAY_PER_KM)
                - earnings(load, BACK_PAY_PER_KM) for load in paired}
    previewed = preview_corrections()
    made = correct_season("Amended", clerks)
    for items in previewed, made:
        found = [(item["ticket_serial"], item["amount_kes"]) for item in items]
        assert sorted(found) == sorted(due for due in expected.items() if due[1] != 0)


def main():
    settings = {**os.environ, "ADMIN_TOKEN": ENGINEER}
    with open("server.log", "w") as log:
        server = subprocess.Popen([os.environ["PROGRAM"]], env=settings, stdout=log, stderr=log)
    try:
        wait_for_server()
        set_up_job()
        loads = make_season()
        clerks = add_clerk("pit_clerk"), add_clerk("road_clerk")
        enter_books(loads, *clerks)
        paired = pair_slowly(loads)
        del local.connection  # The server may have closed it while it was idle.
        check_blocking(loads, *clerks)
        check_reports(loads, paired)
        check_pay(paired, clerks)
        due = backdate_rate_and_sale(paired)
        advance = add_advance()
        corrections = check_corrections(due, clerks)
        check_settling(corrections + [advance], clerks)
        check_cancellation(advance, corrections)
        check_amendments(paired, clerks)
        check_reports(loads, paired)
    finally:
        server.terminate()
        server.wait()


main()
