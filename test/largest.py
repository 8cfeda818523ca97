#!/usr/bin/env python3
"""Runs the built server with the largest terms, and hourly readings for every day since 2000."""
import datetime
import json
import os
import random
import subprocess
import time
import urllib.error
import urllib.request
from decimal import Decimal

ADMIN = "the-admin-token-for-this-script"

# Gas days begin at the hour in which the script does, and their first deadline is two hours later.
# So no deadline passes while it runs, whatever the time.
DAY_START = datetime.datetime.now(datetime.timezone.utc).replace(minute=0, second=0, microsecond=0)
TODAY = DAY_START.date()


def call(token, method, path, body=None):
    request = urllib.request.Request(
        os.environ["URL"] + path,
        method=method,
        data=None if body is None else json.dumps(body, default=float).encode(),
        headers={"Authorization": f"Bearer {token}", "Content-Type": "application/json"},
    )
    try:
        with urllib.request.urlopen(request, timeout=60) as reply:
            return json.loads(reply.read() or "null", parse_float=Decimal)
    except urllib.error.HTTPError as error:
        raise SystemExit(f"{method} {path}: {error.code} {error.read().decode()}")


def timed(token, method, path, body=None):
    start = time.monotonic()
    reply = call(token, method, path, body)
    print(f"{method} {path}: {time.monotonic() - start:.2f} s")
    return reply


def wait_until_ready():
    for _ in range(600):
        try:
            return urllib.request.urlopen(os.environ["URL"] + "/healthz", timeout=5).close()
        except OSError:
            time.sleep(0.1)
    raise SystemExit("the server didn't start")


def new_token(role):
    account = call(ADMIN, "POST", "/accounts", {"name": role, "role": role})
    return call(ADMIN, "POST", f"/accounts/{account['id']}/token")["token"]


def largest_terms(rng):
    moments = [DAY_START + datetime.timedelta(hours=2, minutes=20 * n) for n in range(48)]
    times = [{"day": (at.date() - TODAY).days, "at": f"{at:%H:%M}"} for at in moments]
    return {
        "cycles": [
            {"name": f"{n:040}", "deadline": at, "flows_from": at} for n, at in enumerate(times)
        ],
        "max_pipeline_dth": rng.randrange(1_000_000, 4_000_000),
        "max_storage_dth": 10_000_000,
        "storage_usd_per_dth": rng.randrange(100),
        "intraday_usd_per_dth": 1000,
        "penalties": [
            {
                "basis": ["daily", "running"][n % 2],
                "side": ["surplus", "shortfall", "either"][n % 3],
                "tolerance_dth": rng.randrange(1_000_000),
                "tolerance_percent": rng.randrange(30),
                "usd_per_dth": rng.randrange(900, 1001),
            }
            for n in range(12)
        ],
    }


def run_sql(sql):
    subprocess.run(["psql", "-qX", "-c", sql, os.environ["DATABASE_URL"]], check=True)


def fill_past_days():
    """Past orders can't be placed through the API, so this writes the rows itself."""
    sql = f"""
        create temporary table past as
          select d::date as day from generate_series('2000-01-01', '{TODAY}'::date - 1, '1 day') d;
        insert into plan select day, 20000, array_fill(10000, array[24]) from past;
        insert into reading select day, hour, 100000 from past, generate_series(1, 24) as h (hour);
        insert into gas_order (day, cycle, placed_at, deadline, flows_from, pipeline_dth,
            storage_dth, status, confirmed_pipeline_dth, confirmed_storage_dth)
          select day, 'past', day - 2, day - 1, day + timetz '{DAY_START:%H:%M}Z', 5000000,
            0, 'confirmed', 4799999, 0
          from past, generate_series(1, 5);
        analyze"""
    run_sql(sql)


def check_statement(token, first_day):
    days = timed(token, "GET", f"/imbalance?from={first_day}&days=366")["days"]
    assert len(days) == 366
    opening = days[0]["opening_dth"]
    for day in days:
        assert day["opening_dth"] == opening
        gas = day["confirmed"]
        opening += gas["pipeline_dth"] + gas["storage_dth"] - gas["injection_dth"] - day["burn_dth"]
        assert day["closing_dth"] == opening
    return days[0]["opening_dth"]


def follow_recommendations(scheduler):
    report = timed(scheduler, "GET", "/recommendations")
    assert len(report["days"]) == 9 and report["recommendations"]
    cost = report["projected"]
    for recommendation in report["recommendations"]:
        for each in recommendation["orders"]:
            timed(scheduler, "POST", f"/days/{each['day']}/orders", each["order"])
        after = timed(scheduler, "GET", "/recommendations")["projected"]
        assert after == recommendation["with_earlier_changes"]
        assert after["total_usd"] < cost["total_usd"]
        cost = after


def check_settlements(scheduler):
    """Settles every past day at what it burned, and then the first at the most that's allowed."""
    run_sql(f"""
        insert into settlement select day, 4800000, 0 from plan where day < '{TODAY}';
        analyze""")
    assert check_statement(scheduler, TODAY) == 0

    call(scheduler, "POST", "/storage/adjustments", {"dth": 10_000_000})
    most = {"pipeline_dth": 10_000_000, "storage_dth": 10_000_000}
    timed(scheduler, "PUT", "/days/2000-01-01/settlement", most)
    assert timed(scheduler, "GET", "/days/2000-01-01/settlement") == {**most, "injection_dth": 0}
    assert check_statement(scheduler, TODAY) == 20_000_000 - 4_800_000


def check_injections(scheduler, rng):
    """Has every past day withdraw and inject the most, and leaves too little room for the surplus."""
    run_sql("update settlement set storage_dth = 1e7, injection_dth = 1e7 where day > '2000-01-01'")
    surplus = check_statement(scheduler, TODAY)
    before = timed(scheduler, "PUT", "/storage/capacity", {"dth": 1_000_000_000})
    most = {"pipeline_dth": 10_000_000, "storage_dth": 10_000_000, "injection_dth": 10_000_000}
    timed(scheduler, "PUT", "/days/2000-01-01/settlement", most)
    after = timed(scheduler, "GET", "/storage")
    assert after["stored_dth"] == before["stored_dth"] + 10_000_000
    assert check_statement(scheduler, TODAY) == surplus - 10_000_000

    timed(scheduler, "POST", "/storage/adjustments", {"dth": after["room_dth"] - 1_000_000})
    for n in range(9):
        path = f"/terms/{TODAY + datetime.timedelta(days=n)}"
        call(scheduler, "PUT", path, {
            **largest_terms(rng),
            "cycles": call(scheduler, "GET", path)["cycles"],
            "max_injection_dth": 10_000_000,
            "injection_usd_per_dth": rng.randrange(100),
        })
    run_sql("update settlement set pipeline_dth = 1e7 where day <= '2000-01-05'")
    follow_recommendations(scheduler)
    assert call(scheduler, "GET", "/storage")["room_dth"] == 0


def check_stock(scheduler, rng):
    """Has every coming day inject the most, with some or all of that meant as stock."""
    call(scheduler, "POST", "/storage/adjustments", {"dth": -90_000_000})
    paths = [f"/days/{TODAY + datetime.timedelta(days=n)}/orders" for n in range(9)]
    stocks = [rng.randrange(10_000_000) for _ in range(8)] + [10_000_000]
    for path, stock in zip(paths, stocks):
        timed(scheduler, "POST", path, {
            "cycle": call(scheduler, "GET", path)["next"]["cycle"],
            "pipeline_dth": 0,
            "storage_dth": 0,
            "injection_dth": 10_000_000,
            "stock_dth": stock,
        })
    follow_recommendations(scheduler)
    for path, stock in zip(paths, stocks):
        latest = timed(scheduler, "GET", path)["orders"][-1]
        assert latest["injection_dth"] >= latest["stock_dth"] == stock


def check_unadvised_days(scheduler):
    """Lowers every coming day's limit below its stock, and takes away the seventh's plan."""
    days = [f"{TODAY + datetime.timedelta(days=n)}" for n in range(9)]
    for day in days:
        terms = call(scheduler, "GET", f"/terms/{day}")
        call(scheduler, "PUT", f"/terms/{day}", {**terms, "max_injection_dth": 0})
    run_sql(f"delete from plan where day = '{days[6]}'")
    reasons = ["stock_over_limit"] * 6 + ["burn_unknown"] + ["earlier_burn_unknown"] * 2
    deadlines = [call(scheduler, "GET", f"/days/{day}/orders")["next"]["deadline"] for day in days]
    assert timed(scheduler, "GET", "/recommendations")["unadvised"] == [
        {"day": day, "reason": reason, "next_deadline": deadline}
        for day, reason, deadline in zip(days, reasons, deadlines)
    ]


def check_waiting_days(scheduler):
    """Leaves an order pending on each day of the century, in a cycle that the terms don't have."""
    run_sql("""
        insert into gas_order (day, cycle, placed_at, deadline, flows_from, pipeline_dth,
            storage_dth)
          select day, 'dropped', day - 2, day - 1, day + 1, 4800000, 0
          from (select d::date as day
            from generate_series('2000-01-01'::date, '2099-12-31', '1 day') d) century
          on conflict do nothing;
        analyze""")
    waiting = timed(scheduler, "GET", "/recommendations")["waiting"]
    outlook = [TODAY + datetime.timedelta(days=n) for n in range(9)]
    replaceable = sum("next" in call(scheduler, "GET", f"/days/{day}/orders") for day in outlook)
    days = [each["day"] for each in waiting]
    assert days == sorted(set(days)) and len(days) == 36_525 - replaceable
    assert all(("next_deadline" in each) == (each["day"] >= f"{TODAY}") for each in waiting)


def check_accounts():
    run_sql("""
        insert into account (name, role)
          select repeat('n', 100), 'operator' from generate_series(4, 100000)""")
    accounts = timed(ADMIN, "GET", "/accounts")["accounts"]
    assert [account["id"] for account in accounts] == list(range(1, 100_001))


def check_late_order_is_refused():
    sql = "update gas_order set placed_at = deadline where id = 1"
    run = subprocess.run(["psql", "-X", "-c", sql, os.environ["DATABASE_URL"]], capture_output=True)
    assert run.returncode == 1 and b"placed_in_time" in run.stderr


def check():
    rng = random.Random(1)
    operator, scheduler = new_token("operator"), new_token("scheduler")
    call(scheduler, "PUT", "/contract", {
        "time_zone": "UTC",
        "day_starts_at": f"{DAY_START:%H:%M}",
        "first_day": "2000-01-01",
        "opening_imbalance_dth": 0,
    })
    call(scheduler, "PUT", "/terms/2000-01-01", largest_terms(rng))
    call(scheduler, "PUT", "/heat-content/2000-01-01", {"btu_per_scf": 2000})
    call(scheduler, "POST", "/storage/adjustments", {"dth": 14_000_000})
    fill_past_days()
    for n in range(9):
        day, terms = TODAY + datetime.timedelta(days=n), largest_terms(rng)
        if n == 8:  # A deadline at the end of today stretches the outlook to this day.
            terms["cycles"][0]["deadline"] = {"day": -7, "at": f"{DAY_START:%H:%M}"}
        call(scheduler, "PUT", f"/terms/{day}", terms)
        plan = {"btu_per_kwh": 20_000, "hourly_mwh": [10_000] * 24}
        call(operator, "PUT", f"/days/{day}/plan", plan)

    # Each past day was one dekatherm short.
    assert check_statement(operator, TODAY) == (datetime.date(2000, 1, 1) - TODAY).days
    check_statement(operator, "2099-12-31")
    follow_recommendations(scheduler)
    check_late_order_is_refused()
    check_settlements(scheduler)
    check_injections(scheduler, rng)
    check_stock(scheduler, rng)
    check_unadvised_days(scheduler)
    check_waiting_days(scheduler)
    check_accounts()


server = subprocess.Popen([os.environ["PROGRAM"]], env={**os.environ, "ADMIN_TOKEN": ADMIN})
try:
    wait_until_ready()
    check()
finally:
    server.terminate()
    server.wait()
