#!/usr/bin/env python3
"""Runs two copies of the built server on one database, with the largest family that an employee
can report, and enough employees that a payroll run takes several batches."""
import datetime, json, os, subprocess, time, urllib.error, urllib.request
from collections import Counter
from concurrent.futures import ThreadPoolExecutor

ADMIN = "a token for this script alone"
PORTS = [int(os.environ["PORT"]), int(os.environ["PORT"]) + 1]
TODAY = datetime.datetime.now(datetime.timezone.utc).date()
FIRST = TODAY.replace(day=1)
MONTH = FIRST.strftime("%Y-%m")
KINDS = ["medical", "dental", "vision"]
PRICES = dict(employee_only=10007, employee_and_spouse=25013, employee_and_children=20011, family=40009)


def send(method, path, body=None, port=PORTS[0], token=ADMIN):
    request = urllib.request.Request(
        f"http://127.0.0.1:{port}{path}",
        method=method,
        data=None if body is None else json.dumps(body, default=str).encode(),
        headers={"authorization": f"Bearer {token}", "content-type": "application/json"},
    )
    try:
        with urllib.request.urlopen(request, timeout=120) as reply:
            return reply.status, json.load(reply)
    except urllib.error.HTTPError as refusal:
        return refusal.code, json.load(refusal)


def call(method, path, body=None):
    status, reply = send(method, path, body)
    assert status in (200, 201), (method, path, status, reply)
    return reply


def wait_until_up(port):
    for _ in range(600):
        try:
            urllib.request.urlopen(f"http://127.0.0.1:{port}/healthz", timeout=5).close()
            return
        except OSError:
            time.sleep(0.1)
    raise AssertionError("the server didn't start")


def hire(key, hired_on):
    body = dict(name=key, born_on="1960-01-01", hired_on=hired_on, person_key=key)
    hired = call("POST", "/employees", body)
    return f"/employees/{hired['id']}", hired["hire_event_id"]


def join(path, kind, key, on, born_on):
    body = dict(kind=kind, occurred_on=on, new_member=dict(name=key, born_on=born_on))
    event = call("POST", f"{path}/events", body)
    return call("POST", f"/events/{event['id']}/verify", dict(person_key=key))


def change(path, action, kind, event_id, **what):
    call("POST", f"{path}/changes", dict(action=action, kind=kind, event_id=event_id, **what))


def add_largest_family(plans):
    """200 events and 1,000 changes. Every child joins or turns 26 on a day of their own."""
    path, _ = hire("LARGEST", "2000-01-01")
    children = []
    for number in range(199):
        on = TODAY - datetime.timedelta(days=59 - number % 60)
        born_on = TODAY - datetime.timedelta(days=100 + 40 * number)
        how, born_on = ("birth", on) if number == 198 else ("adoption", born_on)
        children.append(join(path, how, f"CHILD{number}", on, born_on))
        if number == 0:
            for kind in KINDS:
                change(path, "choose_plan", kind, children[0]["id"], plan_id=plans[kind])
    for number in range(997):
        child = children[number // 3 % 199]
        change(path, "add_member", KINDS[number % 3], child["id"], member_id=child["member_id"])

    token = call("POST", f"{path.replace('employees', 'accounts')}/token", {})["token"]
    refusal = send("POST", f"{path}/events", dict(kind="lost_other_coverage", occurred_on=TODAY), token=token)
    assert refusal[1]["code"] == "too_many_events", refusal
    refusal = send("POST", f"{path}/changes", dict(action="waive", kind="dental"), token=token)
    assert refusal[1]["code"] == "too_many_changes", refusal
    return path


def add_staff(plans, count):
    """The first and the last are married, and each has tried to cover the other."""
    staff = []
    for number in range(count):
        path, hire_id = hire(f"STAFF{number}", TODAY)
        change(path, "choose_plan", "medical", hire_id, plan_id=plans["medical"])
        staff.append((path, hire_id))
    for (path, hire_id), spouse in [(staff[0], count - 1), (staff[-1], 0)]:
        marriage = join(path, "marriage", f"STAFF{spouse}", "1990-01-01", "1960-01-01")
        change(path, "add_member", "medical", hire_id, member_id=marriage["member_id"])


def all_items(path):
    items, query = [], ""
    while True:
        page = call("GET", path + query)
        items += page["items"]
        if not page.get("next"):
            return items
        query = f"?after={page['next']}"


def check():
    plans = {}
    for kind in KINDS:
        plans[kind] = call("POST", "/plans", dict(name="Basic", kind=kind, monthly_cents=PRICES))["id"]
    largest = add_largest_family(plans)
    add_staff(plans, 450)

    with ThreadPoolExecutor() as pool:
        runs = list(pool.map(lambda port: send("POST", "/payroll-runs", dict(month=MONTH), port), PORTS))
    (status, run), (other_status, _) = sorted(runs, key=lambda reply: reply[0])
    assert (status, other_status) == (201, 409), runs

    lines = all_items(f"/payroll-runs/{MONTH}/lines")
    assert sum(line["cents"] for line in lines) == run["deducted_cents"] + run["adjusted_cents"]
    days = ((FIRST + datetime.timedelta(days=31)).replace(day=1) - FIRST).days
    share = (2 * PRICES["employee_only"] * (days - TODAY.day + 1) + days) // (2 * days)
    staff = [line["cents"] for line in lines if f"/employees/{line['employee_id']}" != largest]
    assert staff == [share] * 450, staff

    statement = call("GET", f"{largest}/statement")
    assert statement["pending_adjustments"] == []
    assert statement["owed_cents"] == statement["deducted_cents"] + statement["adjusted_cents"] > 0
    assert len(call("GET", largest)["members"]) == 200
    assert len(call("GET", f"{largest}/changes")["changes"]) == 1000
    assert [len(plan["member_ids"]) for plan in call("GET", f"{largest}/coverage/{TODAY}")["plans"]] == [200] * 3

    started = time.monotonic()
    history = call("GET", f"{largest}/coverage")
    print(f"The largest history took {time.monotonic() - started:.2f} s.")
    assert all(len(member["periods"]) == 3 for member in history["members"])
    check_birth_date(largest)


def correct(rows, id, **what):
    started = time.monotonic()
    outcome = call("POST", f"/{rows}/{id}/correct", dict(reason="é" * 200, **what))
    print(f"Correcting {' and '.join(what)} took {time.monotonic() - started:.2f} s.")
    return outcome


def copy_family(path, count):
    """Adds families with the same children and history. Reporting them would take minutes."""
    rows = f"generate_series(100000, {count}00000, 100000) n where employee_id = {path.split('/')[-1]}"
    statements = f"""
        insert into account (id, name, role) select n, name, 'employee' from member, {rows} and relation = 'employee';
        insert into member select id + n, n, relation, name, born_on,
          case relation when 'employee' then 'COPY' || n else person_key end from member, {rows};
        insert into event select id + n, n, kind, member_id + n, occurred_on, reported_on, status from event, {rows};
        insert into benefit_change select id + n, n, action, kind, plan_id, member_id + n, event_id + n, window_id,
          made_on, starts_on from benefit_change, {rows}
        """
    subprocess.run(["psql", "-qc", statements, os.environ["DATABASE_URL"]], check=True)
    return [f"/employees/{n}00000" for n in range(1, count + 1)]


def check_birth_date(largest):
    """The youngest child is in ten families, which are all as large as can be."""
    paths = [largest] + copy_family(largest, 9)
    birth = call("GET", largest)["events"][-1]
    lapsed = correct("members", birth["member_id"], name="é" * 100, born_on="1900-01-01")["lapsed"]
    assert len(lapsed) == 3 * len(paths)
    assert all(call("GET", path)["members"][-1]["born_on"] == "1900-01-01" for path in paths)
    assert correct("events", birth["id"], occurred_on=birth["occurred_on"]) == dict(lapsed=[], restored=lapsed)
    assert [len(all_items(f"{path}/corrections")) for path in paths] == [5] + [4] * 9


def check_longest_career():
    """200 events, nearly all of them same-day rehires, and 1,000 changes, of which half give way."""
    plans = [dict(name=name, kind="medical", monthly_cents=PRICES) for name in ["Silver", "Gold"]]
    silver, gold = [call("POST", "/plans", plan)["id"] for plan in plans]
    eve, next_year = TODAY + datetime.timedelta(days=9), TODAY + datetime.timedelta(days=10)
    call("POST", "/windows", dict(opens_on=TODAY, closes_on=eve, coverage_starts_on=next_year))
    path, _ = hire("CAREER", "2000-01-01")

    def record(kind, on, **what):
        event = call("POST", f"{path}/events", dict(kind=kind, occurred_on=on, **what))
        return call("POST", f"/events/{event['id']}/verify", {})

    def periods():
        found = call("GET", f"{path}/coverage")["periods"]
        return [(period["from"], period["through"], period["plan_id"]) for period in found]

    for days_ago in reversed(range(99)):
        on = TODAY - datetime.timedelta(days=days_ago)
        record("termination", on)
        rehire = record("hire", on)
    for event_id, plan_id in [(None, gold)] * 500 + [(rehire["id"], silver)] * 500:
        change(path, "choose_plan", "medical", event_id, plan_id=plan_id)
    assert periods() == [(str(TODAY), str(eve), silver), (str(next_year), None, gold)]

    lapsed = correct("events", rehire["id"], occurred_on=TODAY - datetime.timedelta(days=31))["lapsed"]
    assert len(lapsed) == 500 and lapsed == sorted(lapsed) and periods() == []
    assert correct("events", rehire["id"], occurred_on=TODAY) == dict(lapsed=[], restored=lapsed)

    record("death", TODAY, member_id=rehire["member_id"])
    assert periods() == [(str(TODAY), str(TODAY), silver)]


def check_most_endings():
    """Two families of 200 events, in which everyone's periods keep ending. One switches all three
    plans on each of 58 days. In the other the employee is terminated 50 times, and stays on through
    half of those by a same-day rehire. Both begin with as many waivers as there's room for."""
    plans = {
        kind: [call("POST", "/plans", dict(name=name, kind=kind, monthly_cents=PRICES))["id"] for name in "AB"]
        for kind in KINDS
    }

    def add_family(key, waivers, adopted, jobs):
        """Each adoption and each of `jobs` is some days from today. Reporting them would be slow."""
        path, _ = hire(key, "2000-01-01")
        id, statements = path.split("/")[-1], []

        def add_event(kind, days, member_id):
            on = TODAY + datetime.timedelta(days=days)
            statements.append(f"""
                insert into event (employee_id, kind, member_id, occurred_on, reported_on, status)
                values ({id}, '{kind}', {member_id}, '{on}', '{TODAY}', 'verified')""")

        def add_change(action, kind, plan_id, member_id):
            statements.append(f"""
                insert into benefit_change (employee_id, action, kind, plan_id, member_id, event_id, made_on, starts_on)
                select {id}, '{action}', '{kind}', {plan_id}, {member_id}, id, reported_on, occurred_on
                from event where employee_id = {id} order by id desc limit 1""")

        for number in range(waivers):
            add_change("waive", KINDS[number % 3], "null", "null")
        for number, days in enumerate(adopted):
            statements.append(f"""
                insert into member (employee_id, relation, name, born_on, person_key)
                values ({id}, 'child', 'Child', '2020-01-01', '{key}{number}')""")
            add_event("adoption", days, f"(select max(id) from member where employee_id = {id})")
            for kind in KINDS:
                if days not in adopted[:number]:
                    add_change("choose_plan", kind, plans[kind][days % 2], "null")
                add_change("add_member", kind, "null", "member_id")
        for kind, days in jobs:
            add_event(kind, days, f"(select min(id) from member where employee_id = {id})")

        command = ["psql", "-q1", "-v", "ON_ERROR_STOP=1", "-f", "-", os.environ["DATABASE_URL"]]
        subprocess.run(command, input=";".join(statements), text=True, check=True)
        return path

    def count_reasons(path):
        started = time.monotonic()
        members = call("GET", f"{path}/coverage")["members"]
        periods = [period for member in members for period in member["periods"]]
        print(f"A history of {len(periods)} periods took {time.monotonic() - started:.2f} s.")
        return Counter(period["ended_by"] and period["ended_by"]["reason"] for period in periods)

    path = add_family("SWITCHER", 226, [-59] * 140 + list(range(-59, 0)), [])
    switches = 3 * (141 * 58 + sum(range(59)))
    assert count_reasons(path) == {"choose_plan": switches, "age_limit": 3 * 199, None: 3}

    rehires = [("hire", 3 * number + (0 if number < 25 else 2)) for number in range(50)]
    path = add_family("SEASONAL", 700, [-59] * 99, [("termination", 3 * number) for number in range(50)] + rehires)
    assert count_reasons(path) == {"termination": 3 * 100 * 25, "age_limit": 3 * 99, None: 3}


servers = []
try:
    for port in PORTS:
        settings = dict(os.environ, PORT=str(port), ADMIN_TOKEN=ADMIN, TIME_ZONE="UTC")
        servers.append(subprocess.Popen([os.environ["PROGRAM"]], env=settings))
        wait_until_up(port)
    check()
    check_longest_career()
    check_most_endings()
finally:
    for server in servers:
        server.terminate()
        server.wait()
