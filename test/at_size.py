#!/usr/bin/env python3
"""Sends the largest inputs to two copies of the built server on one database, in three scenes.

1. The largest family that an employee can report, among enough staff that payroll takes several
   batches. Both copies run payroll at once, the family is read back, and then a birth date is
   corrected in ten such families.
2. The longest career, with a hire that's corrected so that half of its changes lapse.
3. The two histories that have the most periods, each of which needs its cause."""
import datetime
from collections import Counter
from concurrent.futures import ThreadPoolExecutor

from harness import TODAY, Client, servers, sql, timed

admin = Client()
FIRST = TODAY.replace(day=1)
MONTH = FIRST.strftime("%Y-%m")
KINDS = ["medical", "dental", "vision"]
PRICES = dict(employee_only=10007, employee_and_spouse=25013, employee_and_children=20011, family=40009)


def add_plan(name, kind):
    return admin.post("/plans", name=name, kind=kind, monthly_cents=PRICES)["id"]


def hire(key, hired_on):
    hired = admin.post("/employees", name=key, born_on="1960-01-01", hired_on=hired_on, person_key=key)
    return f"/employees/{hired['id']}", hired["hire_event_id"]


def join(path, kind, key, on, born_on):
    event = admin.post(f"{path}/events", kind=kind, occurred_on=on, new_member=dict(name=key, born_on=born_on))
    return admin.post(f"/events/{event['id']}/verify", person_key=key)


def change(path, action, kind, event_id, **what):
    admin.post(f"{path}/changes", action=action, kind=kind, event_id=event_id, **what)


def add_largest_family(plans):
    """200 events and 1,000 changes. Every child joins or turns 26 on a day of their own."""
    path, _ = hire("LARGEST", "2000-01-01")
    children = []
    for number in range(199):
        on = TODAY - datetime.timedelta(days=59 - number % 60)
        born_on = TODAY - datetime.timedelta(days=100 + 40 * number)
        how, born_on = ("birth", on) if number == 198 else ("adoption", born_on)
        children.append(join(path, how, f"CHILD{number}", on, born_on))
        if number == 0:
            for kind in KINDS:
                change(path, "choose_plan", kind, children[0]["id"], plan_id=plans[kind])
    for number in range(997):
        child = children[number // 3 % 199]
        change(path, "add_member", KINDS[number % 3], child["id"], member_id=child["member_id"])
    return path


def add_staff(plans, count):
    """The first and the last are married, and each has tried to cover the other."""
    staff = []
    for number in range(count):
        path, hire_id = hire(f"STAFF{number}", TODAY)
        change(path, "choose_plan", "medical", hire_id, plan_id=plans["medical"])
        staff.append((path, hire_id))
    for (path, hire_id), spouse in [(staff[0], count - 1), (staff[-1], 0)]:
        marriage = join(path, "marriage", f"STAFF{spouse}", "1990-01-01", "1960-01-01")
        change(path, "add_member", "medical", hire_id, member_id=marriage["member_id"])


def all_items(path):
    items, query = [], ""
    while True:
        page = admin.get(path + query)
        items += page["items"]
        if not page.get("next"):
            return items
        query = f"?after={page['next']}"


def check_is_full(path):
    employee = admin.as_account(path.split("/")[-1])
    refusal = employee.send("POST", f"{path}/events", kind="lost_other_coverage", occurred_on=TODAY)
    assert refusal[1]["code"] == "too_many_events", refusal
    refusal = employee.send("POST", f"{path}/changes", action="waive", kind="dental")
    assert refusal[1]["code"] == "too_many_changes", refusal


def run_payroll_on_both(urls):
    """Returns the one run that's saved."""
    with ThreadPoolExecutor() as pool:
        runs = list(pool.map(lambda url: Client(url).send("POST", "/payroll-runs", month=MONTH), urls))
    (status, run), (other_status, _) = sorted(runs, key=lambda reply: reply[0])
    assert (status, other_status) == (201, 409), runs
    return run


def check_lines(run, largest, staff_count):
    lines = all_items(f"/payroll-runs/{MONTH}/lines")
    assert sum(line["cents"] for line in lines) == run["deducted_cents"] + run["adjusted_cents"]
    days = ((FIRST + datetime.timedelta(days=31)).replace(day=1) - FIRST).days
    share = (2 * PRICES["employee_only"] * (days - TODAY.day + 1) + days) // (2 * days)
    staff = [line["cents"] for line in lines if f"/employees/{line['employee_id']}" != largest]
    assert staff == [share] * staff_count, staff


def check_reads(largest):
    statement = admin.get(f"{largest}/statement")
    assert statement["pending_adjustments"] == []
    assert statement["owed_cents"] == statement["deducted_cents"] + statement["adjusted_cents"] > 0
    assert len(admin.get(largest)["members"]) == 200
    assert len(admin.get(f"{largest}/changes")["changes"]) == 1000
    assert [len(plan["member_ids"]) for plan in admin.get(f"{largest}/coverage/{TODAY}")["plans"]] == [200] * 3

    history, seconds = timed(lambda: admin.get(f"{largest}/coverage"))
    print(f"The largest history took {seconds:.2f} s.")
    assert all(len(member["periods"]) == 3 for member in history["members"])


def correct(rows, id, **what):
    outcome, seconds = timed(lambda: admin.post(f"/{rows}/{id}/correct", reason="é" * 200, **what))
    print(f"Correcting {' and '.join(what)} took {seconds:.2f} s.")
    return outcome


def copy_family(path, count):
    """Adds families with the same children and history. Reporting them would take minutes."""
    rows = f"generate_series(100000, {count}00000, 100000) n where employee_id = {path.split('/')[-1]}"
    statements = f"""
        insert into account (id, name, role) select n, name, 'employee' from member, {rows} and relation = 'employee';
        insert into member select id + n, n, relation, name, born_on,
          case relation when 'employee' then 'COPY' || n else person_key end from member, {rows};
        insert into event select id + n, n, kind, member_id + n, occurred_on, reported_on, status from event, {rows};
        insert into benefit_change select id + n, n, action, kind, plan_id, member_id + n, event_id + n, window_id,
          made_on, starts_on from benefit_change, {rows}
        """
    sql(statements)
    return [f"/employees/{n}00000" for n in range(1, count + 1)]


def check_birth_date(largest):
    """The youngest child is in ten families, which are all as large as can be."""
    paths = [largest] + copy_family(largest, 9)
    birth = admin.get(largest)["events"][-1]
    lapsed = correct("members", birth["member_id"], name="é" * 100, born_on="1900-01-01")["lapsed"]
    assert len(lapsed) == 3 * len(paths)
    assert all(admin.get(path)["members"][-1]["born_on"] == "1900-01-01" for path in paths)
    assert correct("events", birth["id"], occurred_on=birth["occurred_on"]) == dict(lapsed=[], restored=lapsed)
    assert [len(all_items(f"{path}/corrections")) for path in paths] == [5] + [4] * 9


def check_largest_family(urls):
    plans = {kind: add_plan("Basic", kind) for kind in KINDS}
    largest, staff_count = add_largest_family(plans), 450
    check_is_full(largest)
    add_staff(plans, staff_count)
    check_lines(run_payroll_on_both(urls), largest, staff_count)
    check_reads(largest)
    check_birth_date(largest)


def check_longest_career():
    """200 events, nearly all of them same-day rehires, and 1,000 changes, of which half give way."""
    silver, gold = add_plan("Silver", "medical"), add_plan("Gold", "medical")
    eve, next_year = TODAY + datetime.timedelta(days=9), TODAY + datetime.timedelta(days=10)
    admin.post("/windows", opens_on=TODAY, closes_on=eve, coverage_starts_on=next_year)
    path, _ = hire("CAREER", "2000-01-01")

    def record(kind, on, **what):
        event = admin.post(f"{path}/events", kind=kind, occurred_on=on, **what)
        return admin.post(f"/events/{event['id']}/verify")

    def periods():
        found = admin.get(f"{path}/coverage")["periods"]
        return [(period["from"], period["through"], period["plan_id"]) for period in found]

    for days_ago in reversed(range(99)):
        on = TODAY - datetime.timedelta(days=days_ago)
        record("termination", on)
        rehire = record("hire", on)
    for event_id, plan_id in [(None, gold)] * 500 + [(rehire["id"], silver)] * 500:
        change(path, "choose_plan", "medical", event_id, plan_id=plan_id)
    assert periods() == [(str(TODAY), str(eve), silver), (str(next_year), None, gold)]

    lapsed = correct("events", rehire["id"], occurred_on=TODAY - datetime.timedelta(days=31))["lapsed"]
    assert len(lapsed) == 500 and lapsed == sorted(lapsed) and periods() == []
    assert correct("events", rehire["id"], occurred_on=TODAY) == dict(lapsed=[], restored=lapsed)

    record("death", TODAY, member_id=rehire["member_id"])
    assert periods() == [(str(TODAY), str(TODAY), silver)]


def check_most_endings():
    """Two families of 200 events, in which everyone's periods keep ending. One switches all three
    plans on each of 58 days. In the other the employee is terminated 50 times, and stays on through
    half of those by a same-day rehire. Both begin with as many waivers as there's room for."""
    plans = {kind: [add_plan(name, kind) for name in "AB"] for kind in KINDS}

    def add_family(key, waivers, adopted, jobs):
        """Each adoption and each of `jobs` is some days from today. Reporting them would be slow."""
        path, _ = hire(key, "2000-01-01")
        id, statements = path.split("/")[-1], []

        def add_event(kind, days, member_id):
            on = TODAY + datetime.timedelta(days=days)
            statements.append(f"""
                insert into event (employee_id, kind, member_id, occurred_on, reported_on, status)
                values ({id}, '{kind}', {member_id}, '{on}', '{TODAY}', 'verified')""")

        def add_change(action, kind, plan_id, member_id):
            statements.append(f"""
                insert into benefit_change (employee_id, action, kind, plan_id, member_id, event_id, made_on, starts_on)
                select {id}, '{action}', '{kind}', {plan_id}, {member_id}, id, reported_on, occurred_on
                from event where employee_id = {id} order by id desc limit 1""")

        for number in range(waivers):
            add_change("waive", KINDS[number % 3], "null", "null")
        for number, days in enumerate(adopted):
            statements.append(f"""
                insert into member (employee_id, relation, name, born_on, person_key)
                values ({id}, 'child', 'Child', '2020-01-01', '{key}{number}')""")
            add_event("adoption", days, f"(select max(id) from member where employee_id = {id})")
            for kind in KINDS:
                if days not in adopted[:number]:
                    add_change("choose_plan", kind, plans[kind][days % 2], "null")
                add_change("add_member", kind, "null", "member_id")
        for kind, days in jobs:
            add_event(kind, days, f"(select min(id) from member where employee_id = {id})")

        sql(";".join(statements))
        return path

    def count_reasons(path):
        members, seconds = timed(lambda: admin.get(f"{path}/coverage")["members"])
        periods = [period for member in members for period in member["periods"]]
        print(f"A history of {len(periods)} periods took {seconds:.2f} s.")
        return Counter(period["ended_by"] and period["ended_by"]["reason"] for period in periods)

    path = add_family("SWITCHER", 226, [-59] * 140 + list(range(-59, 0)), [])
    switches = 3 * (141 * 58 + sum(range(59)))
    assert count_reasons(path) == {"choose_plan": switches, "age_limit": 3 * 199, None: 3}

    rehires = [("hire", 3 * number + (0 if number < 25 else 2)) for number in range(50)]
    path = add_family("SEASONAL", 700, [-59] * 99, [("termination", 3 * number) for number in range(50)] + rehires)
    assert count_reasons(path) == {"termination": 3 * 100 * 25, "age_limit": 3 * 99, None: 3}


with servers(2) as urls:
    check_largest_family(urls)
    check_longest_career()
    check_most_endings()
