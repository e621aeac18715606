#!/usr/bin/env python3
"""However long a payroll run takes, it and other writes don't hold up or fail each other. A large
run takes a minute, so this holds a small one at each of its stages, and meanwhile sends more writes
of each kind than Postgres could keep track of."""
import datetime, subprocess
from concurrent.futures import ThreadPoolExecutor

from harness import PSQL, TODAY, Client, servers, sql, wait_until

admin = Client(timeout=300, sends_keys=True)
PRICES = dict(employee_only=100, employee_and_spouse=100, employee_and_children=100, family=100)

# Each of these stops a run until its own transaction ends.
STAGES = {
    "reading": "lock table payroll_line in access exclusive mode",
    "saving": "lock table payroll_line in share mode",
    "committing": "select pg_advisory_xact_lock(1, 1)",
}

# This fires once the run's totals have been checked.
WAIT_AT_COMMIT = """
    create function wait() returns trigger language plpgsql
      as 'begin perform pg_advisory_xact_lock(1, 1); return null; end';
    create constraint trigger wait after insert on payroll_line initially deferred
      for each row execute function wait()
    """


def count_waiting():
    return int(sql("select count(*) from pg_stat_activity where datname = current_database() and wait_event_type = 'Lock'"))


def add_payer(plan):
    """Returns an employee who has owed 100 cents a month since 2020, so each run has a line for them."""
    payer = admin.post("/employees", name="Ann", born_on="1980-01-01", hired_on="2020-01-01", person_key="ANN")
    sql(f"""
        insert into benefit_change (employee_id, action, kind, plan_id, event_id, made_on, starts_on)
        values ({payer['id']}, 'choose_plan', 'medical', {plan}, {payer['hire_event_id']}, '2020-01-01', '2020-01-01')
        """)
    return payer


def make_news(key, plan, payer):
    """None of this alters what's owed for 2020."""
    hired = admin.post("/employees", name=key, born_on="1980-01-01", hired_on=TODAY, person_key=key)
    path = f"/employees/{hired['id']}"
    birth = admin.post(f"{path}/events", kind="birth", occurred_on=TODAY, new_member=dict(name="Kit", born_on=TODAY))
    admin.post(f"/events/{birth['id']}/verify", person_key=f"{key}KIT")
    for who in [path, f"/employees/{payer['id']}"] * 2:
        admin.post(f"{who}/changes", action="choose_plan", kind="medical", plan_id=plan)
    admin.post(f"{path}/changes", action="add_member", kind="medical", member_id=birth["member_id"])
    admin.post(f"/events/{hired['hire_event_id']}/correct", occurred_on="2021-01-01", reason="Typo")
    admin.post(f"/events/{birth['id']}/reject")
    admin.post(f"/members/{payer['member_id']}/correct", name=key, reason="Typo")
    admin.post(f"/accounts/{payer['id']}/token")
    admin.call("PUT", f"/plans/{plan}/prices/2021-01", **PRICES)


def check(pool):
    plan = admin.post("/plans", name="Basic", kind="medical", monthly_cents=PRICES)["id"]
    closes_on, starts_on = [TODAY + datetime.timedelta(days=days) for days in (2, 3)]
    admin.post("/windows", opens_on=TODAY, closes_on=closes_on, coverage_starts_on=starts_on)
    payer = add_payer(plan)
    sql(WAIT_AT_COMMIT)

    for number, (stage, hold) in enumerate(STAGES.items()):
        with subprocess.Popen(PSQL, stdin=subprocess.PIPE, stdout=subprocess.PIPE, text=True) as holder:
            print(f"begin; {hold}; select 'held';", file=holder.stdin, flush=True)
            while holder.stdout.readline() == "\n":
                pass
            month = f"2020-0{number + 1}"
            runs = [pool.submit(admin.send, "POST", "/payroll-runs", month=month) for _ in range(2)]
            wait_until(lambda: count_waiting() == 2)

            # A write that waited for the run would never end.
            print(f"Writing while a run is {stage}.", flush=True)
            for count in range(100):
                make_news(f"N{number}X{count}", plan, payer)
            assert not any(run.done() for run in runs)

        (status, run), (_, refusal) = sorted((run.result() for run in runs), key=lambda reply: reply[0])
        assert (status, run["deducted_cents"], run["adjusted_cents"]) == (201, 100, 0), run
        assert refusal["code"] == "already_run", refusal

    assert sql("select sum(cents) from payroll_line") == "300"


with servers(1), ThreadPoolExecutor() as pool:
    check(pool)
