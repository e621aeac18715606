#!/usr/bin/env python3
"""However long a payroll run takes, it and other writes don't hold up or fail each other. A large
run takes a minute, so this holds a small one at each of its stages, and meanwhile sends more writes
of each kind than Postgres could keep track of."""
import datetime, json, os, subprocess, time, urllib.error, urllib.request
from concurrent.futures import ThreadPoolExecutor

ADMIN = "a token for this script alone"
TODAY = datetime.datetime.now(datetime.timezone.utc).date()
PRICES = dict(employee_only=100, employee_and_spouse=100, employee_and_children=100, family=100)
PSQL = ["psql", "-qAt", "-v", "ON_ERROR_STOP=1", os.environ["DATABASE_URL"]]

# Each of these stops a run until its own transaction ends.
STAGES = {
    "reading": "lock table payroll_line in access exclusive mode",
    "saving": "lock table payroll_line in share mode",
    "committing": "select pg_advisory_xact_lock(1, 1)",
}

# This fires once the run's totals have been checked.
WAIT_AT_COMMIT = """
    create function wait() returns trigger language plpgsql
      as 'begin perform pg_advisory_xact_lock(1, 1); return null; end';
    create constraint trigger wait after insert on payroll_line initially deferred
      for each row execute function wait()
    """


def send(method, path, body):
    headers = {"authorization": f"Bearer {ADMIN}", "content-type": "application/json"}
    headers["idempotency-key"] = os.urandom(8).hex()
    data = json.dumps(body, default=str).encode()
    request = urllib.request.Request(os.environ["URL"] + path, data, headers, method=method)
    try:
        reply = urllib.request.urlopen(request, timeout=300)
    except urllib.error.HTTPError as refusal:
        reply = refusal
    with reply:
        return reply.status, json.loads(reply.read() or "null")


def call(path, method="POST", **body):
    status, reply = send(method, path, body)
    assert status < 300, (method, path, status, reply)
    return reply


def sql(statement):
    return subprocess.run(PSQL + ["-c", statement], check=True, capture_output=True, text=True).stdout.strip()


def wait_until(condition):
    for _ in range(600):
        if condition():
            return
        time.sleep(0.1)
    raise AssertionError("it didn't happen within a minute")


def count_waiting():
    return int(sql("select count(*) from pg_stat_activity where datname = current_database() and wait_event_type = 'Lock'"))


def is_up():
    try:
        urllib.request.urlopen(os.environ["URL"] + "/healthz", timeout=5).close()
        return True
    except OSError:
        return False


def add_payer(plan):
    """Returns an employee who has owed 100 cents a month since 2020, so each run has a line for them."""
    payer = call("/employees", name="Ann", born_on="1980-01-01", hired_on="2020-01-01", person_key="ANN")
    sql(f"""
        insert into benefit_change (employee_id, action, kind, plan_id, event_id, made_on, starts_on)
        values ({payer['id']}, 'choose_plan', 'medical', {plan}, {payer['hire_event_id']}, '2020-01-01', '2020-01-01')
        """)
    return payer


def make_news(key, plan, payer):
    """None of this alters what's owed for 2020."""
    hired = call("/employees", name=key, born_on="1980-01-01", hired_on=TODAY, person_key=key)
    path = f"/employees/{hired['id']}"
    birth = call(f"{path}/events", kind="birth", occurred_on=TODAY, new_member=dict(name="Kit", born_on=TODAY))
    call(f"/events/{birth['id']}/verify", person_key=f"{key}KIT")
    for who in [path, f"/employees/{payer['id']}"] * 2:
        call(f"{who}/changes", action="choose_plan", kind="medical", plan_id=plan)
    call(f"{path}/changes", action="add_member", kind="medical", member_id=birth["member_id"])
    call(f"/events/{hired['hire_event_id']}/correct", occurred_on="2021-01-01", reason="Typo")
    call(f"/events/{birth['id']}/reject")
    call(f"/members/{payer['member_id']}/correct", name=key, reason="Typo")
    call(f"/accounts/{payer['id']}/token")
    call(f"/plans/{plan}/prices/2021-01", "PUT", **PRICES)


def check(pool):
    plan = call("/plans", name="Basic", kind="medical", monthly_cents=PRICES)["id"]
    closes_on, starts_on = [TODAY + datetime.timedelta(days=days) for days in (2, 3)]
    call("/windows", opens_on=TODAY, closes_on=closes_on, coverage_starts_on=starts_on)
    payer = add_payer(plan)
    sql(WAIT_AT_COMMIT)

    for number, (stage, hold) in enumerate(STAGES.items()):
        with subprocess.Popen(PSQL, stdin=subprocess.PIPE, stdout=subprocess.PIPE, text=True) as holder:
            print(f"begin; {hold}; select 'held';", file=holder.stdin, flush=True)
            while holder.stdout.readline() == "\n":
                pass
            month = dict(month=f"2020-0{number + 1}")
            runs = [pool.submit(send, "POST", "/payroll-runs", month) for _ in range(2)]
            wait_until(lambda: count_waiting() == 2)

            # A write that waited for the run would never end.
            print(f"Writing while a run is {stage}.", flush=True)
            for count in range(100):
                make_news(f"N{number}X{count}", plan, payer)
            assert not any(run.done() for run in runs)

        (status, run), (_, refusal) = sorted((run.result() for run in runs), key=lambda reply: reply[0])
        assert (status, run["deducted_cents"], run["adjusted_cents"]) == (201, 100, 0), run
        assert refusal["code"] == "already_run", refusal

    assert sql("select sum(cents) from payroll_line") == "300"


server = subprocess.Popen([os.environ["PROGRAM"]], env=dict(os.environ, ADMIN_TOKEN=ADMIN, TIME_ZONE="UTC"))
try:
    wait_until(is_up)
    with ThreadPoolExecutor() as pool:
        check(pool)
finally:
    server.terminate()
    server.wait()
