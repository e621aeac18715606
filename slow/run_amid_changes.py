"""run_amid_changes.py MONTH RATE: runs payroll while employees make RATE changes a second, and
prints the run's reply. It fails if a change is refused or kept waiting. large_employer.sh uses it."""
import json, os, pathlib, sys, time
from collections import Counter
from concurrent.futures import ThreadPoolExecutor

sys.path.insert(0, str(pathlib.Path(__file__).resolve().parent.parent / "test"))
from harness import Client, timed


def post(client, path, **body):
    """Returns the status, the reply and how many seconds it took."""
    (status, reply), seconds = timed(lambda: client.send("POST", path, **body))
    return status, reply, seconds


month, rate = sys.argv[1], int(sys.argv[2])
admin = Client(token=os.environ["ADMIN_TOKEN"], timeout=700)
staff = [(id, admin.as_account(id)) for id in range(2, 10002, 5)]
choice = dict(action="choose_plan", kind="medical", plan_id=1)
with ThreadPoolExecutor(200) as pool:
    run, changes = pool.submit(post, admin, "/payroll-runs", month=month), []
    while not run.done():
        id, employee = staff[len(changes) % len(staff)]
        changes.append(pool.submit(post, employee, f"/employees/{id}/changes", **choice))
        time.sleep(1 / rate)

status, reply, seconds = run.result()
statuses = Counter(change.result()[0] for change in changes)
slowest = max(change.result()[2] for change in changes)
shown = json.dumps(reply, separators=(",", ":"))
print(f"{status} {shown} in {seconds:.0f} s. Changes got {dict(statuses)}, in at most {slowest:.2f} s.")
sys.exit(0 if status == 201 and list(statuses) == [201] and slowest < 5 else 1)
