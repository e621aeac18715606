"""run_amid_changes.py MONTH RATE: runs payroll while employees make RATE changes a second, and
prints the run's reply. It fails if a change is refused or kept waiting. large_employer.sh uses it."""
import json, os, sys, time, urllib.error, urllib.request
from collections import Counter
from concurrent.futures import ThreadPoolExecutor


def post(path, body, token=os.environ["ADMIN_TOKEN"]):
    """Returns the status, the reply and how many seconds it took."""
    headers = {"authorization": f"Bearer {token}", "content-type": "application/json"}
    request = urllib.request.Request(os.environ["URL"] + path, json.dumps(body).encode(), headers)
    started = time.monotonic()
    try:
        reply = urllib.request.urlopen(request, timeout=700)
    except urllib.error.HTTPError as refusal:
        reply = refusal
    with reply:
        return reply.status, reply.read().decode(), time.monotonic() - started


month, rate = sys.argv[1], int(sys.argv[2])
staff = [(id, json.loads(post(f"/accounts/{id}/token", {})[1])["token"]) for id in range(2, 10002, 5)]
choice = dict(action="choose_plan", kind="medical", plan_id=1)
with ThreadPoolExecutor(200) as pool:
    run, changes = pool.submit(post, "/payroll-runs", dict(month=month)), []
    while not run.done():
        id, token = staff[len(changes) % len(staff)]
        changes.append(pool.submit(post, f"/employees/{id}/changes", choice, token))
        time.sleep(1 / rate)

status, reply, seconds = run.result()
statuses = Counter(change.result()[0] for change in changes)
slowest = max(change.result()[2] for change in changes)
print(f"{status} {reply} in {seconds:.0f} s. Changes got {dict(statuses)}, in at most {slowest:.2f} s.")
sys.exit(0 if status == 201 and list(statuses) == [201] and slowest < 5 else 1)
