"""What the scripts here and in slow/ share: starting the built server, calling it, and running SQL
on its database. `stet test --scripts` sets PROGRAM, PORT, URL and DATABASE_URL for them."""
import contextlib, dataclasses, datetime, json, os, subprocess, time, urllib.error, urllib.request

ADMIN_TOKEN = "a token for these scripts alone"
TODAY = datetime.datetime.now(datetime.timezone.utc).date()
PSQL = ["psql", "-qAt", "-v", "ON_ERROR_STOP=1", os.environ["DATABASE_URL"]]


@dataclasses.dataclass(frozen=True)
class Client:
    url: str = os.environ["URL"]
    token: str = ADMIN_TOKEN
    timeout: int = 120
    sends_keys: bool = False  # whether each request has a new idempotency key

    def send(self, method, path, **body):
        """Returns the status and the reply's JSON."""
        headers = {"authorization": f"Bearer {self.token}", "content-type": "application/json"}
        if self.sends_keys:
            headers["idempotency-key"] = os.urandom(8).hex()
        data = None if method == "GET" else json.dumps(body, default=str).encode()
        request = urllib.request.Request(self.url + path, data, headers, method=method)
        try:
            reply = urllib.request.urlopen(request, timeout=self.timeout)
        except urllib.error.HTTPError as refusal:
            reply = refusal
        with reply:
            return reply.status, json.loads(reply.read() or "null")

    def call(self, method, path, **body):
        """Returns the reply's JSON, and fails if the request is refused."""
        status, reply = self.send(method, path, **body)
        assert status in ((204,) if method == "PUT" else (200, 201)), (method, path, status, reply)
        return reply

    def get(self, path):
        return self.call("GET", path)

    def post(self, path, **body):
        return self.call("POST", path, **body)

    def as_account(self, id):
        """Returns a client that has a new token of that account's."""
        return dataclasses.replace(self, token=self.post(f"/accounts/{id}/token")["token"])


def sql(statements):
    """Runs them in one transaction, and returns what they print."""
    done = subprocess.run(PSQL + ["-1", "-f", "-"], input=statements, stdout=subprocess.PIPE, text=True, check=True)
    return done.stdout.strip()


def timed(action):
    """Returns its result, and how many seconds it took."""
    started = time.monotonic()
    return action(), time.monotonic() - started


def wait_until(condition):
    for _ in range(600):
        if condition():
            return
        time.sleep(0.1)
    raise AssertionError("it didn't happen within a minute")


def is_up(url):
    try:
        urllib.request.urlopen(f"{url}/healthz", timeout=5).close()
        return True
    except OSError:
        return False


@contextlib.contextmanager
def servers(count):
    """Runs that many copies of the server on one database, and gives their URLs. The first is at URL."""
    processes, urls = [], []
    try:
        for number in range(count):
            port = int(os.environ["PORT"]) + number
            settings = dict(os.environ, PORT=str(port), ADMIN_TOKEN=ADMIN_TOKEN, TIME_ZONE="UTC")
            processes.append(subprocess.Popen([os.environ["PROGRAM"]], env=settings))
            urls.append(f"http://127.0.0.1:{port}")
            wait_until(lambda: is_up(urls[-1]))
        yield urls
    finally:
        for process in processes:
            process.terminate()
            process.wait()
