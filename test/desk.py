"""What the scripts share: starting the built program, calling it, and going around it in SQL."""
import contextlib
import json
import math
import os
import secrets
import subprocess
import time
import urllib.error
import urllib.request

ADMIN = secrets.token_hex(16)
STATUSES = ["pending", "approved", "declined"]


class Server:
    def __init__(self, port):
        self.url = f"http://127.0.0.1:{port}"

    def call(self, token, method, path, body=None):
        request = urllib.request.Request(
            self.url + path,
            method=method,
            data=None if body is None else json.dumps(body).encode(),
            headers={"Authorization": f"Bearer {token}", "Content-Type": "application/json"},
        )
        try:
            with urllib.request.urlopen(request, timeout=60) as reply:
                return reply.status, json.load(reply)
        except urllib.error.HTTPError as reply:
            return reply.code, json.load(reply)

    def expect(self, status, token, method, path, body=None):
        got, reply = self.call(token, method, path, body)
        assert got == status, (method, path, got, reply)
        return reply

    def timed(self, status, token, method, path, body=None, limit=math.inf):
        """Like `expect`, but prints how many seconds the call took, which has to be under `limit`."""
        start = time.monotonic()
        reply = self.expect(status, token, method, path, body)
        seconds = time.monotonic() - start
        print(f"{seconds:.2f} s: {method} {path}")
        assert seconds < limit, (method, path, seconds)
        return reply

    def quick(self, status, token, method, path, body=None):
        return self.timed(status, token, method, path, body, limit=2)

    def quick_page(self, token, path):
        return self.quick(200, token, "GET", path)["items"]

    def add_person(self, name, role):
        account = self.expect(201, ADMIN, "POST", "/accounts", {"name": name, "role": role})
        return self.expect(201, ADMIN, "POST", f"/accounts/{account['id']}/token")["token"]

    def add_core(self, name, bottom):
        body = {"name": name, "interval": interval(0, bottom)}
        return self.expect(201, ADMIN, "POST", "/cores", body)["id"]

    def ask(self, token, core, top, bottom, fraction, purpose=""):
        body = {"core_id": core, "interval": interval(top, bottom), "fraction": fraction}
        return self.expect(201, token, "POST", "/requests", {**body, "purpose": purpose})["id"]

    def ask_series(self, token, core, wishes, purpose=""):
        samples = [{"interval": interval(top, end), "fraction": part} for top, end, part in wishes]
        body = {"core_id": core, "purpose": purpose, "samples": samples}
        return self.expect(201, token, "POST", "/series", body)["id"]


def interval(top, bottom):
    return {"top_mm": top, "bottom_mm": bottom}


def psql(statements):
    """Returns what the statements print, or raises CalledProcessError if one is refused."""
    command = ["psql", os.environ["DATABASE_URL"], "-qAt", "-v", "ON_ERROR_STOP=1"]
    return subprocess.check_output(command, input=statements, text=True)


@contextlib.contextmanager
def triggers_off():
    """Lets rows be loaded without checking each, which would take too long, or be emptied.

    Turning them off or on makes each connection forget its plans for those tables.
    """
    tables = ["series", "sample_request", "cut"]
    psql("".join(f"alter table {table} disable trigger user;" for table in tables))
    yield
    psql("".join(f"alter table {table} enable trigger user;" for table in tables))


def load_requests(wishes):
    """Adds a request for each row of the query `wishes`, and a cut for each that's approved.

    Its columns are those of `wish` below. The triggers have to be off.
    """
    psql(f"""
        with added as (
          insert into sample_request (
            researcher_id, core_id, series_id, top_mm, bottom_mm, fraction, purpose, status,
            decided_by, decided_at)
          select who, core, series::bigint, top, bottom, fraction, purpose, status,
            case when status <> 'pending' then 1 end, case when status <> 'pending' then now() end
          from ({wishes}) wish (who, core, series, top, bottom, fraction, purpose, status)
          returning *)
        insert into cut select id, researcher_id, core_id, top_mm, bottom_mm, fraction
        from added where status = 'approved'
    """)


def keep_statistics():
    """Keeps Postgres from gathering its statistics, except when it's told to."""
    for table in ["core", "series", "sample_request"]:
        psql(f"alter table {table} set (autovacuum_enabled = false)")


@contextlib.contextmanager
def serve(copy=0):
    port = int(os.environ["PORT"]) + copy
    settings = {**os.environ, "PORT": str(port), "ADMIN_TOKEN": ADMIN}
    with open(f"server{copy}.log", "w+") as log:
        process = subprocess.Popen([os.environ["PROGRAM"]], env=settings, stdout=log, stderr=log)
        try:
            server = Server(port)
            wait_until_up(server, process)
            yield server
        except BaseException:
            log.seek(0)
            print(log.read()[-3000:])
            raise
        finally:
            process.terminate()
            process.wait()


def wait_until_up(server, process):
    deadline = time.monotonic() + 60
    while process.poll() is None and time.monotonic() < deadline:
        try:
            urllib.request.urlopen(server.url + "/healthz", timeout=5).close()
            return
        except OSError:
            time.sleep(0.1)
    raise AssertionError("the server didn't start")
