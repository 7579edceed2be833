"""Helpers for the scripts that run the built server, here and in slow/."""
import contextlib
import json
import os
import subprocess
import time
import urllib.error
import urllib.request

ADMIN = "the-admin-token-for-this-script"
PORT = int(os.environ.get("PORT", 8080))
MOST_READS = 10**12
slowest = {}  # the longest that each route has taken to succeed, in seconds


def wait_until_up(port):
    for _ in range(300):
        try:
            return urllib.request.urlopen(f"http://127.0.0.1:{port}/healthz").close()
        except OSError:
            time.sleep(0.1)
    raise SystemExit("the server didn't start")


@contextlib.contextmanager
def serving(program, ports):
    """Runs a copy of the server on each port. They share one database."""
    servers = [
        subprocess.Popen([program], env={**os.environ, "PORT": str(port), "ADMIN_TOKEN": ADMIN}) for port in ports
    ]
    try:
        for port in ports:
            wait_until_up(port)
        yield
    finally:
        for server in servers:
            server.terminate()
            server.wait()


def call(token, method, path, body=None, port=PORT):
    """Returns the reply's JSON, and raises an HTTPError if the request is refused."""
    data = None if body is None else json.dumps(body, ensure_ascii=False).encode()
    headers = {"authorization": f"Bearer {token}", "content-type": "application/json"}
    request = urllib.request.Request(f"http://127.0.0.1:{port}{path}", data, headers, method=method)
    started = time.monotonic()
    with urllib.request.urlopen(request, timeout=60) as reply:
        text = reply.read()
    route = method + " " + "/".join(":id" if part.isdigit() else part for part in path.split("/"))
    slowest[route] = max(slowest.get(route, 0), time.monotonic() - started)
    return json.loads(text) if text else None


def attempt(token, method, path, body=None, port=PORT):
    """Sends a write that has no reply unless it's refused. Returns its status, and any refusal's JSON."""
    try:
        assert call(token, method, path, body, port) is None
        return 204, None
    except urllib.error.HTTPError as refusal:
        return refusal.code, json.load(refusal)


def add_account(name, role):
    """Returns its token."""
    account = call(ADMIN, "POST", "/accounts", {"name": name, "role": role})["id"]
    return call(ADMIN, "POST", f"/accounts/{account}/token")["token"]


def add_read_type(name, cents_per_million=10**6):
    """Returns its id. Unless it's given another price, a read costs a cent."""
    return call(ADMIN, "POST", "/read-types", {"name": name, "cents_per_million": cents_per_million})["id"]


def place_order(token, read_type, tags, reads, sample_name="leaf"):
    """Orders `reads` of a sample with each tag."""
    samples = [{"name": sample_name, "tag": tag, "reads_ordered": reads} for tag in tags]
    return call(token, "POST", "/orders", {"name": "leaves", "read_type_id": read_type, "samples": samples})


def check_in(token, **ids):
    """Records the ids that `passed` and that `failed`."""
    call(token, "POST", "/intake-checks", ids)


def plan(read_type, token=ADMIN, port=PORT):
    """Plans a run of the largest capacity."""
    return call(token, "POST", "/runs", {"read_type_id": read_type, "capacity": MOST_READS}, port)


def queue(read_type):
    return call(ADMIN, "GET", f"/read-types/{read_type}/queue")
