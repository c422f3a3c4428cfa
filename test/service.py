"""What the scripts share: the built server, its database, and requests to it."""
import json
import os
import secrets
import subprocess
import time
import urllib.parse
import urllib.request
from contextlib import contextmanager

ADMIN_TOKEN = secrets.token_hex(16)

# Settings that make Postgres choose each kind of plan that it might.
PLANNERS = [
    "-c plan_cache_mode=force_custom_plan",
    "-c plan_cache_mode=force_generic_plan",
    # This is what it prefers whenever it expects too few rows.
    "-c enable_hashjoin=off -c enable_mergejoin=off",
]


@contextmanager
def running(postgres_options=""):
    url = os.environ["DATABASE_URL"]
    if postgres_options:
        url += ("&" if "?" in url else "?") + "options=" + urllib.parse.quote(postgres_options)

    settings = {**os.environ, "ADMIN_TOKEN": ADMIN_TOKEN, "DATABASE_URL": url}
    server = subprocess.Popen([os.environ["PROGRAM"]], env=settings)
    try:
        wait_until_ready()
        yield
    finally:
        server.terminate()
        server.wait()


def run_sql(*statements):
    psql = ["psql", "-q", "-v", "ON_ERROR_STOP=1", os.environ["DATABASE_URL"]]
    serializable = "set default_transaction_isolation = serializable;"
    subprocess.run(psql, input=serializable + "".join(statements), text=True, check=True)


def call(token, path, body=None):
    headers = {"authorization": f"Bearer {token}", "content-type": "application/json"}
    data = None if body is None else json.dumps(body).encode()
    request = urllib.request.Request(os.environ["URL"] + path, data, headers)
    with urllib.request.urlopen(request, timeout=60) as reply:
        return json.load(reply)


def wait_until_ready():
    for _ in range(300):
        try:
            return call(ADMIN_TOKEN, "/gauges")
        except OSError:
            time.sleep(0.1)
    raise SystemExit("the server didn't start")


def hire(role):
    account = call(ADMIN_TOKEN, "/accounts", {"name": role, "role": role})
    return call(ADMIN_TOKEN, f"/accounts/{account['id']}/token", {})["token"]


def report_drift(technician, gauge, since, found_at, amount=0.1):
    report = {"gauge_id": gauge, "amount": amount, "since": since, "found_at": found_at}
    return call(technician, "/drifts", report)["id"]


def measure(inspector, lens, gauge, taken_at, value):
    call(inspector, "/measurements", {
        "lens": lens, "feature": "thickness", "gauge_id": gauge, "taken_at": taken_at,
        "value": value, "lower_limit": 9, "upper_limit": 11,
    })


def read_page(manager, path):
    began = time.monotonic()
    page = call(manager, path)
    print(f"{time.monotonic() - began:.2f} s for {path}")
    return page


def first_lenses(manager, path):
    return [item["lens"] for item in read_page(manager, path)["items"]]


def read_lenses(manager, path):
    lenses, after = [], ""
    while after is not None:
        page = read_page(manager, f"{path}?after={after}")
        lenses += [item["lens"] for item in page["items"]]
        after = page.get("next")
    return lenses
