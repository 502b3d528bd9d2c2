"""Starts the built program and calls it, for the scripts in test/ and slow/."""
import contextlib
import decimal
import http.client
import json
import os
import subprocess
import threading
import time
from concurrent.futures import ThreadPoolExecutor

ADMIN = "a long token for the scripts"
PORT = int(os.environ["PORT"])


def call(method, path, body=None, token=ADMIN, port=PORT):
    """Returns the status and the JSON body, with exact amounts."""
    with contextlib.closing(http.client.HTTPConnection("127.0.0.1", port, timeout=300)) as link:
        headers = {"authorization": f"Bearer {token}", "content-type": "application/json"}
        link.request(method, path, None if body is None else json.dumps(body), headers)
        reply = link.getresponse()
        text = reply.read()
        return reply.status, json.loads(text, parse_float=decimal.Decimal) if text else None


def ok(method, path, body=None, **options):
    status, reply = call(method, path, body, **options)
    assert status < 300, (method, path, status, reply)
    return reply


def add_teacher(name, term):
    """Returns their id, their token and their contract."""
    teacher = ok("POST", "/accounts", {"name": name, "role": "teacher"})["id"]
    token = ok("POST", f"/accounts/{teacher}/token")["token"]
    return teacher, token, ok("POST", f"/terms/{term}/contracts", {"teacher_id": teacher})["id"]


def psql(statement):
    subprocess.run(["psql", "-q", "-v", "ON_ERROR_STOP=1", os.environ["DATABASE_URL"], "-c", statement], check=True)


@contextlib.contextmanager
def reporting(contract, token):
    """Has a teacher send a report and withdraw it, twice a second, until their term is settled."""
    is_over = threading.Event()

    def is_accepted(status, reply):
        assert status < 300 or reply.get("code") == "term_settled", (status, reply)
        return status < 300

    def keep_reporting():
        report = {"group": "FR1", "work": "class", "at": "2024-05-06T09:00", "minutes": 60}
        while not is_over.wait(0.5):
            status, reply = call("POST", f"/contracts/{contract}/reports", report, token=token)
            if not (is_accepted(status, reply) and is_accepted(*call("DELETE", f"/reports/{reply['id']}", token=token))):
                return

    with ThreadPoolExecutor(1) as pool:
        teacher = pool.submit(keep_reporting)
        try:
            yield
        finally:
            is_over.set()
        teacher.result()


@contextlib.contextmanager
def running(port=PORT):
    settings = dict(os.environ, PORT=str(port), ADMIN_TOKEN=ADMIN)
    with open(f"server-{port}.log", "a") as log:
        server = subprocess.Popen([os.environ["PROGRAM"]], env=settings, stderr=log)
    try:
        for _ in range(600):
            assert server.poll() is None, open(log.name).read()
            with contextlib.suppress(OSError):
                call("GET", "/terms", port=port)
                break
            time.sleep(0.1)
        yield server
    finally:
        server.terminate()
        server.wait(60)
