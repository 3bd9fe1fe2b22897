"""Starts the built program for the scripts in this folder, and calls it."""
import contextlib
import datetime
import http.client
import json
import os
import secrets
import subprocess
import time

KEEPER = secrets.token_hex(16)
PORT = int(os.environ["PORT"])


def encode(body):
    """Writes JSON as the server does, so that a reply is sent back just as it came."""
    return json.dumps(body, ensure_ascii=False, separators=(",", ":")).encode()


def send(token, method, path, body=None, port=PORT):
    """Returns the reply's status and its JSON."""
    with contextlib.closing(http.client.HTTPConnection("127.0.0.1", port, timeout=60)) as server:
        headers = {"authorization": f"Bearer {token}", "content-type": "application/json"}
        server.request(method, path, None if body is None else encode(body), headers)
        reply = server.getresponse()
        text = reply.read()
        return reply.status, json.loads(text) if text.startswith(b"{") else None


def call(token, method, path, body=None):
    status, reply = send(token, method, path, body)
    assert status < 300, (method, path, status, reply)
    return reply


@contextlib.contextmanager
def server(port=PORT):
    settings = {**os.environ, "PORT": str(port), "ADMIN_TOKEN": KEEPER}
    with open(f"server-{port}.log", "a") as log:
        program = subprocess.Popen([os.environ["PROGRAM"]], env=settings, stderr=log)
    try:
        for _ in range(600):
            assert program.poll() is None, open(log.name).read()
            with contextlib.suppress(ConnectionError):
                if send(KEEPER, "GET", "/accounts", port=port)[0] == 200:
                    break
            time.sleep(0.1)
        yield
    finally:
        program.terminate()
        program.wait()


def add_account(name, role):
    added = call(KEEPER, "POST", "/accounts", {"name": name, "role": role})
    return call(KEEPER, "POST", f"/accounts/{added['id']}/token")["token"]


def in_days(days):
    return str(datetime.date.today() + datetime.timedelta(days))


def announce(elder, name):
    body = {"name": name, "place": "Nukuʻalofa", "held_on": in_days(200)}
    return f"/occasions/{call(elder, 'POST', '/occasions', body)['id']}"
