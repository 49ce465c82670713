"""What the scripts here and in slow/ share: the built server, a client for it, and its database."""
import contextlib
import http.client
import json
import os
import subprocess
import time
from concurrent.futures import ThreadPoolExecutor

PASSWORD = "correct horse battery"
PORT = int(os.environ.get("PORT", 8091))
SETTINGS = {
    **os.environ,
    "SCHOOL_TIME_ZONE": "Europe/London",
    "ADMIN_NAME": "admin",
    "ADMIN_PASSWORD": PASSWORD,
    "PORT": str(PORT),
}


@contextlib.contextmanager
def running_server(program, log_path="server.log"):
    with open(log_path, "w") as log:
        server = subprocess.Popen([program], env=SETTINGS, stdout=log, stderr=log)
        try:
            wait_until_up(server)
            yield
        finally:
            server.terminate()
            server.wait()


def wait_until_up(server):
    for _ in range(600):
        assert server.poll() is None, "the server stopped"
        try:
            return send(None, "GET", "/healthz")
        except ConnectionError:
            time.sleep(0.1)
    raise AssertionError("the server didn't start")


def ask(token, method, path, body=None):
    """Returns the reply's status and text, whatever they are."""
    headers = {"content-type": "application/json"}
    if token:
        headers["authorization"] = f"Bearer {token}"
    connection = http.client.HTTPConnection("127.0.0.1", PORT, timeout=60)
    try:
        connection.request(method, path, None if body is None else json.dumps(body), headers)
        reply = connection.getresponse()
        return reply.status, reply.read().decode("utf-8-sig")
    finally:
        connection.close()


def send(token, method, path, body=None):
    """Returns the text of a reply, which has to be a success."""
    status, text = ask(token, method, path, body)
    assert status < 300, (method, path, status, text)
    return text


def call(*request):
    """The same, for a reply in JSON."""
    return json.loads(send(*request))


def id_unless_full(refusal, *request):
    """Returns the reply's id, or None if it's a 409, whose code has to be `refusal`."""
    status, text = ask(*request)
    if status == 409:
        assert json.loads(text)["code"] == refusal, text
        return None
    assert status < 300, (request[1:3], status, text)
    return json.loads(text)["id"]


def fill_quota(teacher, path, refusal):
    """Sends 260 additions, thirty at a time, and returns the ids of the 200 that fit."""

    def add(_):
        return id_unless_full(refusal, teacher, "POST", path, {"name": "é" * 100})

    with ThreadPoolExecutor(30) as pool:
        ids = [added for added in pool.map(add, range(260)) if added is not None]
    assert len(ids) == 200, (path, len(ids))
    return ids


def log_in(name):
    """Returns their account, with its `id` and a `token`."""
    return call(None, "POST", "/login", {"name": name, "password": PASSWORD})


def new_teacher(name):
    code = call(log_in("admin")["token"], "POST", "/teachers", {"name": name})["code"]
    send(None, "POST", "/join", {"code": code, "password": PASSWORD})
    return log_in(name)


def psql(statement):
    command = ["psql", "-Atq", "-c", statement, os.environ["DATABASE_URL"]]
    return subprocess.check_output(command, text=True).strip()


def timed(what, work):
    began = time.monotonic()
    result = work()
    print(f"{what}: {time.monotonic() - began:.2f} s")
    return result
