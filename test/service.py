"""Starts the built program and calls it, for the scripts here and in slow/."""
import contextlib, http.client, json, os, subprocess, threading, time
from concurrent.futures import ThreadPoolExecutor

TOKEN = "the admin's token for this script"
local = threading.local()


def call(method, path, body=None):
    if not hasattr(local, "connection"):
        local.connection = http.client.HTTPConnection("127.0.0.1", int(os.environ["PORT"]))
    headers = {"authorization": f"Bearer {TOKEN}", "content-type": "application/json"}
    local.connection.request(method, path, None if body is None else json.dumps(body), headers)
    reply = local.connection.getresponse()
    text = reply.read()
    assert reply.status in (200, 201, 204), (method, path, reply.status, text)
    return json.loads(text) if text.startswith(b"{") else None


def add(path, **body):
    return call("POST", path, body)["id"]


def timed(what, work):
    began = time.monotonic()
    result = work()
    print(f"{what}: {time.monotonic() - began:.2f} s", flush=True)
    return result


def in_parallel(work, items):
    with ThreadPoolExecutor(8) as pool:
        return list(pool.map(work, items))


def wait_until_up():
    for _ in range(300):
        try:
            return call("GET", "/healthz")
        except OSError:
            local.connection.close()
            time.sleep(0.1)
    raise SystemExit("the server didn't start")


@contextlib.contextmanager
def running_server():
    with open("server.log", "w") as log:
        settings = dict(os.environ, ADMIN_TOKEN=TOKEN)
        server = subprocess.Popen([os.environ["PROGRAM"]], env=settings, stdout=log, stderr=log)
    try:
        wait_until_up()
        yield
    finally:
        server.terminate()
        server.wait()
