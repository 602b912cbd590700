"""Starts the built program and calls it, for the scripts here and in slow/."""
import contextlib, http.client, json, os, subprocess, threading, time
from concurrent.futures import ThreadPoolExecutor

TOKEN = "the admin's token for this script"
_thread = threading.local()


@contextlib.contextmanager
def _connection():
    """Each thread keeps a connection for as long as it's busy with it. One that has failed or been
    idle is replaced, since the server may have closed it. No request is ever sent twice."""
    connection, used_at = getattr(_thread, "kept", None) or (None, 0)
    _thread.kept = None
    if connection is None:
        connection = http.client.HTTPConnection("127.0.0.1", int(os.environ["PORT"]))
    elif time.monotonic() - used_at > 1:
        connection.close()  # It opens again as it's used.
    yield connection
    _thread.kept = connection, time.monotonic()


def call(method, path, body=None):
    headers = {"authorization": f"Bearer {TOKEN}", "content-type": "application/json"}
    with _connection() as connection:
        connection.request(method, path, None if body is None else json.dumps(body), headers)
        reply = connection.getresponse()
        text = reply.read()
    assert reply.status in (200, 201, 204), (method, path, reply.status, text)
    return json.loads(text) if text.startswith(b"{") else None


def add(path, **body):
    return call("POST", path, body)["id"]


def timed(what, work):
    began = time.monotonic()
    result = work()
    print(f"{what}: {time.monotonic() - began:.2f} s", flush=True)
    return result


def in_parallel(work, items):
    with ThreadPoolExecutor(8) as pool:
        return list(pool.map(work, items))


def wait_until_up():
    for _ in range(300):
        try:
            return call("GET", "/healthz")
        except OSError:
            time.sleep(0.1)
    raise SystemExit("the server didn't start")


@contextlib.contextmanager
def running_server():
    with open("server.log", "w") as log:
        settings = dict(os.environ, ADMIN_TOKEN=TOKEN)
        server = subprocess.Popen([os.environ["PROGRAM"]], env=settings, stdout=log, stderr=log)
    try:
        wait_until_up()
        yield
    finally:
        server.terminate()
        server.wait()
