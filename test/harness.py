"""Starts the built server and calls it as its admin, for the scripts in test/ and slow/.

This isn't a script itself, so it mustn't begin with #!, or `stet test --scripts` would run it.
"""
import contextlib
import json
import os
import subprocess
import time
import urllib.request

TOKEN = "the-admin-token-of-these-scripts"
MAX_ROWS = 100_000


class Server:
    def __init__(self, port):
        self.url = f"http://127.0.0.1:{port}"

    def get(self, path):
        return self._call("GET", path)

    def post(self, path, body):
        """Sends a dict as JSON, and a string as a sheet."""
        if isinstance(body, dict):
            return self._call("POST", path, json.dumps(body), "application/json")
        return self._call("POST", path, body, "text/csv")

    def delete(self, path):
        return self._call("DELETE", path)

    def _call(self, method, path, body=None, content_type=None):
        """Returns the reply's JSON, or else its text. A refusal raises urllib.error.HTTPError."""
        headers = {"Authorization": f"Bearer {TOKEN}"}
        if content_type:
            headers["Content-Type"] = content_type
        data = body and body.encode()
        request = urllib.request.Request(self.url + path, data, headers, method=method)
        with urllib.request.urlopen(request, timeout=300) as reply:
            text = reply.read().decode("utf-8-sig")
            return json.loads(text) if "json" in reply.headers.get("content-type", "") else text

    def wait_until_up(self):
        for _ in range(600):
            try:
                return self.get("/healthz")
            except OSError:
                time.sleep(0.1)
        raise SystemExit("the server didn't start")


def _use_one_core():
    os.sched_setaffinity(0, [min(os.sched_getaffinity(0))])


@contextlib.contextmanager
def running(program=None, copy=0, one_core=False):
    """Runs the program, which is PROGRAM unless given, on the database that DATABASE_URL names.

    The first copy listens on PORT, and each other on the next port.
    """
    port = int(os.environ.get("PORT", 8080)) + copy
    process = subprocess.Popen(
        [program or os.environ["PROGRAM"]],
        env={**os.environ, "PORT": str(port), "ADMIN_TOKEN": TOKEN},
        preexec_fn=_use_one_core if one_core else None,
    )
    try:
        server = Server(port)
        server.wait_until_up()
        yield server
    finally:
        process.terminate()
        process.wait()


def timed(what, action):
    began = time.monotonic()
    result = action()
    print(f"{what}: {time.monotonic() - began:.2f} s", flush=True)
    return result
