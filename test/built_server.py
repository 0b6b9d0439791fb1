"""What the scripts share: starting the built server, and calling it as the page would."""
import contextlib
import http.client
import json
import os
import subprocess
import tempfile
import threading
import time
import uuid
from concurrent.futures import ThreadPoolExecutor

LOGIN = {"email": "manager@example.com", "password": "a-long-password"}
this_thread = threading.local()
session = {}


class Refused(Exception):
    pass


def call(export, **arguments):
    if not hasattr(this_thread, "connection"):
        this_thread.connection = http.client.HTTPConnection("127.0.0.1", os.environ["PORT"], timeout=30)
    headers = {"Content-Type": "application/json", "Idempotency-Key": str(uuid.uuid4()), **session}
    this_thread.connection.request("POST", f"/_calls/{export}", json.dumps(arguments), headers)
    reply = this_thread.connection.getresponse()
    body = reply.read()
    if reply.status >= 300:
        raise Refused(f"{export}: {reply.status} {body.decode()}")
    if cookies := reply.headers.get_all("Set-Cookie"):
        session["Cookie"] = "; ".join(cookie.split(";")[0] for cookie in cookies)
    return json.loads(body or "null")


def sign_in_once_started():
    for _ in range(200):
        try:
            return call("account/sign_in", **LOGIN)
        except ConnectionError:
            del this_thread.connection
            time.sleep(0.1)
    raise TimeoutError("The server didn't start.")


@contextlib.contextmanager
def new_kitchen():
    """Starts the server with no data, signs in, and gives a pool of eight cooks."""
    with tempfile.TemporaryDirectory() as folder, ThreadPoolExecutor(8) as cooks:
        settings = {"DATA": folder, "ADMIN_EMAIL": LOGIN["email"], "ADMIN_PASSWORD": LOGIN["password"]}
        server = subprocess.Popen(
            [os.environ["PROGRAM"]], env={**os.environ, **settings}, stderr=subprocess.DEVNULL
        )
        try:
            sign_in_once_started()
            yield cooks
        finally:
            server.kill()
            server.wait()
