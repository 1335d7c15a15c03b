"""What the scripts share: starting the built server, and calling it."""
import contextlib
import http.client
import json
import os
import re
import subprocess
import time
import uuid

PORT = int(os.environ["PORT"])
cookie = ""


def post(route, **arguments):
    global cookie
    connection = http.client.HTTPConnection("127.0.0.1", PORT, timeout=30)
    headers = {"content-type": "application/json", "idempotency-key": str(uuid.uuid4())}
    if cookie:
        headers["cookie"] = cookie
    connection.request("POST", f"/_calls/{route}", json.dumps(arguments), headers)
    reply = connection.getresponse()
    for name, value in reply.getheaders():
        if name.lower() == "set-cookie":
            cookie += value.split(";")[0] + "; "
    return reply.status, json.loads(reply.read() or "null")


def call(route, **arguments):
    status, result = post(route, **arguments)
    assert status < 300, (route, status, result)
    return result


def expect_refusal(message, route, **arguments):
    status, result = post(route, **arguments)
    assert (status, result["message"]) == (400, message), (route, status, result)


def wait_for_log(pattern):
    for _ in range(300):
        with open("server.log") as log:
            if found := re.search(pattern, log.read()):
                return found
        time.sleep(0.1)
    raise AssertionError(f"the log never had {pattern}")


def sign_in(name):
    global cookie
    cookie = ""
    call("account/sign_in", email=f"{name}@example.com", password="a-long-password")


@contextlib.contextmanager
def running():
    with open("server.log", "w") as log:
        server = subprocess.Popen([os.environ["PROGRAM"]], env={**os.environ, "SMTP": "log"}, stdout=log, stderr=log)
    try:
        wait_for_log(r"ready \d+")
        yield
    finally:
        server.terminate()
        server.wait()
