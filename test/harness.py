"""Starts the built server and calls it, for the scripts in this folder."""
import http.client
import json
import os
import subprocess
from contextlib import contextmanager

CLERK = "the-clerks-token-for-this-script"


@contextmanager
def serving(folder="."):
    """Runs the server on the data in `folder`. It's killed afterward, as if it had crashed."""
    env = {**os.environ, "CLERK_TOKENS": f"carla:{CLERK}"}
    server = subprocess.Popen([os.environ["PROGRAM"]], env=env, cwd=folder, stdout=subprocess.PIPE)
    try:
        assert server.stdout.readline(), "the server didn't start"
        yield
    finally:
        server.kill()
        server.wait()


def send(token, method, path, body=None):
    """Returns the reply and its bytes, whatever its status."""
    connection = http.client.HTTPConnection("127.0.0.1", int(os.environ["PORT"]), timeout=60)
    headers = {"authorization": f"Bearer {token}", "content-type": "application/json"}
    connection.request(method, path, None if body is None else json.dumps(body), headers)
    reply = connection.getresponse()
    text = reply.read()
    connection.close()
    return reply, text


def call(token, method, path, body=None):
    """Returns the JSON of a reply, which has to be a success."""
    reply, text = send(token, method, path, body)
    assert reply.status in (200, 201), (path, reply.status, text[:200])
    return json.loads(text)


def register(name, **role):
    """Returns a new user's token."""
    return call(CLERK, "POST", "/users", {"name": name, **role})["token"]
