#!/usr/bin/env python3
"""Starts the server on data that was saved before requests for corrections had numbers.

before_numbers.tar.gz has that program's data folder, and its last replies about the one application
there. Fire's first request was replaced by "Widen the exit." on A-1, which is open. Zoning's request
was answered, parks has approved, and roads has lost its sheets.
"""
import http.client
import json
import os
import subprocess
import tarfile
from pathlib import Path

CLERK = "the-clerks-token-for-this-script"


def start():
    env = {**os.environ, "CLERK_TOKENS": f"carla:{CLERK}"}
    server = subprocess.Popen([os.environ["PROGRAM"]], env=env, stdout=subprocess.PIPE)
    assert server.stdout.readline(), "the server didn't start"
    return server


def call(token, method, path, body=None):
    connection = http.client.HTTPConnection("127.0.0.1", int(os.environ["PORT"]), timeout=60)
    headers = {"authorization": f"Bearer {token}", "content-type": "application/json"}
    connection.request(method, path, None if body is None else json.dumps(body), headers)
    reply = connection.getresponse()
    text = reply.read()
    connection.close()
    assert reply.status in (200, 201), (path, reply.status, text[:200])
    return json.loads(text)


def expect_same_but_numbered(shown, was):
    corrections = was["reviews"]["fire"]["corrections"]
    corrections["requests"] = [{"number": 1, **corrections}]

    # Zoning's clock has been running ever since, toward the same due time.
    for application in [shown, was]:
        time = application["reviews"]["zoning"]["time"]
        del time["seconds_used"], time["overdue"]
    assert shown == was, shown


def ask(path, department, revisions):
    """Has a new reviewer ask for corrections."""
    gina = {"name": "Gina", "role": "reviewer", "department": department}
    token = call(CLERK, "POST", "/users", gina)["token"]
    request = {"revisions": revisions, "comment": "Add sprinklers."}
    call(token, "POST", f"{path}/reviews/{department}/corrections", request)


with tarfile.open(Path(__file__).with_name("before_numbers.tar.gz")) as archive:
    archive.extractall()
was = json.loads(Path("application.json").read_text())
path = f"/applications/{was['id']}"

server = start()
try:
    expect_same_but_numbered(call(CLERK, "GET", path), was)
    assert call(CLERK, "GET", f"{path}/history") == json.loads(Path("history.json").read_text())

    next_requests = [
        ("fire", {"A-2": 1}, [1, 2]),
        ("zoning", {"Z-1": 2}, [1]),
        ("parks", {"P-1": 1}, [1]),
    ]
    for department, revisions, _ in next_requests:
        ask(path, department, revisions)

    server.kill()
    server.wait()
    server = start()
    reviews = call(CLERK, "GET", path)["reviews"]
    for department, _, numbers in next_requests:
        requests = reviews[department]["corrections"]["requests"]
        assert [request["number"] for request in requests] == numbers, (department, requests)
finally:
    server.kill()
    server.wait()
