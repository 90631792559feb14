#!/usr/bin/env python3
"""Checks that small requests can't make the server write a large application without end."""
import http.client
import json
import os
import subprocess
import time

CLERK = "the-clerks-token-for-this-script"
NUMBERS = [f"A{number:019}" for number in range(1000)]
MB = 1_000_000


def send(token, method, path, body):
    """Returns the reply, and its bytes."""
    connection = http.client.HTTPConnection("127.0.0.1", int(os.environ["PORT"]), timeout=60)
    headers = {"authorization": f"Bearer {token}", "content-type": "application/json"}
    connection.request(method, path, json.dumps(body), headers)
    reply = connection.getresponse()
    text = reply.read()
    connection.close()
    return reply, text


def call(token, method, path, body):
    reply, text = send(token, method, path, body)
    assert reply.status in (200, 201), (path, reply.status, text[:200])
    return text


def register(**role):
    return json.loads(call(CLERK, "POST", "/users", {"name": "Ann", **role}))["token"]


def sheets(numbers, version, title="Floor plan", url="https://plans.example/a.pdf"):
    drawing = {"title": title, "url": url, "sha256": f"{version:064x}"}
    return {"sheets": dict.fromkeys(numbers, drawing)}


def submit(applicant, sent):
    new = {"address": "12 Elm Street", "description": "A tower", **sent}
    return "/applications/" + json.loads(call(applicant, "POST", "/applications", new))["id"]


def with_long_sheets(applicant):
    return submit(applicant, sheets(NUMBERS, 1, "x" * 200, "https://".ljust(1000, "x")))


def flood(take_step):
    """Takes steps until one is refused. A reply is about the size of what its step wrote."""
    began, written = time.monotonic(), 0
    for count in range(999):
        reply, text = take_step(count)
        if reply.status != 200:
            assert reply.status == 429, (reply.status, text[:200])
            return
        written += len(text)
        allowed = (300 + 2 * (time.monotonic() - began)) * MB
        assert written < allowed, f"{count + 1} small requests wrote {written // MB} MB"


def flood_with_revisions():
    ann = register(role="applicant")
    path = with_long_sheets(ann)
    flood(lambda count: send(ann, "POST", f"{path}/sheets", sheets(NUMBERS[:1], count + 2)))


env = {**os.environ, "CLERK_TOKENS": f"carla:{CLERK}"}
server = subprocess.Popen([os.environ["PROGRAM"]], env=env, stdout=subprocess.PIPE)
try:
    assert server.stdout.readline(), "the server didn't start"
    flood_with_revisions()
finally:
    server.kill()
    server.wait()
