#!/usr/bin/env python3
"""Checks that small requests can't make the server write a large application without end."""
import json
import time
from concurrent.futures import ThreadPoolExecutor

from harness import CLERK, call, register, send, serving

NUMBERS = [f"A{number:019}" for number in range(1000)]
DEPARTMENTS = [f"office-{number}" for number in range(20)]
MB = 1_000_000


def sheets(numbers, version, title="Floor plan", url="https://plans.example/a.pdf"):
    drawing = {"title": title, "url": url, "sha256": f"{version:064x}"}
    return {"sheets": dict.fromkeys(numbers, drawing)}


def submit(applicant, sent):
    new = {"address": "12 Elm Street", "description": "A tower", **sent}
    return "/applications/" + call(applicant, "POST", "/applications", new)["id"]


def with_long_sheets(applicant):
    return submit(applicant, sheets(NUMBERS, 1, "x" * 200, "https://".ljust(1000, "x")))


def with_many_reviews(applicant):
    path = submit(applicant, sheets(NUMBERS, 1))
    for department in DEPARTMENTS:
        call(CLERK, "PUT", f"{path}/reviews/{department}", {"sheets": NUMBERS})
    return path


def with_long_waivers(applicant):
    path = submit(applicant, sheets(NUMBERS[:1], 1))
    for fee in range(1, 101):
        call(CLERK, "POST", f"{path}/fees", {"description": "Plan check", "cents": 1})
        call(CLERK, "POST", f"{path}/fees/{fee}/waiver", {"reason": "x" * 4000})
    return path


def flood(token, route, paths, body_for):
    """Takes a small step on each application at once, over and over, until they're refused."""
    began, sizes = time.monotonic(), []

    def repeat(path):
        for count in range(999):
            reply, text = send(token, "POST", f"{path}/{route}", body_for(count))
            if reply.status != 200:
                assert reply.status == 429 and reply.getheader("retry-after"), text[:200]
                assert json.loads(text)["error"] != "daily_limit", "only the daily limit stopped it"
                return
            sizes.append(len(text))  # A reply is about the size of what its step wrote.
            allowed = (300 + 2 * (time.monotonic() - began)) * MB
            assert sum(sizes) < allowed, f"{len(sizes)} small requests wrote {sum(sizes) // MB} MB"

    with ThreadPoolExecutor() as pool:
        list(pool.map(repeat, paths))
    assert sizes, "no step was accepted, though only other callers have flooded"


def next_request(count):
    """Each withdraws the one before, so that the limit on open requests doesn't stop the flood."""
    return {"revisions": {NUMBERS[0]: 1}, "comment": "No.", "withdraws": [count] if count else []}


def flood_as_each_role(make_large):
    ann = register("Ann", role="applicant")
    fred = register("Fred", role="reviewer", department="fire")
    paths = [make_large(ann) for _ in range(2)]
    for path in paths:
        call(CLERK, "PUT", f"{path}/reviews/fire", {"sheets": NUMBERS[:1]})

    flood(fred, "reviews/fire/corrections", paths, next_request)
    flood(ann, "sheets", paths, lambda count: sheets(NUMBERS[:1], count + 2))
    return ann, paths[0]


def revise_after_waiting(applicant, path):
    """A caller who is refused gets through once they've waited as they were told."""
    revision = sheets(NUMBERS[:1], 1)
    reply, _ = send(applicant, "POST", f"{path}/sheets", revision)
    if reply.status != 200:
        time.sleep(int(reply.getheader("retry-after")))
        call(applicant, "POST", f"{path}/sheets", revision)


def send_sheets_one_by_one():
    """The busiest honest caller is never made to wait."""
    ann = register("Ann", role="applicant")
    path = submit(ann, sheets(NUMBERS[:1], 1))
    for number in NUMBERS[1:]:
        call(ann, "POST", f"{path}/sheets", sheets([number], 1))


with serving():
    for department in ["fire", *DEPARTMENTS]:
        call(CLERK, "PUT", f"/departments/{department}", {"review_days": 10})
    for make_large in [with_long_sheets, with_many_reviews, with_long_waivers]:
        revise_after_waiting(*flood_as_each_role(make_large))
    send_sheets_one_by_one()
