#!/usr/bin/env python3
"""Takes the largest application that the limits allow through every route, and then a restart.

Only one department has the most requests for corrections, unless an argument says how many do.
Only two requests have the most answers, since the applicant's pace would make more take days.
"""
import json
import sys
import time

from harness import CLERK, register, send, serving

SHEETS, DEPARTMENTS, FEES, PARTIAL_PAYMENTS, OPEN_REQUESTS = 1000, 50, 100, 100, 20
REQUESTERS = int(sys.argv[1]) if len(sys.argv) > 1 else 1
ANSWERS, CITED = 3, 20
LABEL, REMARK = "x" * 200, "x" * 4000
slowest = {}


def timed(name, token, method, path, body=None, expected=(200, 201)):
    """Returns the reply's bytes, since most are large and aren't looked at."""
    began = time.monotonic()
    reply, text = send(token, method, path, body)
    slowest[name] = max(slowest.get(name, 0), time.monotonic() - began)
    if reply.status == 429 and REQUESTERS > 1:  # That size uses up the applicant's allowance.
        time.sleep(int(reply.getheader("retry-after")))
        return timed(name, token, method, path, body, expected)
    assert reply.status in expected, (name, reply.status, text[:200])
    return text


def drawings(numbers, version):
    drawing = {"title": LABEL, "url": "https://".ljust(1000, "x"), "sha256": f"{version:064x}"}
    return {number: drawing for number in numbers}


def charge_the_most_fees(path):
    # Every payment rewrites the application, so only the last two fees have the most of them.
    for fee in range(1, FEES + 1):
        new_fee = {"description": LABEL, "cents": 100_000_000_000}
        timed("charge", CLERK, "POST", f"{path}/fees", new_fee)
        for number in range(PARTIAL_PAYMENTS if fee > FEES - 2 else 1):
            payment = {"cents": 1, "reference": str(number).ljust(200, "x")}
            timed("pay", CLERK, "POST", f"{path}/fees/{fee}/payments", payment)
        if fee < FEES:
            timed("waive", CLERK, "POST", f"{path}/fees/{fee}/waiver", {"reason": REMARK})
    timed("charge", CLERK, "POST", f"{path}/fees", new_fee, expected=(409,))


def decide(name, department, path, body, expected=(200,)):
    """Each decision has a new reviewer, so that none has to wait for their allowance."""
    token = register(LABEL, role="reviewer", department=department)
    route = "approval" if name == "approve" else "corrections"
    timed(name, token, "POST", f"{path}/reviews/{department}/{route}", body, expected)


def answer(path, department, request, ann, numbers):
    route = f"{path}/reviews/{department}/corrections/{request}/answer"
    timed("answer", ann, "POST", route, {"comment": REMARK, "sheets": numbers[:CITED]})


def rule(ruling, path, department, request, body):
    token = register(LABEL, role="reviewer", department=department)
    route = f"{path}/reviews/{department}/corrections/{request}/{ruling}"
    timed(ruling, token, "POST", route, body)


def give_the_most_answers(path, department, ann, numbers):
    """Leaves requests 2 and 3 with their last answers awaiting a ruling."""
    for request in [2, 3]:
        for number in range(1, ANSWERS + 1):
            answer(path, department, request, ann, numbers)
            if number < ANSWERS:
                rule("rejection", path, department, request, {"answer": number, "reason": REMARK})


def rule_on_the_answers(path, department, ann, numbers):
    """Accepts request 3's, and then makes another request in its place."""
    answer(path, department, 4, ann, numbers)
    rule("rejection", path, department, 2, {"answer": ANSWERS, "reason": REMARK})
    seen = {"answer": ANSWERS, "revisions": dict.fromkeys(numbers[:CITED], 1)}
    rule("acceptance", path, department, 3, seen)
    decide("request", department, path, {"revisions": dict.fromkeys(numbers, 1), "comment": REMARK})


def all_requests(path):
    requests, page = [], {"next": ""}
    while "next" in page:
        query = f"limit=100&from={page['next']}"
        page = json.loads(timed("corrections", CLERK, "GET", f"{path}/corrections?{query}"))
        requests += page["requests"]
    return requests


def make_the_most_requests(path, departments, ann, numbers):
    request = {"revisions": dict.fromkeys(numbers, 1), "comment": REMARK}
    for department in departments:
        for _ in range(OPEN_REQUESTS):
            decide("request", department, path, request)
        if department == departments[0]:
            give_the_most_answers(path, department, ann, numbers)
    decide("request", department, path, request, expected=(409,))
    decide("request", department, path, {**request, "withdraws": [1]})


def withdraw_and_send_again(path, departments, ann, numbers):
    """The first sheet has been revised, so it's the only one that isn't outstanding."""
    timed("withdraw", ann, "DELETE", f"{path}/sheets/{numbers[-1]}", expected=(409,))
    timed("withdraw", ann, "DELETE", f"{path}/sheets/{numbers[0]}")
    timed("revise", ann, "POST", f"{path}/sheets", {"sheets": drawings(numbers[:1], 2)})
    for name in departments:
        timed("assign", CLERK, "PUT", f"{path}/reviews/{name}", {"sheets": numbers})


def end_the_requests(path, department, departments, ann, numbers):
    """Takes each kind of step that changes a request, while the application is near its largest."""
    timed("show", ann, "GET", path)
    timed("revise", ann, "POST", f"{path}/sheets", {"sheets": drawings(numbers[:1], 2)})
    withdraw_and_send_again(path, departments, ann, numbers)
    for sheets in [numbers[:-1], numbers]:
        assignment = {"sheets": sheets, "reason": REMARK}
        timed("assign", CLERK, "PUT", f"{path}/reviews/{department}", assignment)

    revisions = {**dict.fromkeys(numbers, 1), numbers[0]: 3}
    withdraws = [
        request["number"]
        for request in all_requests(path)
        if request["department"] == department and "ended" not in request
    ]
    assert len(withdraws) == OPEN_REQUESTS
    decide("approve", department, path, {"revisions": revisions, "withdraws": withdraws})
    timed("revise", ann, "POST", f"{path}/sheets", {"sheets": drawings(numbers, 2)})


def build_the_largest():
    """Returns its path, and the reply that issued its permit."""
    numbers = [f"A{number:019}" for number in range(SHEETS)]
    reviewers = {}
    for number in range(DEPARTMENTS):
        name = str(number).ljust(40, "d")
        timed("set days", CLERK, "PUT", f"/departments/{name}", {"review_days": 3650})
        reviewers[name] = register(LABEL, role="reviewer", department=name)

    ann = register(LABEL, role="applicant")
    new = {"address": LABEL, "description": REMARK, "sheets": drawings(numbers, 1)}
    timed("submit", ann, "POST", "/applications", new)

    # This one gets its fees while it's still small.
    new["sheets"] = drawings(numbers[:1], 1)
    path = "/applications/" + json.loads(timed("submit", ann, "POST", "/applications", new))["id"]
    charge_the_most_fees(path)
    timed("revise", ann, "POST", f"{path}/sheets", {"sheets": drawings(numbers, 1)})

    unassigned = json.loads(timed("list", CLERK, "GET", "/reviews/unassigned?limit=100"))
    assert [it["unassigned_sheets"] for it in unassigned["applications"]] == [numbers] * 2

    for name in reviewers:
        timed("assign", CLERK, "PUT", f"{path}/reviews/{name}", {"sheets": numbers})
    requesters = list(reviewers)[:REQUESTERS]
    make_the_most_requests(path, requesters, ann, numbers)
    rule_on_the_answers(path, requesters[0], ann, numbers)
    end_the_requests(path, requesters[-1], list(reviewers), ann, numbers)
    for listing in ["/applications", "/reviews/open", "/reviews/overdue", "/users"]:
        timed("list", CLERK, "GET", f"{listing}?limit=100")

    for name, token in reviewers.items():
        approval = {"revisions": {**dict.fromkeys(numbers, 2), numbers[0]: 3}}
        timed("approve", token, "POST", f"{path}/reviews/{name}/approval", approval)
    rest = {"cents": 100_000_000_000 - PARTIAL_PAYMENTS, "reference": "the rest"}
    timed("pay", CLERK, "POST", f"{path}/fees/{FEES}/payments", rest)
    return path, timed("issue", CLERK, "POST", f"{path}/permit")


def last_event(path):
    page = {"next": ""}
    while "next" in page:
        query = f"limit=100&from={page['next']}"
        page = json.loads(timed("history", CLERK, "GET", f"{path}/history?{query}"))
    return page["events"][-1]


with serving():
    path, issued = build_the_largest()

with serving():
    assert timed("show", CLERK, "GET", path) == issued, "the restart changed the application"
    assert last_event(path)["action"]["type"] == "issue_permit"
    requests = all_requests(path)
    assert len(requests) == REQUESTERS * OPEN_REQUESTS + 2
    assert all(len(request["sheets"]) == SHEETS and "ended" in request for request in requests)
    print(", ".join(f"{name} {seconds * 1000:.0f} ms" for name, seconds in slowest.items()))
