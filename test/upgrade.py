#!/usr/bin/env python3
"""Starts the server on data that earlier programs saved.

Each archive has that program's data folder, and its last replies about the one application there.
"""
import json
import tarfile
from pathlib import Path

from harness import CLERK, call, register, serving

WAITING = {"status": "waiting", "answers": []}


def unpack(name):
    """Returns the application and its history, as the earlier program showed them."""
    with tarfile.open(Path(__file__).with_name(f"{name}.tar.gz")) as archive:
        archive.extractall(name)
    return [json.loads(Path(name, f"{it}.json").read_text()) for it in ["application", "history"]]


def expect_same(path, was, history):
    shown = call(CLERK, "GET", path)

    # Zoning's clock has been running ever since, toward the same due time.
    for application in [shown, was]:
        time = application["reviews"]["zoning"]["time"]
        del time["seconds_used"], time["overdue"]
    assert shown == was, shown
    assert call(CLERK, "GET", f"{path}/history") == history


def ask(path, department, revisions):
    """Has a new reviewer ask for corrections."""
    token = register("Gina", role="reviewer", department=department)
    request = {"revisions": revisions, "comment": "Add sprinklers."}
    call(token, "POST", f"{path}/reviews/{department}/corrections", request)


def upgrade_from_before_numbers():
    """Fire's first request was replaced by "Widen the exit." on A-1, which is open. Zoning's request
    was met by a revision, parks has approved, and roads has lost its sheets.
    """
    was, history = unpack("before_numbers")
    path = f"/applications/{was['id']}"
    corrections = was["reviews"]["fire"]["corrections"]
    corrections["requests"] = [{"number": 1, **corrections, **WAITING}]
    next_requests = [
        ("fire", {"A-2": 1}, [1, 2]),
        ("zoning", {"Z-1": 2}, [1]),
        ("parks", {"P-1": 1}, [1]),
    ]

    with serving("before_numbers"):
        expect_same(path, was, history)
        for department, revisions, _ in next_requests:
            ask(path, department, revisions)

    with serving("before_numbers"):
        reviews = call(CLERK, "GET", path)["reviews"]
        for department, _, numbers in next_requests:
            requests = reviews[department]["corrections"]["requests"]
            assert [request["number"] for request in requests] == numbers, (department, requests)


def upgrade_from_before_answers():
    """Fire's request 1 was met by a revision. Request 2 named A-1 and A-2, and A-1 has been revised
    since.
    """
    was, history = unpack("before_answers")
    path = f"/applications/{was['id']}"

    request = was["reviews"]["fire"]["corrections"]["requests"][0]
    request.update(WAITING)
    listed = {**request, "department": "fire", "sheets": ["A-2"]}
    del listed["outstanding"]

    with serving("before_answers"):
        expect_same(path, was, history)
        assert call(CLERK, "GET", f"{path}/corrections") == {"requests": [listed]}
        ann = call(CLERK, "POST", f"/users/{was['applicant']}/token")["token"]
        call(ann, "POST", f"{path}/reviews/fire/corrections/2/answer", {"comment": "See note 4."})

    with serving("before_answers"):
        assert call(ann, "GET", path)["reviews"]["fire"]["status"] == "in_review"
        [answered] = call(ann, "GET", f"{path}/corrections")["requests"]
        assert (answered["status"], answered["sheets"]) == ("answered", ["A-2"]), answered

        # A-1 was at its third revision.
        drawing = {**was["sheets"]["A-1"]}
        del drawing["revision"]
        call(CLERK, "PUT", f"{path}/reviews/zoning", {"sheets": ["A-1", "A-2"]})
        assert "A-1" not in call(ann, "DELETE", f"{path}/sheets/A-1")["sheets"]

    with serving("before_answers"):
        again = call(ann, "POST", f"{path}/sheets", {"sheets": {"A-1": drawing}})
        assert again["sheets"]["A-1"]["revision"] == 4, again


def upgrade_from_before_dots():
    """It has sheets numbered . and .., and a fee that was paid in full as "Reçu 1"."""
    was, history = unpack("before_dots")
    path = f"/applications/{was['id']}"
    assert list(was["sheets"]) == ["A-1", ".", ".."]
    assert was["fees"][0]["payments"][0]["reference"] == "Reçu 1"

    with serving("before_dots"):
        expect_same(path, was, history)
        [listed] = call(CLERK, "GET", "/reviews/unassigned")["applications"]
        assert listed["unassigned_sheets"] == [".", ".."], listed

        ann = call(CLERK, "POST", f"/users/{was['applicant']}/token")["token"]
        drawing = {"title": "Roof", "url": "https://plans.example/b.pdf", "sha256": "2" * 64}
        call(ann, "POST", f"{path}/sheets", {"sheets": {"..": drawing}})
        call(CLERK, "PUT", f"{path}/reviews/zoning", {"sheets": []})
        call(CLERK, "PUT", f"{path}/reviews/fire", {"sheets": ["A-1", ".", ".."]})

        token = register("Fred", role="reviewer", department="fire")
        approval = {"revisions": {"A-1": 1, ".": 1, "..": 2}}
        call(token, "POST", f"{path}/reviews/fire/approval", approval)
        assert "permit" in call(CLERK, "POST", f"{path}/permit")


upgrade_from_before_numbers()
upgrade_from_before_answers()
upgrade_from_before_dots()
