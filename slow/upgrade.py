#!/usr/bin/env python3
"""Has an older build save two checklists' runs, and then carries on with this one, in Chromium.

Run it after `stet build`, as `slow/upgrade.py OLD_PROGRAM`, with a build from before anything
could be set aside.
"""
import os
import sys
import tempfile
from pathlib import Path

PROJECT = Path(__file__).resolve().parent.parent
sys.path.append(str(PROJECT / "test"))

from browser import open_tab
from long_history import LOGIN, Client, new_teammate, signed_in_to_server

OLD, NEW = str(Path(sys.argv[1]).resolve()), str(PROJECT / "tmp/main")
LINES = {1: "Spelling", 2: "Allergens", 3: "Ink", 4: "Staple"}


def marked_run(client, checklist, delivery, caught, lines=LINES):
    run = {"id": checklist, "number": client.call("running/start", id=checklist, delivery=delivery)}
    for line in lines:
        if line in caught:
            client.call("running/mark_caught", **run, line_id=line, note="Typo")
        else:
            client.call("running/mark_fine", **run, line_id=line)
    return run


def save_a_miss(ann, bo):
    """Makes a checklist with four runs, and a report against Ink in the last."""
    checklist, lines = ann.call("checklists/create", name="Signs", max_lines=4), [1, 2, 3]
    for line in lines:
        ann.call("lines/add", id=checklist, wording={"text": LINES[line]})
    bo.call("teams/ask_to_join", id=checklist)
    [applicant] = ann.call("teams/roster", id=checklist)["waiting"]
    ann.call("teams/let_in", id=checklist, person=applicant["id"])
    for count in range(1, 5):
        bo.call("running/complete", **marked_run(bo, checklist, f"Sign {count}", [], lines), caught=[])
    bo.call("reporting/add", id=checklist, report={"description": "Dropped", "link": {"line": 3}, "run": "4"})
    return checklist


def set_aside_and_withdraw(ann, bo, checklist):
    with open_tab(ann, f"/checklists/{checklist}/review/3") as tab:
        tab.wait_for(".verdict", "Ticked, but missed")
        assert tab.texts(".set-aside") == []
        tab.press('[aria-label="Actions for Dropped"]')
        tab.press("[role=menuitem]:nth-of-type(2)")
        tab.wait_for(".verdict", "Quiet for 4 of 10")
        assert tab.texts(".stats dd") == ["4", "0", "1", "4", "10"]
    with open_tab(bo, f"/checklists/{checklist}/review/3") as tab:
        tab.wait_for(".set-aside")
        tab.press('[aria-label="Actions for Dropped"]')
        tab.press("[role=menuitem]:nth-of-type(2)")
        tab.press("dialog .danger")
        tab.wait_for("section:last-child > p", "Nothing so far.")
        assert tab.texts(".stats dd") == ["4", "0", "0", "4", "10"]


with tempfile.TemporaryDirectory() as folder:
    os.chdir(folder)
    os.environ["PROGRAM"] = OLD
    with signed_in_to_server() as ann:
        checklist = ann.call("checklists/create", name="Orders", max_lines=4)
        for text in LINES.values():
            ann.call("lines/add", id=checklist, wording={"text": text})
        bo = new_teammate(ann, checklist, "bo")
        for count in range(1, 14):
            caught = [1] if count <= 3 else []
            bo.call("running/complete", **marked_run(bo, checklist, f"Order {count}", caught), caught=caught)
        bo.call("reporting/add", id=checklist, report={"description": "Torn", "link": "gap"})
        signs = save_a_miss(ann, bo)

    os.environ["PROGRAM"] = NEW
    with signed_in_to_server() as ann:
        for line in ann.call("review/whole_list", id=checklist)["listed"]:
            assert (line["serious_catches"], line["serious_mistakes"], line["is_essential"]) == (0, 0, False)
        [gap] = ann.call("mistakes/list", id=checklist, only_gaps=True, wanted_page=1)["items"]
        assert not gap["report"]["is_serious"] and not gap["is_set_aside"]
        with open_tab(ann, f"/checklists/{checklist}/review/1") as tab:
            tab.wait_for(".verdict", "Quiet for 10 of 30")

        bo = Client(ann.port)
        bo.call("account/sign_in", email="bo@example.com", password=LOGIN["password"])
        set_aside_and_withdraw(ann, bo, signs)
        run = marked_run(bo, checklist, "Order 14", [])
        with open_tab(bo, f"/checklists/{checklist}/runs/14") as tab:
            tab.click('[aria-label="Allergens: caught a problem"]')
            tab.type("[name=note]", "Nuts weren't listed")
            tab.click("[name=is_serious]")
            ann.call("running/complete", **run, caught=[])
            tab.wait_for(".catch .primary", "Report it as a mistake")
            tab.click(".catch .primary")
            tab.wait_for("dialog [type=checkbox]:checked")
            tab.wait_for("dialog select")
            tab.click("dialog .primary")
            tab.wait_for(".mistake .serious")
        with open_tab(ann, f"/checklists/{checklist}/review/2") as tab:
            tab.wait_for(".verdict", "Ticked, but missed")
            assert tab.texts(".stats dd")[-1] == "100"
