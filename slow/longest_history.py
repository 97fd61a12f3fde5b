#!/usr/bin/env python3
"""Gives the built server 20,000 runs of the longest list, and then makes a delivery in Chromium.

It takes about a minute and a gigabyte, so the gate leaves it out. Run it after `stet build`.
"""
import os
import sys
import tempfile
from concurrent.futures import ThreadPoolExecutor
from pathlib import Path

PROJECT = Path(__file__).resolve().parent.parent
sys.path.append(str(PROJECT / "test"))
os.environ.setdefault("PROGRAM", str(PROJECT / "tmp/main"))

from browser import open_tab
from long_history import LINES, RUNS_PER_PERSON, longest_checklist, new_teammate, signed_in_to_server, timed

RUNS = 20_000
WORDS = [f"{line:x>120}" for line in LINES]


def call_off(client, checklist, count):
    number = client.call("running/start", id=checklist, delivery=f"Order {count}")
    client.call("running/call_off", id=checklist, number=number)


def deliver_together(bo, cy):
    for tab in [bo, cy]:
        tab.wait_for(".alert", "The lines' records couldn't be worked out.")
        assert tab.texts(".line-text") == WORDS

    bo.type("#delivery", "Menus")
    bo.click(".start button")
    tick(bo, LINES[:15])
    cy.wait_for(".tile", "15 of 30 marked")
    cy.click('[aria-label="Continue Menus"]')
    tick(cy, LINES[15:])
    bo.wait_for(".progress", "30 of 30 marked")
    bo.click(".sign-off .primary")
    cy.wait_for(".byline", "Completed by bo")
    assert cy.texts(".signed") == ["Ticked by bo"] * 15 + ["Ticked by cy"] * 15


def tick(tab, lines):
    for line in lines:
        tab.click(f'[aria-label="{WORDS[line - 1]}: fine"]')
        tab.wait_for(".progress", f"{line} of 30 marked")


def reword_first_line(tab):
    tab.wait_for(".alert", "couldn't be worked out")
    tab.click('[aria-label^="Actions for"]')
    tab.click("[role=menuitem]")
    tab.type("dialog input", "Names")
    tab.click("dialog .primary")
    tab.wait_for(".line-text", "Names")


def try_to_swap(tab):
    tab.click(".add > button")
    tab.wait_for("dialog .alert", "so none can be swapped")
    assert tab.texts(".choice") == []


with tempfile.TemporaryDirectory() as folder:
    os.chdir(folder)
    with signed_in_to_server() as owner:
        checklist = longest_checklist(owner)
        crew = [new_teammate(owner, checklist, f"packer{n}") for n in range(RUNS // RUNS_PER_PERSON + 1)]
        with ThreadPoolExecutor(8) as pool:
            list(pool.map(lambda count: call_off(crew[count % len(crew)], checklist, count), range(RUNS)))

        bo, cy = [new_teammate(owner, checklist, name) for name in ["bo", "cy"]]
        with open_tab(bo, f"/checklists/{checklist}") as first, open_tab(cy, f"/checklists/{checklist}") as second:
            deliver_together(first, second)
        with open_tab(owner, f"/checklists/{checklist}") as tab:
            reword_first_line(tab)
            try_to_swap(tab)

        assert len(timed(bo, "checklists/listed_lines", id=checklist)) == len(LINES)
        assert timed(bo, "runs/sheet", id=checklist, number=RUNS + 1)["summary"]["status"] == "completed"
        assert timed(bo, "running/start", id=checklist, delivery="Posters") == RUNS + 2
