#!/usr/bin/env python3
"""Times the search for chapter swaps in a real Chromium, and checks that the page stays usable.

A page test can't do this, since its clock stands still while a worker runs.
"""
import json
import os
import random
import shutil
import sys
import tempfile
import time

sys.dont_write_bytecode = True
from chromium import SAMPLE, Browser, scratch_folder, serve, skip_without_chromium

SECONDS_ALLOWED = 5
SEARCHING = "Searching for swaps…"
ASK = "document.querySelector('[aria-label=\"Chapter swaps\"] button').click()"
STATUS = "document.querySelector('#swap-status')?.textContent"


def shuffled_issue(name, count, seed):
    """So many chapters and as many assorted ads, in no order, with the longest reach."""
    rng = random.Random(seed)
    items = []
    for n in range(count):
        pages = rng.randint(15, 25)
        items.append({
            "kind": "chapter", "title": f"C{n}", "pages": pages,
            "color_pages": rng.choice([0, 0, 0, 2]), "pictures": [rng.randint(1, pages - 1)],
        })
        items.append({
            "kind": "ad", "title": f"A{n}", "pages": 1 + n % 4, "color_pages": int(n % 5 == 0),
        })
    rng.shuffle(items)

    bundles = []
    while sum(bundle["pages"] for bundle in bundles) < sum(item["pages"] for item in items):
        is_color = len(bundles) % 3 == 0
        bundles.append({"pages": 8 if is_color else 64, "paper": "color" if is_color else "white"})
    for number, entry in enumerate(items + bundles):
        entry["id"] = number + 1
    return {"name": name, "items": items, "bundles": bundles, "reach": 5}


def start_search(browser, url, issue):
    browser.call("Emulation.setDeviceMetricsOverride",
                 width=1400, height=900, deviceScaleFactor=1, mobile=False)
    browser.open_page(url, SAMPLE)
    browser.run(f"localStorage.setItem('issue', {json.dumps(json.dumps(issue))})")
    browser.open_page(url, issue["name"])
    began = time.monotonic()
    browser.run(ASK)
    return began


def wait_for_plan(browser):
    browser.wait_for(f"{STATUS}.startsWith('Swap 1') || {STATUS}.startsWith('Swap 2')", True)


def a_weekly_is_answered_in_time(browser, site):
    began = start_search(browser, serve(site), shuffled_issue("Weekly", 20, seed=1))
    wait_for_plan(browser)
    seconds = time.monotonic() - began
    assert seconds < SECONDS_ALLOWED, f"the search took {seconds:.1f} s"


def the_largest_issue_can_be_edited_during_a_search(browser, site):
    start_search(browser, serve(site), shuffled_issue("Largest", 75, seed=1))
    browser.wait_for(STATUS, SEARCHING)
    browser.rename("Renamed")
    browser.wait_for(f"{STATUS}.startsWith('Swapping chapters')", True)
    browser.run(ASK)
    wait_for_plan(browser)


def a_worker_that_cannot_load_is_reported(browser, site):
    with tempfile.TemporaryDirectory() as folder:
        shutil.copytree(site, folder, dirs_exist_ok=True, ignore=shutil.ignore_patterns("worker*"))
        start_search(browser, serve(folder), shuffled_issue("Weekly", 20, seed=1))
        browser.wait_for(f"{STATUS}.startsWith('The search could')", True)


if __name__ == "__main__":
    skip_without_chromium()
    for check in [
        a_weekly_is_answered_in_time,
        the_largest_issue_can_be_edited_during_a_search,
        a_worker_that_cannot_load_is_reported,
    ]:
        with scratch_folder() as profile:
            with Browser(profile) as browser:
                check(browser, os.environ["SITE"])
