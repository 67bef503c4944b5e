#!/usr/bin/env python3
"""Kills a real Chromium just after an edit, and checks that the edit is there when it's restarted.

A page test can't do this, since it can only close a tab.
"""
import json
import os
import sys
import time

sys.dont_write_bytecode = True
from chromium import SAMPLE, Browser, scratch_folder, serve, skip_without_chromium

# Chromium holds ordinary storage back from the disk for at least five seconds.
SECONDS_BEFORE_KILL = 3


def edits_outlast_kills(url, profile, names):
    """The page opens with the first name, and is killed after it's given each of the others."""
    for before, after in zip(names, names[1:]):
        with Browser(profile) as browser:
            browser.open_page(url, before)
            browser.rename(after)
            time.sleep(SECONDS_BEFORE_KILL)
    with Browser(profile) as browser:
        browser.open_page(url, names[-1])


def a_first_visit(url, profile):
    edits_outlast_kills(url, profile, [SAMPLE, "No. 8", "No. 9"])


def an_upgrade(url, profile):
    older = json.dumps({"name": "No. 12", "items": [], "bundles": []})
    with Browser(profile) as browser:
        browser.open_page(url, SAMPLE)
        browser.run(f"localStorage.setItem('issue', {json.dumps(older)})")
        browser.quit()
    edits_outlast_kills(url, profile, ["No. 12", "No. 13", "No. 14"])


if __name__ == "__main__":
    skip_without_chromium()
    url = serve(os.environ["SITE"])
    for check in [a_first_visit, an_upgrade]:
        with scratch_folder() as profile:
            check(url, profile)
