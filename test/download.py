#!/usr/bin/env python3
"""Downloads issues in a real Chromium, and checks that each file arrives and opens again.

A page test can't do this, since its downloads never reach a disk.
"""
import json
import os
import pathlib
import sys
import tempfile
import time

sys.dont_write_bytecode = True
from chromium import NAME_FIELD, SAMPLE, Browser, scratch_folder, serve, skip_without_chromium

SECONDS_ALLOWED = 20


def click(browser, label):
    """Waits for the button or menu item that has this label, and clicks it with the mouse."""
    target = f"""[...document.querySelectorAll('button, [role=menuitem]')]
        .find(one => (one.ariaLabel ?? one.textContent.trim()) == {json.dumps(label)})"""
    browser.wait_for(f"{target}?.checkVisibility() && !document.getAnimations().length", True)
    box = json.loads(browser.run(f"JSON.stringify({target}.getBoundingClientRect())"))
    for step in ["mousePressed", "mouseReleased"]:
        browser.call("Input.dispatchMouseEvent", type=step, button="left", clickCount=1,
                     x=box["x"] + box["width"] / 2, y=box["y"] + box["height"] / 2)


def download(browser, folder):
    """Gives the name and the text of the file that arrives, and removes it."""
    click(browser, "Issue menu")
    click(browser, "Download as a file")
    deadline = time.monotonic() + SECONDS_ALLOWED
    # Chromium makes an empty file, and then moves its .crdownload over that.
    while not (arrived := list(folder.glob("*.json"))) or list(folder.glob("*.crdownload")):
        assert time.monotonic() < deadline, f"no .json file arrived: {os.listdir(folder)}"
        time.sleep(0.05)
    text = arrived[0].read_bytes()
    arrived[0].unlink()
    return arrived[0].name, text


def open_file(browser, text):
    """Opens a file that has this text, in place of the sample."""
    field = browser.call("Runtime.evaluate", expression="document.querySelector('[type=file]')")
    with tempfile.NamedTemporaryFile(suffix=".json") as file:
        file.write(text)
        file.flush()
        browser.call("DOM.setFileInputFiles",
                     files=[file.name], objectId=field["result"]["objectId"])
        browser.wait_for(f"{NAME_FIELD}.value != {json.dumps(SAMPLE)}", True)


def load_the_sample(browser):
    click(browser, "Issue menu")
    click(browser, "Load the sample")
    click(browser, "Replace")
    browser.wait_for(f"{NAME_FIELD}.value", SAMPLE)


def comes_back_whole(browser, folder, issue):
    """Downloads the issue that's open, opens that file, and gives its name."""
    file_name, text = download(browser, folder)
    assert json.loads(text) == issue
    load_the_sample(browser)
    open_file(browser, text)
    assert download(browser, folder) == (file_name, text)
    load_the_sample(browser)
    return file_name


def long_names_are_shortened(browser, folder):
    file_name, text = download(browser, folder)
    assert file_name == "Weekly Comet No. 7.json"
    sample = json.loads(text)
    browser.rename("漫" * 80)
    assert comes_back_whole(browser, folder, {**sample, "name": "漫" * 80}) == "漫" * 50 + ".json"
    issue = {**sample, "name": "a" * 300}
    open_file(browser, json.dumps(issue).encode())
    assert comes_back_whole(browser, folder, issue) == "a" * 50 + ".json"


def any_name_comes_back(browser, folder):
    """Each is short, and then long. Some take many bytes, and some a browser objects to."""
    family = "👨\u200d👩\u200d👧\u200d👦"
    pieces = [".", " ", "../", "\0\n\u202e", '\\:*?"<>|%2e', "𠮷", "か\u3099", family, "\u0301"]
    for name in [""] + [piece * count for piece in pieces for count in [1, 300]]:
        issue = {"name": name, "items": [], "bundles": [], "reach": 3, "first_page_number": 1}
        open_file(browser, json.dumps(issue).encode())
        assert json.loads(download(browser, folder)[1]) == issue
        load_the_sample(browser)


if __name__ == "__main__":
    skip_without_chromium()
    with scratch_folder() as scratch:
        folder = pathlib.Path(scratch, "downloads")
        folder.mkdir()
        with Browser(pathlib.Path(scratch, "profile")) as browser:
            browser.call("Page.setDownloadBehavior", behavior="allow", downloadPath=str(folder))
            browser.open_page(serve(os.environ["SITE"]), SAMPLE)
            long_names_are_shortened(browser, folder)
            any_name_comes_back(browser, folder)
