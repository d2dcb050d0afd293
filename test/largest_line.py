#!/usr/bin/env python3
"""Opens, marks, reloads and downloads a line of 10,000 points and 1,000 labels, and times each.

A page test's clock is simulated, so it can't say how long she waits.
"""
import contextlib, json, time
from driver import FOLDER, browser, wait_until

MOST_SECONDS = 2
LABELS = {f"key{i}".ljust(255, "k"): "v" * 255 for i in range(1000)}


def equator(count):
    return [[round(30 + i * 0.00008, 5), 0] for i in range(count)]


def open_labeled(tab, name, points):
    geometry = {"type": "LineString", "coordinates": points}
    tab.click("The road")
    tab.open_line(name, {"type": "Feature", "properties": LABELS, "geometry": geometry})


@contextlib.contextmanager
def timed(what):
    began = time.monotonic()
    yield
    seconds = time.monotonic() - began
    print(f"{what} took {seconds:.2f} s")
    assert seconds < MOST_SECONDS


with browser() as tab:
    tab.call("Page.setDownloadBehavior", behavior="allow", downloadPath=str(FOLDER))
    tab.click("My road")
    open_labeled(tab, "largest.json", equator(10_000))
    tab.find("Stretch 1, 0–88,947 m")

    tab.click("1. Kind", "Track")
    with timed("Marking"):
        tab.click("Mark it")
        tab.find("Track, 0–88,947 m")

    tab.evaluate("window.isOldPage = true")
    with timed("Reloading"):
        tab.call("Page.reload")
        wait_until(lambda: tab.evaluate("!window.isOldPage"), "the reload")
        tab.find("Track, 0–88,947 m")

    download = FOLDER / "Unnamed road, labeled.geojson"
    with timed("Downloading"):
        tab.click("Your labels", "Download my line")
        wait_until(lambda: download.exists() and download.stat().st_size > 0, "the download")

    [piece] = json.loads(download.read_text())["features"]
    assert piece["geometry"]["coordinates"] == equator(10_000)
    assert list(piece["properties"].items()) == [("highway", "track"), *LABELS.items()]

    open_labeled(tab, "too-large.json", equator(10_001))
    refusal = "document.body.innerText.includes('Its line has over 10,000 points.')"
    wait_until(lambda: tab.evaluate(refusal), "the refusal")
    tab.find("Track, 0–88,947 m")
