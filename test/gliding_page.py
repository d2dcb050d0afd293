#!/usr/bin/env python3
"""Flicks a phone's page, stops it with a finger on the handles' track, and reads her distances.

In a page test, the page stops as soon as the finger lifts.
"""
import time
from driver import browser, wait_until

# The page is made long and the track is pinned, so that a slow machine can still hit it in time.
SET_UP = """
    document.body.style.height = "100000px";
    document.querySelector(".handles").parentNode.style.cssText =
      "position: fixed; inset: 0 20px auto; z-index: 1";
    window.isGliding = false;
    addEventListener("scroll", () => window.isGliding = true);
    addEventListener("scrollend", () => window.isGliding = false);
    addEventListener("touchstart", event => window.landed = `${event.target.type} ${isGliding}`);
"""


def touch(tab, kind, *points, **more):
    touches = [{"x": x, "y": y} for x, y in points]
    tab.call("Input.dispatchTouchEvent", type=kind, touchPoints=touches, **more)


def flick(tab):
    began = time.time()
    touch(tab, "touchStart", (5, 600), timestamp=began)
    for i in range(1, 6):
        touch(tab, "touchMove", (5, 600 - 80 * i), timestamp=began + 0.02 * i)
    touch(tab, "touchEnd", timestamp=began + 0.102)


def tap_track(tab):
    touch(tab, "touchStart", (100, 12))
    touch(tab, "touchEnd")
    wait_until(lambda: not tab.evaluate("window.isGliding"), "the page to stop")


def distances(tab):
    fields = "[...document.querySelectorAll('.where input')].map(it => it.value).join(' to ')"
    return tab.evaluate(fields)


with browser() as tab:
    tab.resize(390, 664, is_phone=True)
    tab.call("Emulation.setTouchEmulationEnabled", enabled=True)
    tab.click("1. Kind")
    tab.find("Start handle")
    tab.evaluate(SET_UP)
    time.sleep(0.5)
    flick(tab)
    tap_track(tab)
    assert tab.evaluate("landed") == "range true", "it missed the gliding track"
    assert distances(tab) == "0 to 800"

    # On a page that's still, the same tap moves a handle.
    time.sleep(0.5)
    tap_track(tab)
    wait_until(lambda: distances(tab) != "0 to 800", "the handle to move")
