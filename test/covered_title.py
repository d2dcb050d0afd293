#!/usr/bin/env python3
"""Checks that none of the title shows while there's a warning, and that it comes back afterward.

A page test counts something that's transparent as visible.
"""
import pathlib, tempfile
from driver import browser, evaluate, wait_until


def shows_title(tab):
    expression = "document.querySelector('h1').checkVisibility({opacityProperty: true})"
    return evaluate(tab, expression)["value"]


with tempfile.TemporaryDirectory(ignore_cleanup_errors=True) as name:
    with browser(pathlib.Path(name)) as tab:
        size = {"width": 1280, "height": 800, "deviceScaleFactor": 1, "mobile": False}
        tab.call("Emulation.setDeviceMetricsOverride", **size)
        tab.click("1. Kind", "Track")
        assert shows_title(tab)
        tab.click("3. Surface")
        wait_until(lambda: not shows_title(tab), "the title to go")
        tab.click("Dismiss")
        wait_until(lambda: shows_title(tab), "the title to come back")
