#!/usr/bin/env python3
"""Checks that none of the title shows while there's a warning, and that it comes back afterward.

A page test counts something that's transparent as visible.
"""
from driver import browser, wait_until


def shows_title(tab):
    expression = "document.querySelector('h1').checkVisibility({opacityProperty: true})"
    return tab.evaluate(expression)


with browser() as tab:
    tab.resize(1280, 800)
    tab.click("1. Kind", "Track")
    assert shows_title(tab)
    tab.click("3. Surface")
    wait_until(lambda: not shows_title(tab), "the title to go")
    tab.click("Dismiss")
    wait_until(lambda: shows_title(tab), "the title to come back")
