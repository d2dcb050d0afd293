#!/usr/bin/env python3
"""Marks both roads in Chromium, kills it as a power cut would, and looks for the marks again.

A page test can't kill its browser, so this drives one through the DevTools pipe.
"""
import time
from driver import browser

SHEETS = ["Practice road", "My road"]

with browser() as tab:
    # Chromium writes a page's first saves after five seconds, and may hold later ones a minute.
    tab.click("See it finished")
    time.sleep(7)
    tab.click("Start over", "Clear this road")
    tab.find("Stretch 1, 0–800 m")
    for sheet in SHEETS:
        tab.click(sheet, "1. Kind", "Path", "Mark it")
    time.sleep(4)

with browser() as tab:
    for sheet, mark in zip(SHEETS, ["Path, 0–800 m", "Path, 0–1,000 m"]):
        tab.click(sheet)
        tab.find(mark)
