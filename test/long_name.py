#!/usr/bin/env python3
"""Downloads her line twice under each of several names, and looks for both files on the disk.

A page test's downloads never reach a disk, which limits a name's length.
"""
import json
from driver import FOLDER, PROFILE, browser, wait_until

LINE_A = [[30.06, -1.95], [30.0645, -1.95], [30.0645, -1.9473]]
NAME_FIELD = "document.querySelector('.fields input')"
DOWNLOADS, SETTINGS = FOLDER / "downloads", PROFILE / "Default"


def give_name(tab, name):
    tab.click("The road")
    tab.find("Remove my line")
    tab.evaluate(f"{NAME_FIELD}.focus(); {NAME_FIELD}.select()")
    tab.call("Input.insertText", text=name)
    tab.evaluate(f"{NAME_FIELD}.blur()")


def saved():
    return sorted(DOWNLOADS.glob("*.geojson"))


DOWNLOADS.mkdir()
SETTINGS.mkdir(parents=True)

# With DevTools' own setting for downloads, a second file would replace the first.
(SETTINGS / "Preferences").write_text(json.dumps({
    "download": {"default_directory": str(DOWNLOADS)},
    "profile": {"default_content_setting_values": {"automatic_downloads": 1}},
    "safebrowsing": {"enabled": False},
}))

with browser() as tab:
    tab.click("My road")
    tab.open_line("line.json", {"type": "LineString", "coordinates": LINE_A})
    for name in ["Mill Lane", "a" * 228, "ሀ" * 76, "🌍" * 300, "b" * 227]:
        give_name(tab, name)
        for count in [1, 2]:
            tab.click("Your labels", "Download my line")
            wait_until(lambda: len(saved()) == count, f"download {count} of {name[:9]}")

        second, first = saved()
        kept = first.name.removesuffix(", labeled.geojson")
        assert kept and name.startswith(kept) and (kept == name or len(name) > 9), first.name
        assert second.name == f"{kept}, labeled (1).geojson"
        first.unlink()
        second.unlink()
        tab.click("The road")
        tab.find("Remove my line")
        assert tab.evaluate(f"{NAME_FIELD}.value") == name
