#!/usr/bin/env python3
"""Plays the built site with large text, and in tiny windows. A page test can't set the font size."""
import json
import random
import sys

sys.dont_write_bytecode = True
from support.chromium import open_tab

faults = []


def is_roomy(width, height):
    return (width >= 390 and height >= 800) or (width >= 960 and height >= 700)


def expect_shown(tab, parts, may_scroll=False):
    if hidden := tab.ask("hiddenPieces", parts, may_scroll):
        faults.append(f"{tab.view}: {' '.join(hidden)} can't be seen whole")


def expect_every_ring(tab):
    """The hands-off run has 26 touches with four rings each, and reaches three gates."""
    tab.ask("passFrames", 1)
    rings, badges = tab.ask("countInSight")
    if (rings, badges) != (104, 3):
        faults.append(f"{tab.view}: only {rings} of 104 rings and {badges} of 3 gates are in sight")


def play_to_the_last_view(tab):
    # A tiny window is quicker to draw.
    tab.set_view(16, 40, 30)
    tab.ask("passFrames", 130)


def check_a_run(tab, font_size, width, height):
    may_scroll = not is_roomy(width, height)
    tab.set_view(font_size, width, height)
    tab.visit()
    expect_shown(tab, ".title, .welcome, .toolbar", may_scroll)
    tab.click("Throw")
    expect_shown(tab, ".score, .instruments, .toolbar")
    play_to_the_last_view(tab)
    tab.set_view(font_size, width, height)
    expect_shown(tab, ".result, .toolbar", may_scroll)
    if may_scroll:
        tab.click("Hide result")
    expect_every_ring(tab)
    if may_scroll:
        tab.click("Show result")
    tab.click("Throw again")
    expect_shown(tab, ".score")


def draw_views():
    """The corners of the limits, and then font sizes and windows from all over them."""
    corners = [(320, 200), (320, 800), (390, 300), (390, 800), (960, 700), (1920, 200), (1920, 1080)]
    views = [(font_size, *window) for font_size in [16, 20, 24] for window in corners]
    rng = random.Random(1)
    for least_width, least_height, reach in [(390, 800, 600), (960, 700, 500), (320, 200, 640), (320, 200, 250)]:
        for _ in range(30):
            width, height = (least + rng.randrange(reach) for least in (least_width, least_height))
            views.append((rng.choice([16, 18, 20, 22, 24, 24]), width, height))
    return views


def expect_shown_in_any_view(tab, parts, always_scrolls=False):
    for font_size, width, height in draw_views():
        tab.set_view(font_size, width, height)
        expect_shown(tab, parts, always_scrolls or not is_roomy(width, height))

    # Only a word that's already very large may stay as it is.
    for window in [(390, 800), (960, 700), (1024, 700), (1920, 1080)]:
        tab.set_view(16, *window)
        usual = tab.ask("fontSizes", parts)
        tab.set_view(24, *window)
        for (word, before), (_, after) in zip(usual, tab.ask("fontSizes", parts), strict=True):
            if after < min(1.1 * before, max(before, 40)):
                faults.append(f"{tab.view}: {word} went from {before} to {after} pixels")


def check_every_screen(tab):
    """Each screen is given the longest words and the widest figures that it can have."""
    best = {"meters": 249, "skips": 100, "points": 770}
    records = json.dumps({"bests": {lake: best for lake in ["heron", "ferry", "long"]}})
    tab.set_view(16, 800, 600)
    tab.visit()
    tab.ask("localStorage.setItem", "records", records)
    tab.visit()
    expect_shown_in_any_view(tab, ".title, .welcome, .toolbar")
    tab.click("How it works")
    expect_shown_in_any_view(tab, "dialog", always_scrolls=True)
    tab.click("Close")

    # By then this run has just missed a gate, and is coming down on a face.
    tab.click("Long Water249 of 420 m770 points")
    tab.click("Throw")
    tab.ask("passFrames", 29)
    for selector, words in [
        ("#skips strong", "100"), ("#meters", "419 m"), ("#points", "720 points"),
        ("#callout b", "Carved +160"), ("#advice", "Nose down"), ("#face", "On a face"),
    ]:
        assert tab.ask("reword", selector, words), selector
    expect_shown_in_any_view(tab, ".score, .instruments, .toolbar")
    tab.click("Pause")
    expect_shown_in_any_view(tab, ".paused, .toolbar")

    tab.visit()
    tab.click("Throw")
    play_to_the_last_view(tab)
    for selector, words in [
        ("h2", "All the way across!"), (".result p", "Keep the nose above the water, and higher on a wave's face."),
        (".count", "770"), (".best", "New best"),
    ]:
        assert tab.ask("reword", selector, words), selector
    expect_shown_in_any_view(tab, ".result, .toolbar")
    for font_size, width, height in draw_views():
        if is_roomy(width, height):
            tab.set_view(font_size, width, height)
            expect_every_ring(tab)

    # With the card hidden there's no limit, so this adds the largest font size and a 500% zoom.
    tab.click("Hide result")
    for view in draw_views() + [(72, 320, 200), (72, 390, 800), (72, 1280, 720), (24, 256, 130)]:
        tab.set_view(*view)
        expect_shown(tab, ".toolbar")
        expect_every_ring(tab)


with open_tab() as tab:
    try:
        check_every_screen(tab)
        for view in [(24, 1024, 700), (24, 960, 900), (24, 390, 800), (16, 455, 217), (16, 320, 256)]:
            check_a_run(tab, *view)
    finally:
        for fault in faults:
            print(fault)

sys.exit(1 if faults else 0)
