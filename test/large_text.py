#!/usr/bin/env python3
"""Plays the built site with large text, and in tiny windows. A page test can't set the font size."""
import sys

sys.dont_write_bytecode = True
from support.chromium import open_tab

faults = []


def is_roomy(width, height):
    return (width >= 390 and height >= 800) or (width >= 960 and height >= 700)


def expect_shown(tab, parts, may_scroll=False):
    if hidden := tab.ask("hiddenPieces", parts, may_scroll):
        faults.append(f"{tab.view}: {' '.join(hidden)} can't be seen whole")


def expect_every_ring(tab):
    """The hands-off run has 26 touches with four rings each, and reaches three gates."""
    tab.ask("passFrames", 1)
    rings, badges = tab.ask("countInSight")
    if (rings, badges) != (104, 3):
        faults.append(f"{tab.view}: only {rings} of 104 rings and {badges} of 3 gates are in sight")


def play_to_the_last_view(tab):
    # A tiny window is quicker to draw.
    tab.set_view(16, 40, 30)
    tab.ask("passFrames", 130)


def check_a_run(tab, font_size, width, height):
    may_scroll = not is_roomy(width, height)
    tab.set_view(font_size, width, height)
    tab.visit()
    expect_shown(tab, ".title, .welcome, .toolbar", may_scroll)
    tab.click("Throw")
    expect_shown(tab, ".score, .instruments, .toolbar")
    play_to_the_last_view(tab)
    tab.set_view(font_size, width, height)
    expect_shown(tab, ".result, .toolbar", may_scroll)
    if may_scroll:
        tab.click("Hide result")
    expect_every_ring(tab)
    if may_scroll:
        tab.click("Show result")
    tab.click("Throw again")
    expect_shown(tab, ".score")


with open_tab() as tab:
    try:
        for view in [(24, 1024, 700), (24, 960, 900), (24, 390, 800), (16, 455, 217), (16, 320, 256)]:
            check_a_run(tab, *view)
    finally:
        print(*faults, sep="\n")

sys.exit(1 if faults else 0)
