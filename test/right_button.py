#!/usr/bin/env python3
"""A drag with the right button, which a page test can only click with."""
import sys

sys.dont_write_bytecode = True
from support.chromium import expect, open_tab

DRAG = [(5, 6), (7, 6)]


def can_undo(tab):
    return "Undo" in tab.texts(".controls button:enabled")


with open_tab() as tab:
    tab.draw(DRAG, button="right")
    expect((tab.texts("#crack-left"), can_undo(tab)), (["8 of 8"], False))
    tab.draw(DRAG)
    expect((tab.texts("#crack-left"), can_undo(tab)), (["6 of 8"], True))

    tab.choose("Copy level 1")
    tab.click("Land")
    tab.draw(DRAG, button="right")
    expect(can_undo(tab), False)
    tab.draw(DRAG)
    expect(can_undo(tab), True)
