#!/usr/bin/env python3
"""Expects the right button to move no handle and add none, where the left one does.

A page test can't do this, since it drags only with the left button.
"""
import chromium

HANDLE = "[aria-label='Handle 3']"
PLUS = "[aria-label='Add a handle after handle 3']"


def shown(tab):
    """The number of handles, the scores, and whether there's anything to undo."""
    return len(tab.texts(".handle")), tab.texts(".score dd"), not tab.texts("[aria-label=Undo]:disabled")


with chromium.open_site() as tab:
    tab.wait_for(HANDLE)
    tab.drag(HANDLE, right=60, down=-60, button="right")
    tab.drag(PLUS, button="right")
    assert shown(tab) == (16, ["129", "181", "558", "278"], False), shown(tab)

    tab.drag(HANDLE, right=60, down=-60)
    assert shown(tab) == (16, ["147", "181", "558", "260"], True), shown(tab)
    tab.drag(PLUS)
    assert len(tab.texts(".handle")) == 17, shown(tab)
