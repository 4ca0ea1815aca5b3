#!/usr/bin/env python3
"""Stars in a browser whose storage is really full, so that one save can fit and another not."""
import sys

sys.dont_write_bytecode = True
from support.chromium import NOTCH, expect, open_tab

WARNING = ["The browser won't save, so a reload would lose moves."]


def fill_storage(tab, spare):
    tab.run(f"""{{
        let size = 0;
        for (let step = 1 << 23; step > 0; step >>= 1) {{
            try {{ localStorage.filling = "x".repeat(size + step); size += step }} catch {{}}
        }}
        localStorage.filling = "x".repeat(size - {spare});
    }}""")


def stars_after_reload(tab):
    tab.reload()
    tab.click("Levels")
    return tab.texts("#total-stars")


# Deleting a chart makes room.
with open_tab() as tab:
    tab.choose("New chart")
    tab.choose("1. First Breath")
    fill_storage(tab, 0)
    tab.draw(NOTCH)
    tab.click("Let the tide run")
    expect(tab.texts("[role=alert].warning"), WARNING)
    tab.choose("Delete My Chart")
    tab.click("Delete")
    tab.click("Close")
    tab.click("Play again")
    expect(tab.texts("[role=alert]"), [])
    expect(stars_after_reload(tab), ["3 of 36 stars"])

# Ten characters are room for the winning tide, but not for its stars.
with open_tab() as tab:
    tab.draw(NOTCH)
    fill_storage(tab, 10)
    tab.click("Let the tide run")
    expect(tab.texts("[role=alert].warning"), WARNING)
    tab.click("Next level")
    expect(tab.texts("[role=alert].warning"), WARNING)
    tab.run("localStorage.removeItem('filling')")
    tab.draw([(6, 3), (6, 4)])
    expect(tab.texts("#crack-left, [role=alert]"), ["16 of 17"])
    expect(stars_after_reload(tab), ["3 of 36 stars"])
