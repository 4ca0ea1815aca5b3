#!/usr/bin/env python3
"""The picture, after Chromium restarts its GPU process as it does when a driver crashes."""
import sys
import time

sys.dont_write_bytecode = True
from support.chromium import NOTCH, expect, open_tab, wait_until

# With these, canvases are kept on a GPU, which is itself drawn in software.
ON_GPU = [
    "--enable-gpu", "--use-angle=swiftshader", "--enable-unsafe-swiftshader",
    "--ignore-gpu-blocklist", "--enable-gpu-rasterization",
]


def picture(tab):
    """What the window shows, as the mean red, green and blue of each small square."""
    png = tab.send("Page.captureScreenshot")["data"]
    return tab.run(f"""(async () => {{
        const file = new Blob([Uint8Array.from(atob("{png}"), it => it.charCodeAt(0))]);
        const pen = new OffscreenCanvas(100, 60).getContext("2d", {{ willReadFrequently: true }});
        pen.imageSmoothingQuality = "high";
        pen.drawImage(await createImageBitmap(file), 0, 0, 100, 60);
        return [...pen.getImageData(0, 0, 100, 60).data];
    }})()""")


def shows(tab, wanted):
    """A browser that has lost its GPU may smooth an edge a little differently afterward."""
    return all(abs(seen - other) <= 12 for seen, other in zip(picture(tab), wanted))


def reset_graphics(tab):
    tab.run("""window.heard = [];
        for (const name of ["contextlost", "contextrestored"])
            document.addEventListener(name, () => heard.push(name), { capture: true, once: true })""")
    tab.send("Browser.crashGpuProcess")
    assert wait_until(lambda: tab.run("heard") == ["contextlost", "contextrestored"])


def expect_same_after_reset(tab):
    time.sleep(1)
    before = picture(tab)
    reset_graphics(tab)
    assert wait_until(lambda: shows(tab, before)), "the picture didn't come back"


with open_tab(ON_GPU) as tab:
    tab.draw([(5, 6), (6, 6)])
    expect_same_after_reset(tab)
    expect(tab.texts("#crack-left, #ice"), ["7 of 8", "43 here, 0 carried off"])

with open_tab(ON_GPU) as tab:
    tab.choose("Copy level 1")
    tab.click("Play")
    tab.draw(NOTCH)
    tab.click("Let the tide run")
    tab.click("Edit")
    tab.draw([(3.5, 6.5)])
    expect(tab.texts(".advice"), ["Win this chart to share it."])
    expect_same_after_reset(tab)
    tab.click("Undo")
    expect((tab.texts(".advice")[0][:6], len(tab.texts(".advice .earned"))), ("Par 3.", 3))
