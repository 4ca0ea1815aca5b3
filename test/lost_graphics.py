#!/usr/bin/env python3
"""The picture, after Chromium restarts its GPU process as it does when a driver crashes."""
import sys

sys.dont_write_bytecode = True
from support.chromium import NOTCH, expect, open_tab, wait_until


def picture(tab):
    """What the page's canvases show, as the mean color of each quarter of a cell."""
    return tab.run("""[...document.querySelectorAll("canvas")].flatMap(canvas => {
        const pen = new OffscreenCanvas(32, 24).getContext("2d", { willReadFrequently: true });
        pen.imageSmoothingQuality = "high";
        pen.drawImage(canvas, 0, 0, 32, 24);
        return [...pen.getImageData(0, 0, 32, 24).data];
    })""")


def are_alike(first, second):
    """A browser that has lost its GPU may smooth an edge a little differently afterward."""
    return all(abs(one - other) <= 12 for one, other in zip(first, second, strict=True))


def reset_graphics(tab, meanwhile=lambda: None):
    tab.run("""window.heard = [];
        for (const name of ["contextlost", "contextrestored"])
            document.addEventListener(name, () => heard.push(name), { capture: true, once: true })""")
    tab.send("Browser.crashGpuProcess")
    assert wait_until(lambda: tab.run("heard"))
    meanwhile()
    assert wait_until(lambda: tab.run("heard") == ["contextlost", "contextrestored"])


def settled_picture(tab):
    tab.run("(async () => { for (let i = 0; i < 3; i++) await new Promise(requestAnimationFrame) })()")
    return picture(tab)


def expect_same_after_reset(tab):
    before = settled_picture(tab)
    assert min(before[3::4]) > 0, "the picture wasn't whole to begin with"
    reset_graphics(tab)
    assert are_alike(settled_picture(tab), before), "the picture didn't come back"


with open_tab() as tab:
    tab.draw([(5, 6), (6, 6)])
    expect_same_after_reset(tab)
    expect(tab.texts("#crack-left, #ice"), ["7 of 8", "43 here, 0 carried off"])

with open_tab() as tab:
    tab.choose("Copy level 1")
    tab.click("Play")
    tab.draw(NOTCH)
    tab.click("Let the tide run")
    tab.click("Edit")
    tab.draw([(3.5, 6.5)])
    expect(tab.texts(".advice"), ["Win this chart to share it."])
    expect_same_after_reset(tab)
    tab.click("Undo")
    expect((tab.texts(".advice")[0][:6], len(tab.texts(".advice .earned"))), ("Par 3.", 3))

# The list's thumbnails come back too, and so does the chart behind them.
with open_tab() as tab:
    tab.click("Levels")
    expect_same_after_reset(tab)

# A level that's opened while the canvas is away looks as it does after a reload.
with open_tab() as tab:
    tab.draw(NOTCH)
    tab.click("Let the tide run")
    reset_graphics(tab, lambda: tab.run("document.querySelector('.ending .primary').click()"))
    seen = settled_picture(tab)
    tab.reload()
    expect(tab.texts(".eyebrow"), ["Level 2 of 12"])
    assert are_alike(settled_picture(tab), seen), "the picture isn't that of a fresh page"

# A browser can take back any one canvas alone, whether or not it's on the page. They're found by
# listening for their pens, so that one that's added later is tried too.
with open_tab() as tab:
    tab.run_at_each_load("""{
        const getContext = HTMLCanvasElement.prototype.getContext;
        window.pens = [];
        HTMLCanvasElement.prototype.getContext = function (...args) {
            pens.push(getContext.apply(this, args));
            return pens.at(-1);
        };
    }""")
    tab.choose("Copy level 1")
    for screen in ["editor", "play"]:
        tab.reload()
        if screen == "editor":
            tab.run("pens.length = 0")
            tab.click("Edit")
        before, count = settled_picture(tab), tab.run("pens.length")
        assert count >= 2
        for back in range(1, count + 1):
            tab.run(f"""{{
                const pen = pens.at(-{back});
                pen.reset();
                pen.canvas.dispatchEvent(new Event("contextrestored"));
            }}""")
            assert are_alike(settled_picture(tab), before), f"canvas {back} of the {screen} stayed blank"
