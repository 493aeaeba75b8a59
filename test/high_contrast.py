#!/usr/bin/env python3
"""With the system's colors forced, a star can be built, and the chart and the map can be read."""
import sys

sys.dont_write_bytecode = True
from lib.chromium import Tab, contrast, rgb

CHOICES = "Top Under 0.2 0.4 0.6 0.8 1.0 None Pull Push".split()
MOSS, LEAVES = rgb(0x33, 0x50, 0x2A), rgb(0x8A, 0x52, 0x28)


def is_legible(picture, box):
    """Whether a control's words stand out from its background, and aren't lost in a block of ink."""
    left, top, right, bottom = box
    behind = picture.at((left + right) // 2, top + 3)
    inside = picture.within(left + 3, top + 4, right - 3, bottom - 4)
    return 0 < sum(contrast(it, behind) >= 3 for it in inside) < len(inside) / 2


def marked_choices(tab, picture, row):
    """Those that stand out from the workbench. Each choice has to be legible, marked or not."""
    left, top, _, _ = tab.boxes(".segments")[0]
    bench = picture.at(left, top)
    marked, bars = [], []
    for name, box in zip(CHOICES, tab.boxes(f"[aria-label='Segment {row}'] label"), strict=True):
        left, top, right, bottom = box
        middle = (left + right) // 2
        behind = picture.at(middle, top + 3)
        if contrast(behind, bench) >= 3:
            marked.append(name)

        if name[0].isdigit():
            column = picture.within(middle, top + 4, middle + 1, bottom - 4)
            bars.append(sum(contrast(it, behind) >= 3 for it in column))
        else:
            assert is_legible(picture, box), f"segment {row}'s {name} can't be read"

    assert bars == [2, 4, 6, 8, 10], f"segment {row}'s thicknesses are {bars} pixels high"
    return " ".join(marked)


def check_workbench(tab):
    tab.visit()
    picture = tab.picture()
    rows = [marked_choices(tab, picture, row) for row in (1, 2, 3, 4)]
    assert rows == ["Top 0.4 None", "Top 0.4 None", "Top 0.2 None", "Top 0.2 Pull"], rows
    tab.click("Segment 1: Under")
    assert marked_choices(tab, tab.picture(), 1) == "Under 0.4 None"


def check_pressed_buttons(tab):
    tab.visit()
    for name in ["Faster", "Your glade", "Edit the glade"]:
        tab.click(name)

    picture = tab.picture()
    pressed = tab.boxes("[aria-pressed=true]")
    assert [is_legible(picture, box) for box in pressed] == [True, True], "a button can't be read"


def check_legend(tab):
    tab.visit("?star=t1st2st3st4st5s-t1s-t1s-t1s-t1s-t1s")
    picture = tab.picture()
    for kind in ["air", "rain"] + [f"sheets-{count}" for count in range(1, 6)]:
        style = "selector => getComputedStyle(document.querySelector(selector)).stroke"
        color = rgb(*map(int, tab.run(style, f".chart .{kind}")[4:-1].split(",")))
        left, top, _, bottom = tab.boxes(f".legend .{kind}")[0]
        swatch = picture.within(left + 6, top, left + 7, bottom)
        assert color in swatch, f"the legend's {kind} isn't the chart's color"
        above = swatch[swatch.index(color) - 1]
        assert contrast(color, above) >= 3, f"the legend's {kind} is hard to see"


def check_map(tab):
    for glade, ground, patch in [("Under the oak", MOSS, LEAVES), ("The fairy ring", LEAVES, MOSS)]:
        tab.visit()
        tab.click(glade)
        left, top, right, bottom = box = tab.boxes(".map")[0]
        picture = tab.picture()
        assert picture.at(left + 5, bottom - 5) == ground, f"{glade}: the map has no ground"
        assert picture.within(*box).count(patch) > 100, f"{glade}: the map has no patch"


with Tab() as tab:
    for theme in ["light", "dark"]:
        tab.set_theme(theme)
        for check in [check_workbench, check_pressed_buttons, check_legend, check_map]:
            check(tab)
