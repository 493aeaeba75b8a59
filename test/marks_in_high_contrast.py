#!/usr/bin/env python3
"""Whatever the page says without words is as plain with the system's colors forced as it usually is.

A mark is a shape, a box with a background and no words, or a control's being chosen. Each kind is
found on the page and taken away, and the most that any of its pixels changes is how plain it was.
"""
import sys

sys.dont_write_bytecode = True
from lib.chromium import Tab, contrast

FIND_MARKS = """() => {
  const kinds = new Set()
  for (const it of document.querySelectorAll(".app *")) {
    if (!it.checkVisibility({ opacityProperty: true }) || it.matches("input, select")) continue
    const name = part => part.localName + [...part.classList].map(word => `.${word}`).join("")
    const kind = `${name(it.parentElement)} > ${name(it)}`
    if (it.matches("circle, rect, polygon, polyline") && !it.closest("svg:not([role]):has(path)")) {
      kinds.add(kind)
    }

    for (const pseudo of ["", "::before"]) {
      const style = getComputedStyle(it, pseudo)
      const is_wordless = pseudo ? style.content == '""' : it.textContent == ""
      const is_painted = style.backgroundColor != "rgba(0, 0, 0, 0)"
        || style.backgroundImage != "none" || style.borderTopStyle != "none"
      if (is_wordless && is_painted && !it.matches("button")) kinds.add(kind + pseudo)
    }
  }

  return [...kinds]
}"""

HIDE = """selector => {
  const sheet = new CSSStyleSheet()
  sheet.replaceSync(`${selector} { visibility: hidden !important }`)
  document.adoptedStyleSheets.push(sheet)
  window.restore = () => document.adoptedStyleSheets.pop()
}"""

CHOSEN = ":is([aria-selected=true], [aria-pressed=true], [type=radio]:checked)"

UNCHOOSE = """selector => {
  const chosen = [...document.querySelectorAll(selector)].map(it => {
    return [it, ["ariaSelected", "ariaPressed", "checked"].find(state => it[state])]
  })

  for (const [it, state] of chosen) it[state] = false
  window.restore = () => chosen.forEach(([it, state]) => it[state] = true)
}"""


def plainness(tab, whole, selector, take_away):
    """For each match, the greatest contrast between a pixel with the mark and without it."""
    boxes = tab.boxes(selector.removesuffix("::before"))
    tab.run(take_away, selector)
    bare = tab.picture()
    tab.run("() => restore()")
    found = []
    for left, top, right, bottom in boxes:
        around = (left - 4, top - 4, right + 4, bottom + 4)
        pairs = set(zip(whole.within(*around), bare.within(*around)))
        found.append(max((contrast(*pair) for pair in pairs), default=1))
    return found


def faint_marks(tab, done):
    tab.set_theme(None)
    marks = [(kind, HIDE) for kind in tab.run(FIND_MARKS) if kind not in done] + [(CHOSEN, UNCHOOSE)]
    done.update(kind for kind, _ in marks)
    measured = {}
    for theme in [None, "light", "dark"]:
        tab.set_theme(theme)
        whole = tab.picture()
        measured[theme] = [plainness(tab, whole, *mark) for mark in marks]

    # A mark that's faint in the usual look may stay so, give or take a tenth.
    return {
        f"{theme}: {kind} has a contrast of {forced:.1f}, and usually {usual:.1f}"
        for theme in ["light", "dark"]
        for (kind, _), usuals, forceds in zip(marks, measured[None], measured[theme])
        for usual, forced in zip(usuals, forceds, strict=True)
        if forced < min(3, 0.9 * usual)
    }


with Tab() as tab:
    tab.visit("?star=t1st2st3su4st5i-t1s-u1s-t1o-t1s-t1s")
    tab.click("Faster")
    done = set()
    faint = faint_marks(tab, done)
    for name in ["Undo", "Your glade", "Edit the glade", "Skip to the end"]:
        tab.click(name)

    faint |= faint_marks(tab, done)
    assert len(done) > 25, "the marks weren't found"
    assert not faint, "\n" + "\n".join(sorted(faint))
