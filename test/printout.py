#!/usr/bin/env python3
"""Prints the built page from Chromium, and reads the paper back."""
import collections, itertools, sys

sys.dont_write_bytecode = True
from support.chromium import Chromium
from support.paper import read_rows

# A row that continues a line repeats its number and name faintly.
LEAST_CONTRAST, LEAST_IN_MARGIN = 4, 3

FLAGGED = """Dee: I [never] said that
Al: my car{R=ah is parked far} away
never again, she said
Jo: so] it ((goes"""

# Every kind of mark and flag, in an overlap and out of one, tagged and not, for more than a page.
EVERYTHING = """Dee: [walkin'{ING=in} (0.5) car{R} ((hm))] talkin'{ING=in}--so {ING=zero} doin'{ING=in?}
Al: [no{ING=in} )) way] (.) and then it went on and on, for so long that it had to wrap at the edge
((a door slams))
never{ING=in} again
A: [#1 a] [#2 b]
B: [#2 c] [#1 d] e] [f ((g
""" * 8

# What's clicked before printing.
STATES = {
    "nothing": [],
    "a count": ["button.count"],
    "an example": ["button.count", ".examples .row-link"],
    "a flagged example": [".examples tr[aria-rowindex='6'] .row-link"],
    "a menu": ["[aria-label=Export]"],
    "a dialog": ["[aria-label='How to type']"],
    "a notice": ["[aria-label=Export]", "[role=menuitem]"],
}

# The page draws all of its rows while it's being printed.
NOTE_WHAT_IS_DRAWN = """addEventListener("afterprint", () => {
  const texts = selector => [...document.querySelectorAll(selector)].map(it => it.dataset.variants ?? it.textContent)
  window.drawn = [".staff, .caption, .printed-title", ".run, .caption", ".piece.flagged"].map(it => texts(it).join(""))
}, true)"""


def legible(row, least=LEAST_CONTRAST):
    return "".join(it.text if it.contrast() >= least else "▢" for it in row)


def flags_can_be_read(browser):
    browser.open_with(FLAGGED)
    for has_backgrounds in [False, True]:
        rows = read_rows(browser.print(has_backgrounds))[-4:]
        read = [legible(row) for row in rows]
        assert read == ["1DeeI[never]saidthat", "2Almycar{R=ahisparkedfar}away", "3neveragain,shesaid", "4Joso]it((goes"], read
        boxed = ["".join(it.text for it in row if it.is_boxed) for row in rows]
        assert boxed == ["[", "{R=ahisparkedfar}", "never", "](("], boxed


def letters_in(text):
    return collections.Counter("".join(text.split()))


def everything_can_be_read(browser):
    faults = []
    for (state, clicks), (width, scheme) in itertools.product(STATES.items(), [(1440, "light"), (360, "dark")]):
        browser.open_with(EVERYTHING, width, scheme)
        browser.run(NOTE_WHAT_IS_DRAWN)
        for selector in clicks:
            browser.click(selector)
        for has_backgrounds in [False, True]:
            printed = [letter for row in read_rows(browser.print(has_backgrounds)) for letter in row]
            drawn, talk, flagged = map(letters_in, browser.run("window.drawn"))
            assert drawn["A"] >= 16, "every line should have been drawn"
            unreadable = (drawn - letters_in(legible(printed, LEAST_IN_MARGIN))) | (talk - letters_in(legible(printed)))
            unmarked = flagged - letters_in("".join(it.text for it in printed if it.is_boxed))
            if unreadable or unmarked:
                faults.append(f"After clicking {state}, at {width} pixels, with backgrounds {'on' if has_backgrounds else 'off'}: "
                              f"{unreadable.total()} letters can't be read, and {unmarked.total()} have lost their flag.")
    assert not faults, "\n".join(["", *faults])


with Chromium() as browser:
    everything_can_be_read(browser)
    flags_can_be_read(browser)
