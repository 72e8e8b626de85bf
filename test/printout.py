#!/usr/bin/env python3
"""Prints the built page from Chromium, and reads the paper back."""
import sys

sys.dont_write_bytecode = True
from support.chromium import Chromium
from support.paper import read_rows

# WCAG's least contrast for anything that has to be made out.
LEAST_CONTRAST = 3

FLAGGED = """Dee: I [never] said that
Al: my car{R=ah is parked far} away
never again, she said
Jo: so] it ((goes"""


def legible(row):
    return "".join(it.text if it.contrast() >= LEAST_CONTRAST else "▢" for it in row)


def flags_can_be_read(browser):
    browser.open_with(FLAGGED)
    for has_backgrounds in [False, True]:
        rows = read_rows(browser.print(has_backgrounds))[-4:]
        read = [legible(row) for row in rows]
        assert read == ["1DeeI[never]saidthat", "2Almycar{R=ahisparkedfar}away", "3neveragain,shesaid", "4Joso]it((goes"], read
        boxed = ["".join(it.text for it in row if it.is_boxed) for row in rows]
        assert boxed == ["[", "{R=ahisparkedfar}", "never", "](("], boxed


with Chromium() as browser:
    flags_can_be_read(browser)
