#!/usr/bin/env python3
"""Prints the sheet from a real browser, and looks at the paper that would come out."""
import re

import cards
from browser import chromium


def count_pages(pdf):
    return len(re.findall(rb"/Type /Page\b", pdf))


with chromium() as browser:
    pages = count_pages(browser.print(browser.open(cards.run("-s", "5")), "A4", is_landscape=True))
    assert pages == 1, f"the sheet takes {pages} pages"
