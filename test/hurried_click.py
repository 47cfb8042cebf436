#!/usr/bin/env -S python3 -B
"""A click that's meant to hurry her answer along doesn't choose a gift."""
import time

from support.chromium import open_site

HEADING = "document.querySelector('#choose')?.textContent"


def click_at(page, ms, selector):
    page.seek(ms)
    time.sleep(0.6)  # A quicker click would be dropped as half of a double click.
    page.click(selector)


with open_site() as page:
    click_at(page, 3000, ".onward")
    page.wait_until(f"{HEADING} == 'What do you ask?'")
    click_at(page, 3000, ".choice")
    page.wait_until(f"{HEADING} == 'What do you give?'")

    click_at(page, 650, ".choice")
    assert "scarf up" not in page.run("localStorage.friendship"), "the scarf was lent unseen"

    click_at(page, 3000, ".choice")
    page.wait_until(f"{HEADING} == 'What do you confess?'")
    assert "scarf up" in page.run("localStorage.friendship")
