#!/usr/bin/env -S python3 -B
"""Storage that's really full is caught up with once there's room, and then outlasts a kill."""
from support.chromium import open_browser
from support.steps import FILL_STORAGE, WARNING, choose, crash, expect_shelf, forget, press, type_and_enter


def make_room(page, waiting):
    assert waiting.run(WARNING)
    page.run("delete localStorage.filler")
    waiting.call("Page.bringToFront")
    waiting.wait_until(f"!{WARNING}", seconds=5)


with open_browser() as browser:
    first = browser.open_tab()
    first.run(FILL_STORAGE)
    type_and_enter(first, "Sam")
    choose(first, 1)
    make_room(first, first)

    first.run(FILL_STORAGE)
    choose(first, 20)
    second = browser.open_tab()
    expect_shelf(second, ["Friendship 1: Night 1"])
    forget(second, "Friendship 1")
    expect_shelf(second, [])
    first.wait_until("document.querySelector('.name')?.textContent == 'Friendship 2'")
    assert first.run("document.body.textContent.includes('For her, it has just begun.')")
    make_room(second, first)
    for page in [second, first]:
        expect_shelf(page, ["Friendship 2: Finished"])

    crash(first)
    page = browser.open_tab()
    page.wait_until("document.querySelector('.name')?.textContent == 'Friendship 2'")
    press(page, "Begin another", then="Climb the tower")
    assert page.run("document.querySelector('input').value") == "Sam"
