#!/usr/bin/env -S python3 -B
"""A change to the shelf that's two seconds old outlasts a browser that's killed.

Give it a number of seconds to wait before each of Sam's choices, to play as slowly as a person.
"""
import sys

from support.chromium import open_browser
from support.steps import choose, crash, expect_shelf, forget, press, type_and_enter

pause = float(sys.argv[1]) if len(sys.argv) > 1 else 0

with open_browser() as browser:
    page = browser.open_tab()
    type_and_enter(page, "Sam")
    choose(page, 21, pause)
    press(page, "Begin another")
    type_and_enter(page, "Anna")
    choose(page, 3)
    crash(page)

    page = browser.open_tab()
    page.wait_until("document.querySelector('.name')?.textContent == 'Friendship 2'", seconds=20)
    press(page, "1: your first night", then="I’m here, Anna.")
    expect_shelf(page, ["Friendship 1: Finished", "Friendship 2: Night 2"])
    browser.quit()
    browser.start()

    page = browser.open_tab()
    expect_shelf(page, ["Friendship 1: Finished", "Friendship 2: Night 2"])
    press(page, "Rename Friendship 2")
    type_and_enter(page, "Second")
    forget(page, "Friendship 1")
    expect_shelf(page, ["Second: Night 2"])
    crash(page)

    page = browser.open_tab()
    expect_shelf(page, ["Second: Night 2"])
    press(page, "Begin another", then="Climb the tower")
    assert page.run("document.querySelector('input').value") == "Anna"
    press(page, "Climb the tower", then="What do you ask?")
    choose(page, 1)
    expect_shelf(page, ["Second: Night 2", "Friendship 3: Night 1"])
