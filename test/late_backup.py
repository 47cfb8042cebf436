#!/usr/bin/env -S python3 -B
"""Nothing that's pressed before the backup has been read loses what a kill took."""
import contextlib
import time

from support.chromium import open_browser
from support.steps import WARNING, choose, crash, expect_shelf, forget, press, type_and_enter

# Each of these keeps IndexedDB from the page until `release` is called.
HELD = """{
  const open = indexedDB.open.bind(indexedDB), released = new Promise(it => window.release = it)
  indexedDB.open = (...args) => {
    const request = open(...args)
    request.addEventListener("success", event => {
      event.stopImmediatePropagation()
      released.then(() => request.dispatchEvent(new Event("success")))
    }, { once: true })
    return request
  }
}"""
REFUSED = """
  indexedDB.open = () => { throw new DOMException("Refused", "UnknownError") }
  window.release = () => delete indexedDB.open
"""


@contextlib.contextmanager
def after_a_kill(hindrance):
    """Sam is at night 2 and Anna at night 1, but localStorage has only Sam's first choice."""
    with open_browser() as browser:
        page = browser.open_tab()
        type_and_enter(page, "Sam")
        choose(page, 1)
        page.wait_until(f"!{WARNING}")
        on_disk = page.run("JSON.stringify(localStorage)")
        choose(page, 3)
        press(page, "Begin another")
        type_and_enter(page, "Anna")
        choose(page, 1)

        # This makes sure of what the kill takes, which would otherwise depend on its timing.
        crash(page)
        yield browser.open_tab(f"localStorage.clear(); Object.assign(localStorage, {on_disk});" + hindrance)


for hindrance in [HELD, REFUSED]:
    with after_a_kill(hindrance) as page:
        choose(page, 1)
        press(page, "Begin another")
        type_and_enter(page, "Zoë")
        choose(page, 7)
        page.wait_until(WARNING)
        page.run("release()")
        page.wait_until("document.querySelector('.name').textContent == 'Friendship 3'")
        press(page, "1: your first night", then="I’m here, Zoë.")
        crash(page)
        everything = ["Friendship 1: Night 2", "Friendship 2: Night 1", "Friendship 3: Night 3"]
        expect_shelf(page.browser.open_tab(), everything)

    with after_a_kill(hindrance) as page:
        expect_shelf(page, ["Friendship 1: Night 1"])
        forget(page, "Friendship 1")
        page.run("release()")
        expect_shelf(page, ["Friendship 1: Night 2", "Friendship 2: Night 1"])

# With no backup at all, a reload still loses nothing, and the page warns once there's a change.
with open_browser() as browser:
    page = browser.open_tab(REFUSED)
    time.sleep(2)
    assert not page.run(WARNING)
    type_and_enter(page, "Sam")
    choose(page, 4)
    page.wait_until(WARNING)
    expect_shelf(browser.open_tab(REFUSED), ["Friendship 1: Night 2"])
