"""Steps for the scripts to use."""
import json
import time

STORY = [
    "1 arrival", "1 ask again 1", "scarf up", "1 confess heights", "1 parting",
    "2 arrival", "2 ask quarrel 1", "2 give joke", "2 confess smile", "2 parting",
    "3 arrival", "3 ask use 1", "3 give silence", "3 confess blame", "3 parting",
    "4 arrival", "4 ask begin 1", "4 give dance", "4 confess love", "4 parting",
    "5 arrival", "5 ask glad 1", "5 give shout", "5 confess lie", "5 parting",
    "6 arrival", "6 ask lonely 1", "6 give tune", "6 confess goose", "6 parting",
    "7 arrival", "7 ask frightened 1", "scarf down", "7 confess goodbye", "7 parting",
]

FILL_STORAGE = """
  for (let size = 1 << 22; size >= 1; size >>= 1) {
    try { localStorage.filler = (localStorage.filler ?? "") + "x".repeat(size) } catch {}
  }
"""

WARNING = "!!document.querySelector('.unsaved')"


def store_save(page, save, number=1):
    key = "friendship" if number == 1 else f"friendship/{number}"
    page.run(f"localStorage[{json.dumps(key)}] = {json.dumps(json.dumps(save))}")


def press(page, label, then=""):
    button = f"[...document.querySelectorAll('button')].find(it => (it.ariaLabel ?? it.textContent).startsWith({json.dumps(label)}))"
    page.wait_until(f"!!{button}")
    page.run(f"{button}.click()")
    page.wait_until(f"document.body.textContent.includes({json.dumps(then)})")


def type_and_enter(page, text):
    page.wait_until("!!document.querySelector('input')")
    page.run("document.querySelector('input').focus(); document.querySelector('input').select()")
    page.call("Input.insertText", text=text)
    page.call("Input.dispatchKeyEvent", type="keyDown", key="Enter", text="\r", windowsVirtualKeyCode=13)
    page.wait_until("!document.querySelector('input')")


def choose(page, count, pause=0):
    """Makes the first open choice this many times, turning the page where that's needed."""
    for _ in range(count):
        time.sleep(pause)
        if not page.run("!!document.querySelector('.choice')"):
            press(page, "Wait ten years")
        page.wait_until("!!document.querySelector('.choice:enabled')")
        page.run("window.chosen = document.querySelector('.choice:enabled'); window.chosen.click()")
        page.wait_until("!window.chosen.isConnected")


def forget(page, name):
    press(page, f"Forget {name}", then="in both directions")
    press(page, "Forget her")


def expect_shelf(page, wanted):
    """Goes to the shelf, and waits for it to list these, as in "Friendship 1: Night 2"."""
    if page.run("document.querySelector('h1').textContent") != "The shelf":
        press(page, "Shelf", then="places taken")
    listed = """[...document.querySelectorAll('.friendship')]
      .map(it => `${it.querySelector('h2').textContent}: ${it.querySelector('small').textContent}`)"""
    deadline = time.monotonic() + 20
    while (found := page.run(listed)) != wanted:
        assert time.monotonic() < deadline, f"the shelf has {found}, and not {wanted}"
        time.sleep(0.05)


def crash(page):
    """Kills the browser two seconds after the last change, and starts it again."""
    time.sleep(2)
    page.wait_until(f"!{WARNING}")
    page.browser.kill()
    page.browser.start()
