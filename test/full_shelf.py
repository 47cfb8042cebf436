#!/usr/bin/env -S python3 -B
"""The built page copes with twelve friendships, the longest link, and storage that's really full."""
import json

from support.chromium import open_site
from support.steps import FILL_STORAGE, STORY, WARNING, press, store_save

PLAYER = "🧣" * 20


def name_of(number):
    return f"{number:02} " + "🧣" * 37


with open_site() as page:
    for number in range(1, 13):
        save = {"scenes": STORY[:2] if number == 1 else STORY, "name": name_of(number), "player": PLAYER}
        store_save(page, save, number)

    page.reload()
    page.wait_until("!!document.querySelector('.tried')")
    page.run(FILL_STORAGE)
    press(page, "Lend her your red scarf", then="This isn’t being saved.")
    page.run("delete localStorage.filler")
    press(page, "I’m frightened of heights.", then="Wait ten years")
    page.wait_until(f"!{WARNING}", seconds=5)
    assert json.loads(page.run("localStorage.friendship"))["scenes"] == STORY[:6]

    press(page, "Shelf", then="12 of 12 places taken")
    press(page, f"Open {name_of(12)}", then="spoke 126 lines")
    press(page, "Copy link", then="Anyone who opens it")
    link, site = page.run("[document.querySelector('textarea').value, location.href]")
    assert link.startswith(site) and len(link) - len(site) < 500, link

with open_site() as page:
    page.call("Page.navigate", url="about:blank")
    page.wait_until("location.href == 'about:blank'")
    page.call("Page.navigate", url=page.browser.address + link[len(site):])
    page.wait_until("!!document.querySelector('.notice')")
    press(page, "Keep it", then="Friendship 1")
    page.wait_until(f"!{WARNING}")
    assert json.loads(page.run("localStorage.friendship")) == {"scenes": STORY, "player": PLAYER}
