#!/usr/bin/env -S python3 -B
"""The built page copes with twelve friendships, the longest link, and storage that's really full."""
import json

from support.chromium import open_site

STORY = [
    "1 arrival", "1 ask again 1", "scarf up", "1 confess heights", "1 parting",
    "2 arrival", "2 ask quarrel 1", "2 give joke", "2 confess smile", "2 parting",
    "3 arrival", "3 ask use 1", "3 give silence", "3 confess blame", "3 parting",
    "4 arrival", "4 ask begin 1", "4 give dance", "4 confess love", "4 parting",
    "5 arrival", "5 ask glad 1", "5 give shout", "5 confess lie", "5 parting",
    "6 arrival", "6 ask lonely 1", "6 give tune", "6 confess goose", "6 parting",
    "7 arrival", "7 ask frightened 1", "scarf down", "7 confess goodbye", "7 parting",
]

PLAYER = "🧣" * 20

FILL_STORAGE = """
  for (let size = 1 << 22; size >= 1; size >>= 1) {
    try { localStorage.filler = (localStorage.filler ?? "") + "x".repeat(size) } catch {}
  }
"""


def press(page, label, then):
    button = f"[...document.querySelectorAll('button')].find(it => (it.ariaLabel ?? it.textContent).startsWith({json.dumps(label)}))"
    page.wait_until(f"!!{button}")
    page.run(f"{button}.click()")
    page.wait_until(f"document.body.textContent.includes({json.dumps(then)})")


def name_of(number):
    return f"{number:02} " + "🧣" * 37


with open_site() as page:
    for number in range(1, 13):
        key = "friendship" if number == 1 else f"friendship/{number}"
        save = {"scenes": STORY[:2] if number == 1 else STORY, "name": name_of(number), "player": PLAYER}
        page.run(f"localStorage[{json.dumps(key)}] = {json.dumps(json.dumps(save))}")

    page.call("Page.reload")
    page.wait_until("!!document.querySelector('.tried')")
    page.run(FILL_STORAGE)
    press(page, "Lend her your red scarf", then="This isn’t being saved.")
    page.run("delete localStorage.filler")
    press(page, "I’m frightened of heights.", then="Wait ten years")
    assert json.loads(page.run("localStorage.friendship"))["scenes"] == STORY[:6]
    assert not page.run("!!document.querySelector('.unsaved')"), "the warning stayed"

    press(page, "Shelf", then="12 of 12 places taken")
    press(page, f"Open {name_of(12)}", then="spoke 126 lines")
    press(page, "Copy link", then="Anyone who opens it")
    link, site = page.run("[document.querySelector('textarea').value, location.href]")
    assert link.startswith(site) and len(link) - len(site) < 500, link

    page.run("localStorage.clear(); sessionStorage.clear()")
    page.call("Page.navigate", url="about:blank")
    page.wait_until("location.href == 'about:blank'")
    page.call("Page.navigate", url=link)
    page.wait_until("!!document.querySelector('.notice')")
    press(page, "Keep it", then="Friendship 1")
    assert json.loads(page.run("localStorage.friendship")) == {"scenes": STORY, "player": PLAYER}
