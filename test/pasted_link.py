#!/usr/bin/env -S python3 -B
"""A link shows its story even in a tab that has just left it for the shelf.

Pasting a link doesn't load the page again, and Stet's page tests can't do that.
"""
import json

from support.chromium import open_site
from support.steps import STORY, press, store_save

SENT = "This friendship was sent to you."
EMPTY = "0 of 12 places taken"

with open_site() as sender:
    store_save(sender, {"scenes": STORY})
    sender.reload()
    press(sender, "Copy link", then="Anyone who opens it")
    fragment = sender.run("new URL(document.querySelector('textarea').value).hash")

with open_site() as page:
    link = page.run("location.href") + fragment
    for by_way_of in [None, None, "about:blank"]:
        if by_way_of:
            page.call("Page.navigate", url=by_way_of)
            page.wait_until(f"location.href == {json.dumps(by_way_of)}")
        page.call("Page.navigate", url=link)
        page.wait_until(f"document.body?.textContent.includes({json.dumps(SENT)})")
        press(page, "Shelf", then=EMPTY)

    press(page, "Back to the story", then=SENT)
    press(page, "Shelf", then=EMPTY)
