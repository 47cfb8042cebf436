#!/usr/bin/env -S python3 -B
"""If the browser refuses the clipboard, the page says so, and the link in its box works.

Stet's page tests can't refuse it.
"""
from support.chromium import open_site
from support.steps import choose, press, type_and_enter

with open_site() as sender:
    sender.browser.call("Browser.setPermission", {"permission": {"name": "clipboard-write"}, "setting": "denied"})
    type_and_enter(sender, "Sam")
    choose(sender, 21)
    press(sender, "Copy link", then="This browser wouldn’t copy it, so copy it from here.")
    link = sender.run("document.querySelector('textarea').value")

    with open_site() as page:
        page.call("Page.navigate", url=link)
        page.wait_until("document.body?.textContent.includes('I’m here, Sam.')")
