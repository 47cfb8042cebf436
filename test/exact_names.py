#!/usr/bin/env -S python3 -B
"""A name is drawn as it was typed: with all of its spaces, and in its own direction."""
from support.chromium import open_site
from support.steps import press, type_and_enter

LINE = "document.querySelector('.by-her .words')"

# Where the first and the last character of the name are drawn.
ENDS = f"""{{
  const name = {LINE}.querySelector('bdi').firstChild
  const left = at => {{
    const range = new Range()
    range.setStart(name, at)
    range.setEnd(name, at + 1)
    return range.getBoundingClientRect().left
  }};
  [left(0), left(name.length - 1)]
}}"""


def climb_as(page, name):
    type_and_enter(page, name)
    page.wait_until(f"!!{LINE}")


with open_site() as page:
    # The third is George in Hebrew, whose last apostrophe belongs on the left.
    for name, is_right_to_left in [("Mary   Ann", False), ("<b>Noon</b>", False), ("ג'ורג'", True)]:
        climb_as(page, name)
        assert page.run(f"{LINE}.innerText") == f"I’m here, {name}. I’m right here.", name
        first, last = page.run(ENDS)
        assert (last < first) == is_right_to_left, name
        press(page, "Begin another")
