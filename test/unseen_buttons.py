#!/usr/bin/env -S python3 -B
"""No button works while it can't be seen, and each works once it can.

This tries every button, at every tenth of a second, on each screen of a game and of her reading.
"""
from support.chromium import open_site

FAULTS = """{
  const opacity = it => it ? getComputedStyle(it).opacity * opacity(it.parentElement) : 1
  const isSeen = button => opacity(button) > 0.4
  const takesClicks = button => {
    button.scrollIntoView({ block: "center", behavior: "instant" })
    const box = button.getBoundingClientRect()
    return button.contains(document.elementFromPoint(box.x + box.width / 2, box.y + box.height / 2))
  }

  const faults = new Set(), animations = document.getAnimations(), end = 3000
  for (let ms = 0; ms <= end; ms += 100) {
    for (const button of document.querySelectorAll("button:enabled")) {
      const report = fault => faults.add(`"${button.textContent}" ${fault}`)
      for (const it of animations) it.currentTime = ms
      if (takesClicks(button) && !isSeen(button)) report("takes a click unseen")
      if (ms == end && !(takesClicks(button) && isSeen(button))) report("never becomes ready")
      button.focus()
      if (document.activeElement == button && !isSeen(button)) report("takes Enter unseen")
      button.blur()
    }
  }

  [...faults]
}"""

STORY = "document.querySelector('main').textContent"

# There's the welcome, four screens a night in your order, and one in hers.
SCREENS = 1 + 7 * 4 + 7

with open_site() as page:
    faults = []
    for _ in range(SCREENS):
        faults += page.run(FAULTS)
        story = page.run(STORY)
        page.run(f"window.shown = {STORY}; document.querySelector('.choice:enabled, .onward').click()")
        page.wait_until(f"{STORY} != window.shown")

    assert "For you, it has just begun." in story, "the game didn't reach the end of her reading"
    assert not faults, f"there are {len(faults)} faults, such as {faults[:2] + faults[-2:]}"
