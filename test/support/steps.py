"""Steps for the scripts to use."""
import json

STORY = [
    "1 arrival", "1 ask again 1", "scarf up", "1 confess heights", "1 parting",
    "2 arrival", "2 ask quarrel 1", "2 give joke", "2 confess smile", "2 parting",
    "3 arrival", "3 ask use 1", "3 give silence", "3 confess blame", "3 parting",
    "4 arrival", "4 ask begin 1", "4 give dance", "4 confess love", "4 parting",
    "5 arrival", "5 ask glad 1", "5 give shout", "5 confess lie", "5 parting",
    "6 arrival", "6 ask lonely 1", "6 give tune", "6 confess goose", "6 parting",
    "7 arrival", "7 ask frightened 1", "scarf down", "7 confess goodbye", "7 parting",
]

FILL_STORAGE = """
  for (let size = 1 << 22; size >= 1; size >>= 1) {
    try { localStorage.filler = (localStorage.filler ?? "") + "x".repeat(size) } catch {}
  }
"""


def press(page, label, then):
    button = f"[...document.querySelectorAll('button')].find(it => (it.ariaLabel ?? it.textContent).startsWith({json.dumps(label)}))"
    page.wait_until(f"!!{button}")
    page.run(f"{button}.click()")
    page.wait_until(f"document.body.textContent.includes({json.dumps(then)})")
