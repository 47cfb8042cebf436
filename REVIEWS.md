# Reviews

## 2027-01-08, of 7b96e96

I read the rules, the script and the views, and drove the built page in Chromium. I played 40 random games, and compared the two readings, the promises made and kept, and eight of the links. I took 23 odd names through a whole game, a reload and a link. I also tried double clicks, a held Enter, a full shelf, going back, renaming, a phone's width, a save cut short, cut and edited links, the Back button, two tabs with a warning open in one, and storage that's blocked or full.

I found no break in SPEC.md's rules. Both bugs come after saving has failed. To make it fail, run `FILL_STORAGE` from test/support/steps.py in the page, and to make room again, `delete localStorage.filler`.

### Bugs

**1. A game that was finished while saving failed is lost, though there's room again.**

- Input: climb as Sam, and ask "Will I see you again?". Fill the storage, and play to the end. Make room, wait 70 seconds, and read all seven nights in her order. Close the tab, open a new one, and press "Shelf".
- Right answer: "Friendship 1" is "Finished". README.md says that "everything is saved once it can be", and that the warning stays "for as long as it's true".
- What it did: it's at "Night 1", and 20 of its 21 choices are gone. The warning stayed up to the end, with no hint of how to save. The same happens if the room is made from another tab, and you copy the link and reload. Pressing "Shelf" before leaving does save what's waiting.

**2. Once saving works again, the last name and the last friendship played stay unsaved, with no warning.**

- Input: in a new browser, fill the storage, climb as Sam and make a choice. Make room, and finish the game. The warning goes. Reload, and press "Begin another".
- Right answer: the field has "Sam". README.md says that it "starts with the name that you last climbed with in this browser", and that everything is saved once it can be.
- What it did: the field has "Noon".
- Likewise: play Friendship 2, with nine numbers used (I set "last number" to 9). Press "Begin another", fill the storage, climb, and make a choice, which begins Friendship 10. Make room, and press "Shelf", which saves it and clears the warning. A new tab should open Friendship 10, "in which a choice was last made". It opens Friendship 2.

### For the owner to decide

README.md allows these two, but each loses a player's choices.

- **Forgetting a friendship also drops another tab's unsaved choices in it.** Finish a game while the storage is full. A second tab lists it as "Night 1", so it looks like a good one to forget to make room. Do that, and the finished game vanishes from the first tab. Should it become a new friendship instead?
- **Two tabs that each begin a friendship at the same moment end up with one.** With Sam's first choice 0, 5 or 20 ms before Anna's, only Anna's was saved, and Sam's tab began calling him Anna, with no warning. At 100 ms both were saved. One person could hardly do this by hand.

### Seen, and not counted as bugs

- A link that's been edited can still be read. Without its first two characters, Sam's link calls him "am", and without everything up to the dash, "Noon".
- If the only friendship has been forgotten, a new tab shows the welcome, where README.md says the shelf.
- At 320 pixels, a friendship's name that's one word of 40 letters runs off the side of the "Forget" warning, which scrolls.
- "Éé" gets "You'll have it by heart." if only one of its accents is a separate code point, and so does the Turkish "İki".

## 2027-01-08, of 09a6bef

I looked where the review above didn't, in Chromium. I loaded saves and a link that were made by the builds from before the shelf and before names, and opened ten saves and three links in a build whose script was reversed and added to. I pressed at random in three tabs of the released site, 1,200 steps from each of six seeds, with Back, Forward, links and storage that filled and emptied. I also tried a killed browser, a crashed tab, a frozen tab, malformed links, names such as `$&` and `<name>`, double taps, a game by keyboard alone, forced colors, a phone on its side, and a full shelf on a processor slowed six times, where no press took over 0.6 seconds. I read the script for memories whose words conflict though their tags don't.

I found no break in SPEC.md's rules, and one bug. The code hasn't changed since the review above, so its two bugs are still open.

### Bugs

**1. If the browser is killed, the latest choices are lost, and even a whole friendship, with no warning.**

- Input: in a new browser, climb as Sam and play to the end, with a press every five seconds. Press "Begin another", climb as Anna, and make three choices, three seconds apart. The shelf lists Friendship 1 as "Finished", and Friendship 2 at "Night 2". Wait ten seconds, and kill Chromium's processes with SIGKILL, as a crash or a forced quit would. Start it on the same profile, and press "Shelf".
- Right answer: both are as they were listed. README.md says that friendships are saved "as you go", and that "none is lost unless you confirm forgetting it". None of the limits that it lists covers this.
- What it did: Friendship 2 is gone, and Friendship 1 is back at "Night 7", without its last three choices. The page says nothing, before or after.
- Nothing was lost when the kill came 65 seconds after the last choice, when the browser was closed normally, or when only the tab crashed.

### For the owner to decide

- **A tab that's been open since before there were names takes the name off a newer friendship.** Open the build of 21ed57a, and then serve today's at the same address. Begin a friendship as Sam in a second tab, open it from the first tab's shelf, and make a choice there. It's Noon's from then on, in both tabs, and nothing can change it back. This matters only if that build was ever published.

### Seen, and not counted as bugs

- Open a link and press "Shelf". Opening the same link again in that tab shows the shelf and not the story, even after a visit to another page.
- With reduced motion, two taps about half a second apart can make two choices. Taps a quarter of a second apart make one.
- A name that's only a zero-width space is accepted, so she calls you by a name that can't be seen.
