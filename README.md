# Friends in Opposite Order

This is a story game that you play in a web page. Every ten years a small moon passes your tower, going the wrong way. Its keeper, Eve, lives backward, so your first meeting is her last.

On each of seven nights you choose what to **ask**, **give** and **confess**. Her answers are memories of things that you have yet to do, and your confessions are things that she has yet to live. A keepsake that you lend her comes back new: a scarf as wool, a pear tree as a pip. When it's over, you can read it all in her order, where different lines hurt.

## Running it and playing it

You need Stet, and Node 22.15 or later. Stet's pages are experimental, and this one has been tried only in Chromium. Run this, and open the address that it prints:

    stet run --watch

A first night can go like this:

1. Type "Sam" under "What do you call yourself?", and press "Climb the tower". Eve says, "I’m here, Sam. I’m right here."
2. Ask "Will I see you again?". She says, "On your fourth night, you danced with me." That's now a promise, and the page notes "You must, on your fourth night: Dance with her".
3. Choose "Lend her your red scarf". The page notes "On the moon, and owed back: the scarf."
4. Confess "I’m frightened of heights.", and press "Wait ten years". The second night, "The rain", begins.

Each game is called a friendship, and is saved in your browser as you go. "Shelf" lists your friendships, and "Choose differently" goes back to a choice to try another. After the seventh night you can press "Read it in her order", or "Copy link" to send it to someone.

## What's proved, and what's only tested

The story's logic is proved for every game: the memories agree, the promises can be kept, and the two readings match. So are the main rules for changing the shelf, joining two tabs' changes and reading a link. Those rules are marked **Proved** below, and the others are only tested.

The proofs stop in three places:

- They cover the rules, and not the page around them. Apart from the warning before "Forget", no proof says which friendship, night or name the page hands to a rule, what it draws, or that a change reaches the browser's storage and comes back. Those are only tested.
- They're about tags, written by hand, that say what each line remembers and does. Tests check some of the English against those tags. The rest, and that a scene reads well both ways, has only been checked by reading. The scenery has only been looked at.
- They would all hold if the game barred every choice but one, or refused every save and link. Only tests show that it doesn't.

`stet prove` checks the proofs, and `stet test` runs the tests. `stet test --scripts` adds those in test/, which need Python 3 and Chromium.

## The rules

### The story

This must always hold: every friendship on show keeps all of these rules, whether it was played, branched or sent.

Behind each friendship is one whole story of seven nights, of which you've seen only the start. When you choose something that isn't in it, a planner looks for a new story that includes your choice. The planner isn't trusted: its story is checked every time, even for a save or a link, and the choice is barred unless that passes.

- **Proved:** Every friendship has such a story, made of the script's scenes.
- **Proved:** She recalls only nights that are later in your order, and you mention only earlier ones.
- **Proved:** No memory conflicts with another, since that one story makes them all true. What she remembers of empty hands or of a keepsake is what really crosses on that night.
- **Proved:** Nobody remembers two deeds of one night that exclude each other: empty hands and a keepsake, one going up and one coming down, the wool and the pip, a lie and the truth, a lamp kept lit and let go out, or "There you are" and hardly knowing you. That list was written by hand.
- A scene's deeds have to belong to its beat, agree with what it carries, and not exclude each other. The proofs about conflicts start from that. It's checked whenever a scene is made, so a wrongly tagged script doesn't build.
- **Proved:** Every recollection can be fulfilled. Until the story ends, at least one choice is open, and every open one does all that she has remembered of that moment. Once a remembered moment has been played, the memory is true of it.
- **Proved:** Play never sticks. The story accepts any open choice, and never rewrites what has been played. Starting a game, choosing and loading a save each take you to the very next choice, or to the end. Working out the choices, the story after one, or the story in a save can't hang or crash, short of running out of stack or memory.
- **Proved:** If a barred choice's reason says what you must do instead, or that she remembers it on a later night, she has spoken that memory.
- A choice is barred only when the story couldn't be finished, and its reason is the real cause.
- **Proved:** At any moment, the two of you agree on which keepsakes are on the moon. The list of what the moon carries away from a night has just those, in either order, and is empty at either end.
- **Proved:** Both readings have exactly the same spoken lines. Your seven pages are the lines that were played, each once and in its place. Her seven, from your last night to your first, are those in reverse.
- **Proved:** The lists of promises have each memory that the reader has heard on the night on show or before it, once even if it's told twice, and nothing else. They're in the order of the nights on which they fall due. One that's marked "kept" was done, and one that's marked "tonight" is still to do on that night.
- Every scene can be reached, and no line hurts both friends.
- You can't break a promise. A choice that would is struck out, so enough promises can leave just one open.
- What binds her is a mention of an earlier meeting. The rest of your life doesn't, so your first night's confession costs her nothing. Likewise she has nothing to recall on your last.
- If her first answer to a question would conflict with something, she recalls something else.
- A keepsake makes one round trip. The night that you take it back is, for her, the night that you give it.
- Both truthful confessions keep "I wanted a lie, and you told me the truth", since she can want a lie without asking for one.
- Narration and thoughts aren't spoken, so they differ between the readings.

### Your name

These must always hold:

- Your name changes only words. Whatever it is, the same choices are open, she gives the same answers, and the same promises are made. It's proved that a save gives the same story whatever your name in it.
- Your name is always shown as plain text, exactly as you gave it, with its spaces and in its own direction.

The welcome's field starts with the name that you last climbed with in this browser, or with "Noon". Opening or keeping a friendship doesn't change that. Once you've climbed, your name is settled.

- **Proved:** A name is refused just when it's over 20 Unicode code points after trimming. An empty one means "Noon", and any other is taken as you typed it, but trimmed.
- It takes Noon's place in the lines, the choices, their notes and the promises. The knock-knock joke keeps "Noon", as do the confession and the promise that quote "Noon who?".
- On your last night you say "It's the same from either end." if it reads the same backward, and otherwise "You'll have it by heart." Case is ignored, an accent stays on its letter, and spaces and punctuation count.
- It belongs to the friendship, so a branch has it too.

### The shelf

These must always hold:

- Nothing that you do in one friendship changes another, and none is lost unless you confirm forgetting it.
- Within the limits under "What can still be lost", you lose a choice only by leaving while the warning shows, or by forgetting its friendship in a tab that has that choice.
- Adding or reordering answers or scenes never changes or loses a save or a link. So a scene keeps its name for good, and an answer its number.

A friendship joins the shelf at its first new choice, as "Friendship 1", "Friendship 2" and so on. It's listed under the night of its next choice, and can be opened, renamed or forgotten.

- **Proved:** Adding, playing on, renaming, keeping and forgetting each leave every other friendship as it was. Playing only adds to a story, and only if it's still as it was shown. Neither playing nor renaming changes your name in it.
- **Proved:** A new friendship is refused just when there are twelve, and no number is reused. The numbering is proved for one that you begin or branch. It's only tested after a reload, for a link that you keep, and when two tabs clash.
- With a full shelf, "Begin another" and "Keep it" are refused at once. You can still go back and look, and it's the choice that's refused.
- **Proved:** "Forget" acts only after you've said yes to a warning, and saving never deletes a save. This rests on Stet's experimental model of a page. Restoring the backup does delete one, if it was forgotten before a kill. That the warning names the right friendship, and that nothing else deletes or overwrites one, is only tested.
- A friendship's name has 1 to 40 characters after trimming, counted as a reader sees them. Two friendships may share one.
- An unreadable friendship takes up a place, and can only be forgotten.
- A save from before there was a shelf is "Friendship 1". A save or a link from before there were names is Noon's.

### Going back

- **Proved:** Going back gives just the scenes before that choice, and "Choose differently" is offered just where another choice is open. That it's offered only in your order, and that you get the same choices as the first time, is only tested.
- Any choice there begins a new friendship, even the one that you made before.
- **Proved:** "Tried" marks just the choices that a readable friendship on the shelf has made on that night, whatever she answered or called you. That a barred choice is marked too is only tested.

### Sending

This must always hold: a link shows exactly the lines that its sender saw, in both orders.

"Copy link" puts a finished story, with your name but not the friendship's, after the `#` of the site's address. Any text there is taken for a link.

- **Proved:** A link, as it was copied, can show only its sender's story and name. One whose end is cut off can't be read. One that's been edited may show another name or story, but always a whole story that keeps the rules.
- **Proved:** A link has at most 441 characters after the `#`, or 280 for Noon. No text there can hang or crash the reading of it, short of running out of stack or memory.
- Opening a good link shows its story, whatever the tab showed before. A reload keeps your place in it.
- A link leaves the shelf alone until you press "Keep it", which opens the shelf's own if one has the very same story, told to the same name.
- "Shelf" takes the link out of the address, and "Back to the story" puts it back, at the place that you left.

### Several tabs

Each tab keeps its own friendship and place, and tabs on the same one stay in step.

- A new tab opens the friendship in which a choice was last made. If that one has been forgotten, it shows the shelf, or the welcome if nothing is left on the shelf. A tab that has only shown the welcome to an empty shelf still counts as new.
- A choice in a tab that has fallen behind isn't played, and the tab catches up instead. Nor does such a tab forget a friendship that has changed since it was listed.
- **Proved:** Catching up keeps every story that other tabs have saved, and every unsaved choice of this tab's, each with its player's name. That nothing else is added, and that friendships keep their own names, is only tested.
- If another tab has taken an unsaved friendship a different way, or has used its number, this tab's becomes a new friendship. If there's no room for that, it stays unsaved until there is.
- **Proved:** A friendship that another tab has forgotten never comes back under its old number. It moves to a new one just when this tab has unsaved choices in it, so an unsaved renaming doesn't bring it back. That its story stays open in this tab is only tested.

### Full storage

If saving fails, the page shows a warning, play goes on, and everything is saved once it can be. A tab that's on show tries again every second, with no press.

- The warning stays until it's all saved, including your place, the numbering, the name that you last climbed with and which friendship you last played. For those last two, it's the later climb or choice that counts, whichever tab saves last.
- Forgetting a friendship in the tab that has its unsaved choices forgets those too.

### A killed browser

A change to the shelf that's two seconds old, with no warning on show, outlasts a crash or a forced quit. Chromium can lose a minute of localStorage, so each change is also copied to a backup in IndexedDB, and the warning shows if that takes over a second.

- What a kill took comes back a moment after the page opens, as if another tab had saved it. Whatever you do in that moment waits, under the warning, and is then laid over it. "Forget" waits too, and leaves alone a friendship that turns out to have changed.
- If there's no room to put it back, it's on the shelf all the same, and new changes wait for room.
- If the browser refuses the page its backup, saves still outlast a reload, but the warning shows from the first change.
- Clearing localStorage alone looks like a kill, so the shelf can come back. Clearing the site's data removes both.

### What can still be lost

- A browser has no lock on its storage. If two tabs save the same friendship, or each begin one, within a few hundredths of a second, the later save wins.
- A kill can take the last two seconds' changes, and a tab's place in its story. It can take up to a minute's changes if the backup is damaged, or the very last one if its tab was closed in the instant before that was copied.
- If the backup can't be read after a kill, what's saved under the warning is written over once it can be. The tab that first reads it keeps its own choices, but another tab's are lost, and a forgetting is undone.
- A tab that's still running an older build isn't catered for.

## The code

The code is in site/src, and `stet release` writes the site to site/dist. It calls your name `player`, and a friendship's name its `title`.

| Files | What they have |
|-|-|
| nights, deeds, scene | What a story is made of |
| coherence, friendship, reading | The story's rules, and their claims |
| planner, offers, obstacles | Finding a story, the choices that it leaves open, and why the rest are barred |
| ledger, loans, aches | Who owes what, where the keepsakes are, and which lines hurt |
| script, script/ | The dialogue and the narration |
| player | The rules for your name, which goes wherever the script has `<name>` |
| shelf, merging, latest | What can be done to the shelf, and how two tabs' changes are joined |
| branching, link | Going back to a choice, and a story as a link |
| game, commands | What's on show, and what the player can do |
| place | The tab's bookmarks and its address |
| syncing | A change's way from the press to the disk, and back after a kill |
| saves, backup | The keys in localStorage, and the copy that outlasts a kill |
| app, views/, picture/, wording | The HTML, the SVG, and how they name people and nights |
| views/focus, views/full_shelf | The helpers that the views share |

A rule's tests are beside its file, and a screen's are in views/. A new scene needs a row in script.tests. These are the other tests:

| Tests | What they check |
|-|-|
| app | Playing, reading, the example above and a phone's width |
| playthrough | All that the page draws, in games that between them play every scene |
| offers, model | The choices, against a brute-force model, at all 45,000 or so reachable combinations of step, promises, keepsakes and things left to mention. Games that differ only in other ways are tried once |
| several_tabs, full_storage, backup | The sections above on tabs, full storage and a kill |
| damaged_saves, old_saves | Unreadable saves, and those of earlier builds |
| test/ and slow/, at the top | What needs a real Chromium, such as kills, pixels, and that no button works while it's invisible. Run slow/ by hand |

page_steps.tests and sample_games.tests have the steps and games that the tests share.

The page uses Stet's look, tabs and dialog. The nights aren't tabs, since turning to one moves the focus to its title. A barred choice's reason isn't a tooltip, so that it can be read on a touch screen. The shelf isn't extra/data_table, since it has no columns to sort or filter. The warning isn't a toast, since it has to stay while it's true. The backup isn't the `:unsent` area, which doesn't say when it has finished restoring, or when its copy has failed.
