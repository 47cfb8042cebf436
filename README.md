# Friends in Opposite Order

Every ten years a small moon passes your tower, going the wrong way. Its keeper, Eve, lives backward, so your first meeting is her last.

On each of seven nights you choose what to **ask**, **give** and **confess**. Her answers are memories of things that you have yet to do, and your confessions are things that she has yet to live. A keepsake that you lend her comes back new: a scarf as wool, a pear tree as a pip. When it's over, you can read it all in her order. Every line is the same, from the last to the first, and different ones hurt.

Your friendships are saved on a shelf in your browser as you go. You can go back to any choice to try another, and send a finished one by link. The page is written in Stet, whose pages are experimental, and has been tried only in Chromium. It needs Node 22.15 or later to build.

    stet run --watch    # serves the page, and prints its address
    stet test           # --scripts adds those in test/, which need Python 3 and Chromium
    stet prove
    stet release        # writes the site to site/dist

## Your name

These must always hold:

- Your name changes only words. Whatever it is, the same choices are open, she gives the same answers, and the same promises are made.
- Your name is always shown as plain text, exactly as you gave it.

The welcome asks what you call yourself. Its field starts with the name that you last climbed with in this browser, or with "Noon". Spaces around a name are trimmed, an empty one means "Noon", and one of more than 20 Unicode code points is refused. Once you've climbed, it's settled.

- It takes Noon's place in the lines, the choices, their notes and the promises. The knock-knock joke keeps "Noon", as do the confession and the promise that quote "Noon who?".
- On your last night you say "It's the same from either end." if it reads the same backward, and otherwise "You'll have it by heart." Case is ignored, an accent stays on its letter, and spaces and punctuation count.
- It belongs to the friendship. A branch has it too, and a link carries it, so whoever opens one sees its sender's name. Opening or keeping a friendship doesn't change what the welcome starts with.
- A save or a link from before there were names is Noon's.

## The shelf, going back and sending

These must always hold:

- Nothing that you do in one friendship changes another, and none is lost unless you confirm forgetting it.
- Within the limits in "Where the proofs stop", you lose a choice only by leaving while the warning shows, or by forgetting its friendship in a tab that has that choice.
- Every friendship on show keeps all of the story's rules, whether it was played, branched or sent.
- A link shows exactly the lines that its sender saw, in both orders.
- Adding or reordering answers or scenes never changes or loses a save or a link. So a scene keeps its name for good, and an answer its number.

**The shelf** keeps up to twelve friendships, which can be opened, renamed or forgotten. One joins it at its first new choice, as "Friendship 1", "Friendship 2" and so on, and no number is reused. A save from before there was a shelf is "Friendship 1".

- A friendship's name has 1 to 40 characters after trimming, counted as a reader sees them. Two friendships may share one.
- With twelve on the shelf, "Begin another" and "Keep it" are refused at once. You can still go back and look, and it's the choice that's refused.
- An unreadable friendship takes up a place, and can only be forgotten.
- A friendship is listed under the night of its next choice.

**Going back.** In your order, "Choose differently" shows the story as it was just before a choice, unless no other was open.

- Any choice there begins a new friendship, even the one that you made before.
- A choice is marked "Tried" if a friendship on the shelf made it on that night, whatever she answered or called you, and even if it's barred now.

**Sending.** "Copy link" puts a finished story, with your name but not the friendship's, after the `#` of the site's address. Any text there is taken for a link. Opening one leaves the shelf alone until you press "Keep it", which opens the shelf's own if one has the very same story, told to the same name.

- Opening a good link shows its story, whatever the tab showed before. A reload keeps your place in it.
- "Shelf" takes the link out of the address, and "Back to the story" puts it back, at the place that you left.

**Tabs and trouble.** Each tab keeps its own friendship and place, and tabs on the same one stay in step.

- A new tab opens the friendship in which a choice was last made, or the shelf if that one has been forgotten, or the welcome if the shelf is empty. A tab that has only shown the welcome to an empty shelf still counts as new.
- A choice in a tab that has fallen behind isn't played, and the tab catches up instead. Nor does such a tab forget a friendship that has changed since it was listed.
- If saving fails, the page says so, play goes on, and everything is saved once it can be. A tab that's on show tries again every second, with no press. The warning stays until it's all saved, including your place, the numbering, the name that you last climbed with and which friendship you last played. For those last two, it's the later climb or choice that counts, whichever tab saves last.
- If another tab has meanwhile taken an unsaved friendship a different way, or has used its number, this tab's becomes a new friendship. If there's no room for that, it stays unsaved until there is.
- The same goes for a friendship that another tab forgets while this one has unsaved choices in it: its story stays open, under a new number. Otherwise a forgotten friendship stays forgotten. An unsaved renaming doesn't bring it back, and forgetting it in the tab that has the unsaved choices forgets those too.

**A killed browser.** A change to the shelf that's two seconds old, with no warning on show, outlasts a crash or a forced quit. Chromium can lose a minute of localStorage, so each change is also copied to a backup in IndexedDB, and the warning shows if that takes over a second.

- What a kill took comes back a moment after the page opens, as if another tab had saved it. Whatever you do in that moment waits, under the warning, and is then laid over it. "Forget" waits too, and leaves alone a friendship that turns out to have changed.
- If there's no room to put it back, it's on the shelf all the same, and new changes wait for room.
- If the browser refuses the page its backup, saves still outlast a reload, but the warning shows from the first change.

## The rules, and what's proved

Behind each friendship is one whole story of seven nights, of which you've seen only the start. When you choose something that isn't in it, a planner looks for a new story that includes your choice. The planner isn't trusted: its story is checked each time, and the choice is barred unless the check passes. It's proved that every friendship has such a story, made of the script's scenes. The rules below are proved too, except where they say otherwise, and within the limits in the next section.

- **She recalls only nights that are later in your order,** and you mention only earlier ones.
- **No memory conflicts with another.** One story makes all of them true at once, hers and yours. What she remembers of empty hands or of a keepsake is what really crosses on that night. Nobody remembers two deeds of one night that exclude each other: empty hands and a keepsake, one going up and one coming down, the wool and the pip, a lie and the truth, a lamp kept lit and let go out, or "There you are" and hardly knowing you. That list was written by hand.
- **Every recollection can be fulfilled when its night comes.** Until the story ends, at least one choice is open, and every open one does all that she has remembered of that moment. Once a remembered moment has been played, the memory is true of it.
- **Play never sticks.** The story accepts any open choice, and never rewrites what has been played. Starting a game, choosing and loading a save each take you to the very next choice, or to the end. Working out the choices, the story after one, or the story in a save can't hang or crash, short of running out of stack or memory.
- **A barred choice cites no false memory.** If its reason says what you must do instead, or that she remembers it on a later night, she has spoken that memory. That the reason is the real cause is only tested.
- **Gifts make sense in both directions.** At any moment, the two of you agree on which keepsakes are on the moon, though you count from opposite ends. The list of what the moon carries away from a night has just those, in either order, and is empty at either end.
- **Both readings have exactly the same spoken lines.** Your seven pages are the lines that were played, each once and in its place. Her seven, from your last night to your first, are those in reverse.
- **The lists of promises are true.** They have each memory that the reader has heard on the night on show or before it, once, and nothing else. They're in the order of the nights on which they fall due. One that's marked "kept" was done, and one that's marked "tonight" is still to do on that night.
- **A name changes no story.** A save gives the same story whatever your name in it. A name is refused only if it's over 20 code points after trimming. Any other is kept as you typed it, but trimmed, and an empty one is "Noon". Putting it into the words is only tested.
- **A change to the shelf touches one friendship.** Adding, playing on, renaming, keeping and forgetting each leave every other as it was. Playing only adds to a story, and only if it's still as it was shown. Neither playing nor renaming changes your name in it.
- **A new friendship is refused just when there are twelve, and no number is reused.** The numbering is proved for one that you begin or branch. It's only tested after a reload, for a link that you keep, and when two tabs clash.
- **"Forget" acts only after you've said yes to a warning,** and saving never deletes a save. This rests on Stet's experimental model of a page. Restoring the backup does delete one, if it was forgotten before a kill. That the warning names the right friendship, and that nothing else deletes or overwrites one, is only tested.
- **Catching up with other tabs keeps their choices and yours.** Every story that they've saved is kept, as is every unsaved choice of this tab's, each with its player's name. A friendship that another tab has forgotten never comes back under its old number, and is moved to a new one just when this tab has unsaved choices in it. That nothing else is added, and that friendships keep their own names, is only tested.
- **Going back gives just the scenes before that choice.** "Choose differently" is offered just where another choice is open, and "Tried" marks just the choices that a readable friendship on the shelf has made there. That you're offered the same choices as the first time is only tested.
- **A link, as it was copied, can show only its sender's story and name.** One whose end is cut off can't be read. One that's been edited may show another name or story, but always a whole story that keeps the rules. A link has at most 441 characters after the `#`, or 280 for Noon. No text in a link can hang or crash the reading of it, short of running out of stack or memory. That a good link can be read, and shows the same lines once the script has changed, is only tested.

## Where the proofs stop

- The proofs cover the rules, and not the page around them. Apart from the warning before "Forget", no proof says which friendship, night or name the page hands to a rule, what it draws, or that a change reaches the browser's storage and comes back. Those are only tested.
- Each line is tagged by hand with what it remembers and what it does. The proofs are about those tags, and not about its English.
- The proofs would all hold if the planner barred every choice but the one in its current story, or if every save and link were refused. Only tests show that neither happens.
- A browser has no lock on its storage. If two tabs save the same friendship, or each begin one, within a few hundredths of a second, the later save wins.
- A kill can take the last two seconds' changes, and a tab's place in its story. It can take up to a minute's changes if the backup is damaged, or the very last one if its tab was closed in the instant before that was copied.
- If the backup can't be read after a kill, what's saved under the warning is written over once it can be. The tab that first reads it keeps its own choices, but another tab's are lost, and a forgetting is undone.
- Clearing localStorage alone looks like a kill, so the shelf can come back. Clearing the site's data removes both.
- A tab that's still running an older build isn't catered for.

## What's checked as it's built or run

- A scene's deeds have to belong to its beat, agree with what it carries, and not exclude each other. That's checked whenever a scene is made, so a wrongly tagged script doesn't build. The proofs about conflicts start from that check.
- Each plan is checked as it's adopted, including the one behind a save, a branch's first choice or a link.

## What's only tested

- The script has a whole story in it, and every scene can be reached.
- A choice is barred only when the story couldn't be finished, and its reason is the real cause. The offers are compared with a brute-force model at every combination of step, promises owed and their order, keepsakes crossed and things that you could yet mention that a player can reach, about 45,000 in all. Games that differ only in other ways are tried once.
- The page draws what the rules say: lines, speakers, promises, choices, reasons, the chart and what's on the moon. It's read back after every choice and on every night of both readings, in games that between them play every scene, under five different names.
- Your name is drawn as plain text, with its spaces and in its own direction, wherever Noon was but the joke. Noon's lines are what they always were. Which names read the same backward, and that a name follows its friendship through a reload, a branch, other tabs and a failed save, are only tested too.
- A night that either of you names is the one in the line's tag, each memory has a telltale word of its deed, and each gift has all the tags that it should.
- Which lines hurt, and that none hurts both friends.
- There's no stub of line under "Choose differently". A script in test/ looks at the pixels.
- No button works while it's still invisible. Page tests skip animations, so the scripts in test/ step through them in Chromium.
- Each scene's name stands for the lines that it always has, and no two share a code in a link. A new scene needs a row in script.tests.
- Saving catches up once there's room, and the warning stays until it has. After random presses, a browser that was full, and one that was killed, each end up like a twin that wasn't. Scripts in test/ really fill Chromium's storage, kill it, hold back its backup, and paste a link. The one in slow/ kills it after a game at a person's pace.
- Saving, reloading, several tabs, a tab that has fallen behind, full storage, a damaged save, a save from before the shelf, the rule for a friendship's name, double clicks, the keyboard and a phone's width.

That the rest of a line's words match its tags, and that a scene reads well both ways, has only been checked by reading. The scenery has only been looked at.

## Where the brief was silent

- You can't break a promise. A choice that would is struck out, so enough promises can leave just one open.
- What binds her is a mention of an earlier meeting. The rest of your life doesn't, so your first night's confession costs her nothing. Likewise she has nothing to recall on your last.
- If her first answer to a question would conflict with something, she recalls something else.
- A memory that's told twice is one promise. It's listed from the first night on which the reader hears it.
- A keepsake makes one round trip. The night that you take it back is, for her, the night that you give it.
- Both truthful confessions keep "I wanted a lie, and you told me the truth", since she can want a lie without asking for one.
- Narration and thoughts aren't spoken, so they differ between the readings.

## The code

It's all in site/src.

| Files | What they have |
|-|-|
| nights, deeds, scene | What a story is made of |
| coherence, friendship, reading | The rules, and their claims |
| planner, offers, obstacles | Finding a story, the choices that it leaves open, and why the rest are barred |
| ledger, loans, aches | Who owes what, where the keepsakes are, and which lines hurt |
| script/ | The dialogue and the narration |
| player | The rules for your name, which goes wherever the script has `<name>` |
| shelf, merging, latest | What can be done to the shelf, and how two tabs' changes are joined |
| branching, link | Going back to a choice, and a story as a link |
| game, saves, backup | The page's state, where the browser keeps it, and the copy that outlasts a kill |
| app, views/, picture/ | The HTML and the SVG |

The page uses Stet's look, tabs and dialog. The seven nights are plain buttons in a `<nav>` and not a second row of tabs, since they're pages to turn: going to one moves the focus to its title. The reason that a choice is barred is printed on it, and isn't a tooltip, so that it can be read on a touch screen. The shelf is a plain list and not extra/data_table, since its twelve titles have no columns to sort or filter. The warning that saving has failed isn't a toast, since it has to stay for as long as it's true. The backup isn't Stet's `:unsent` area, which doesn't say when it has finished restoring, or when its copy has failed.
