# Friends in Opposite Order

Every ten years a small moon passes your tower, going the wrong way. Its keeper, Eve, lives backward, so your first meeting is her last.

On each of seven nights you choose what to **ask**, **give** and **confess**. Her answers are memories of things that you have yet to do, and your confessions are things that she has yet to live. A keepsake that you lend her comes back new: a scarf as wool, a pear tree as a pip. When it's over, you can read it all in her order. Every line is the same, from the last to the first, and different ones hurt.

The game is saved in your browser as you go. It's written in Stet, whose pages are experimental, and has been tried only in Chromium. It needs Node 22.15 or later to build.

    stet run --watch    # serves the page, and prints its address
    stet test
    stet prove
    stet release        # writes the site to site/dist

## The rules, and what's proved

A `Friendship` always holds one whole story of seven nights, of which you've seen only the start. When you choose something else, a planner looks for a new story that includes it. The planner isn't trusted: its story is checked each time, and the choice is barred unless the check passes. It's proved that no friendship can exist without such a story, and so that:

- **She recalls only nights that are later in your order,** and you mention only earlier ones.
- **No memory conflicts with another.** One story makes all of them true at once, hers and yours.
- **Every recollection can be fulfilled when its night comes.** At each step there's a scene that is accepted and does all that she has remembered of that step. A scene that would make a memory false is never accepted, and accepting one never rewrites what has been played.
- **Gifts make sense in both directions.** At any moment, you, counting from your start, and she, counting from hers, agree on which keepsakes are on the moon. None is there at either end.

It's also proved that **both readings have exactly the same spoken lines:** yours is the lines of the scenes that were played, and hers is those in reverse.

## What's only tested

- The script has a whole story in it, and every scene can be reached.
- The planner bars a choice only when the story couldn't be finished. It's compared with a brute-force model over thirty random games.
- The page offers the scenes that are accepted, gives a reason for each that's barred, and shows the lines of each reading.
- The lists of promises, their chart, the picture, and that no line hurts both friends.
- Saving, reloading, two tabs, a damaged save, double clicks and a phone's width.

The proofs are about the memories and deeds that each line is tagged with, and not about its English. A test checks that a night which she names is the one in her tag. That the rest of a line's words match its tags, and that a scene reads well both ways, has only been checked by reading.

## Where the brief was silent

- You can't break a promise. A choice that would is struck out, so enough promises can leave just one open.
- What binds her is a mention of an earlier meeting. The rest of your life doesn't, so your first night's confession costs her nothing. Likewise she has nothing to recall on your last.
- If her first answer to a question would conflict with something, she recalls something else.
- A keepsake makes one round trip. The night that you take it back is, for her, the night that you give it.
- Narration and thoughts aren't spoken, so they differ between the readings.

## The code

It's all in site/src.

| Files | What they have |
|-|-|
| nights, deeds, scene | What a story is made of |
| coherence, friendship, reading | The rules, and their claims |
| planner, offers | Finding a story, and the choices that it leaves open |
| ledger, aches | Who owes what, and which lines hurt |
| script/ | The dialogue and the narration |
| game | The page's state, and saving it |
| app, views/, picture/ | The HTML and the SVG |

The page uses Stet's look, tabs and dialog. The seven nights are plain buttons in a `<nav>` and not a second row of tabs, since they're pages to turn: going to one moves the focus to its title. The reason that a choice is barred is printed on it, and isn't a tooltip, so that it can be read on a touch screen.
