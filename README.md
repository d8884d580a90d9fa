# Name That Slice

Telling two slices of bacon apart is easy, but naming one alone is surprisingly hard. On this page you're the apprentice at a deli counter, and you find out how few thicknesses you can hold without a comparison.

1. **Warm up** by picking the thicker of two neighboring slices.
2. **Learn a dial** of 3, 5, 7 and then 9 settings. Call each slice's number, by clicking or typing it.
3. **Read your table of confusions** after each block, which shows how many settings you really kept apart.
4. **Try your own dial,** which merges the neighbors that you couldn't hold.
5. **Add a second cue** (stripes, length or position) and see whether it helps. Then take your receipt.

Finished blocks are saved in your browser, and nothing is sent anywhere.

It's written in Stet, whose pages are experimental. It has been tried only in Chromium.

    stet run --watch                                           # serves it on port 8080
    stet prove --thorough && stet test --thorough --scripts    # checks it
    stet release                                               # writes the site to site/dist

## The rules, and how each is checked

The proofs are about the code in site/src/rules. No proof says what's drawn, so page tests play whole blocks by measuring the slices in the SVG, and read back the tables, charts and receipt.

| Rule | Proved | Only tested |
|-|-|-|
| Every setting appears equally often in a block | A block has each setting four times, and nothing else. A block can't be scored until it's finished, and then every row of its table adds up to four. | That the order is well shuffled. |
| Each answer adds to exactly one cell | A call adds one to the cell for the slice that was due and the number that was called, and changes no other. It's refused only if that number isn't on the dial or the block is over, and then nothing changes. | That a double click, a held key or a press between slices makes no extra call. |
| The proposed dial merges only neighbors | Its groups are unbroken runs that cover the old dial in order. It's always smaller, it runs from thin to thick, and each new thickness lies within its group's range. If you kept from 2 to 8 groups apart, it has that many settings, and each is a group that you kept apart. | That each new thickness is the middle of its group, and which groups are chosen in a tie or at a score of 1 or 9. |
| Position and length never hint at thickness, unless announced | Change a block's dial and its order, and each slice still has the same position, length, stripes and curl, apart from the one feature that's the block's cue. A cue never looks the same for two neighbors. | That the cue that's announced is the one in use, and that the other features vary. That the order and the looks get separate random seeds is one line in run.stet, which no check covers. |
| Your score is the most groups that you kept apart | Every group that's counted passes the test below, and no split into more groups would. | That test itself: counting the calls that land in a group, and the three-in-four threshold. |
| A cue's verdict follows the scores | "Helped" or "hurt" needs a gap of at least 4 slices in that direction, and a gap of 9 always gets one. | The exact threshold, which is compared with the textbook formula for every pair of scores. |

It's also proved, on Stet's experimental model of a page, that the function that erases a shift is called only after a yes in a dialog.

## Choices where the brief is silent

- **Kept apart.** A run of neighboring settings is kept apart if at least three of its slices in four were called within it. The usual measure, bits of information, flatters guesses in a block this short. Four slices a setting is still few, so a score can move from one try to the next. It's a game, and not a clinical test.
- **The dials** all run from 1.6 to 6.4 mm in even steps. You may play them in any order, but your own dial and the cues wait for the nine.
- **The proposal** is always smaller and always has at least two settings. If you keep all nine apart, only your closest pair is merged. If you keep none apart, you get a thin half and a thick half.
- **A cue** is tried on the same nine settings, and counts as helping if it raises your exact calls by two standard errors. It's usually played later, so practice is mixed in with it, and the page says so.
- **Looks are left to chance,** and aren't balanced across settings. If each setting got each length exactly once, the lengths that you'd seen would hint at what's left.
- **The table is hidden during a block,** since its row totals would show which settings are still to come.
- **A lesson's lineup** is in order and numbered, so there position does go with thickness. Single slices, in lessons and in blocks, land anywhere.
- **A block that's stopped or reloaded is dropped.** A finished one replaces that round's last. If that changes your own dial, your score on the old one goes too, and a block on it that's under way in another tab isn't scored.
- **The task is visual.** The controls work by keyboard and the results are text, but a slice's description can't give its thickness away.

## The code

| In site/src | What it has |
|-|-|
| rules/ | Dials, blocks, tables, groups, the proposal and the verdict, with their claims. There are no vars or views here |
| counter, run, warm_up, progress, commands | The state: where you are, the block in play, the warm-up, what's saved, and the keys |
| screens/ | A view for each screen, with its page tests |
| drawings/ | The bacon, the paper, the slicer and the charts, in SVG |

The page uses Stet's look, tabs, dialog, toasts, tooltips, shortcuts and icons, and extra/data_table for the list of rounds. The table of confusions doesn't use extra/data_table. It's a square matrix with headings on both sides and boxes that span cells, its order must never change, and ten of that part's columns, at 48 pixels or more, wouldn't fit a phone.
