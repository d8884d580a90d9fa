# Name That Slice

Telling two slices of bacon apart is easy, but naming one alone is surprisingly hard. On this web page you're the apprentice at a deli counter, and you find out how few thicknesses you can hold without a comparison. The page then fits a smaller dial to your eye, and tests whether a second cue, such as stripes, helps.

## Running it and playing it

    stet run --watch                                           # serves it on port 8080
    stet prove --thorough && stet test --thorough --scripts    # checks it
    stet release                                               # writes the site to site/dist

The tickets along the top lead you through a shift. In the warm-up, you pick the thicker of two slices. Then you learn dials of 3, 5, 7 and 9 settings. Each round has a lesson, and then a block of single slices, whose numbers you call by clicking or typing. Its results have a table of confusions, which boxes together the settings that ran together. After the nine, you fit your own dial, try a cue and take your receipt.

For example, start from a new shift, and call correctly except where a step says otherwise.

1. Take "9 settings", and press "Call 36 slices". Call every 3 "2", every 5 "4", and every 7, 8 and 9 "6". The results say "You kept 4 of 9 apart", and the boxes are 1, 2–3, 4–5 and 6–9.
2. Press "Next: Your dial". Its four settings are 1.6, 2.5, 3.7 and 5.5 mm. Play a block, and call every 4 "3". The results say "Your worst mix-up was 3 and 4, on 4 slices."
3. Press "Join just 3 and 4", and play a block. Press "Try again", and play another. The results say "This dial is confirmed."
4. Take "Receipt". Its slip says:

       Named on full dial: 16 of 36
       Most kept apart: 4

       Your dial: confirmed
       Your setting 1: 1.6 mm (shop 1)
       Your setting 2: 2.5 mm (shop 2–3)
       Your setting 3: 4.9 mm (shop 4–9)

Since your eye may not oblige, `stet test site/src/joining.tests --only README` plays just those calls for you.

## The rules that must always hold

1. Every setting appears equally often in a block, which is four times. Only a finished block is scored.
2. Each answer adds to exactly one cell of the table, which is the one for that slice and that number.
3. A slice's position, length and stripes never hint at its thickness, unless that's announced.
4. Your own dial has two to eight settings. They're unbroken runs that cover the shop's nine once, in order, so only neighbors are ever merged.
5. A dial is confirmed exactly when your last two finished blocks on that very dial each kept all of its settings apart.
6. Only finishing a block on a dial, or starting a new shift, changes that dial's scores.
7. Your dial is never merged, joined or split unless you ask. Otherwise it changes only by your pick, a new proposal or a new shift.
8. The count in your worst mix-up is what your table shows, and no other pair has more. In a tie, two neighbors that your table boxes together come first.
9. You're never told that a scored block wasn't scored.

## The other rules

### Lessons and blocks

- **The shop's dials** all go from 1.6 to 6.4 mm in even steps. You may play them in any order, but your own dial and the cues wait for the nine.
- **A lesson's lineup** is in order from thin to thick, and says so. When position is the cue, each set of three is.
- **A single slice's look** is left to chance, in a lesson or a block, apart from the cue. Looks aren't balanced across settings, since those that you'd seen would then hint at what's left.
- **During a block,** a call counts only if a slice is waiting and the number is on the dial. The paper is bare for 400 ms between slices, and no words give a waiting slice away. The table is hidden, since its row totals would show which settings are still to come. Each try is a new block.
- **A finished block** replaces its round's last, except that each of your own dials keeps two. One that's stopped or reloaded before its last call is dropped.
- **Your score** is the most groups of neighbors that you kept apart. A group is kept apart if at least three of its slices in four were called within it, and so were at least half of each setting's own. The usual measure, bits of information, would flatter guesses in a block this short.

### Your own dial

- **You have one current dial,** and each of its settings is cut midway between the ends of its run. Its ticket is ticked while it has a block. Its results say whether it's confirmed, or how many good blocks it needs. Their red button is "Try again" until it's confirmed, and then "Next: Second cue".
- **The proposal** has a setting for each box in your latest table on the nine with no cue. If you kept all nine apart, only your closest pair is merged, and if they all ran together, you get 1–5 and 6–9. It's your first current dial. Replaying the nine changes your dial only if it changes the proposal, which then becomes current.
- **Your worst mix-up** is named if your latest block on your dial didn't keep all apart. It's the two settings that you most often called by each other's number, counting both ways, whether or not they're neighbors. A tie that rule 8 doesn't settle goes to the pair whose numbers add up to more, and then to the one that's closer together.
- **Merging** is offered with those results, and makes one setting of each box. If they all ran together you get 1–5 and 6–9, and on that dial there's no offer.
- **Joining** is offered beside the merge, even if both would give the same dial. It makes one setting of your worst mix-up, and leaves the others. If that would break rule 4, the results say why it isn't offered.
- **Splitting** is offered on the lesson and the results of a confirmed dial of up to seven settings. It halves any setting that stands for two or more of the shop's, and the thicker half gets the odd one.
- **Your list** has each dial that you've finished a block on, the current one and the latest proposal. The largest come first, and those of one size are in the order of their runs. Each shows its last two scores, the earlier first, and you can pick any of them.
- **The dial that you ask for,** in any of those four ways, becomes current and opens on its lesson. That shows its runs, and says how you last came by it.

### Cues and the receipt

- **A cue** is stripes, length or position. It's tried on the nine, and is never the same for two neighbors.
- **A cue's figures** are the slices that you named exactly with it, and in what was your latest block on the nine when the cue's block finished. It keeps both until you replay that cue. Its results mention your latest figure on the nine if that's different.
- **A cue's verdict** is that it helped or hurt if its figures are two standard errors apart. When it helped, the page adds that practice may have helped too. The receipt gives both figures, as in "helped (16 to 27)".
- **The receipt counts** each round's latest block, so a worse try lowers its headline. For your own dial, it counts the one that it prints. On the slip, each item is set clearly apart from its figure.
- **The receipt prints** your confirmed dial with the most settings, and in a tie the one that you played last. If none is confirmed, it prints the current one. It says which it is.

### Saving

- **Your shift** is saved in your browser, and nothing is sent anywhere. "New shift" asks before it erases it. If the browser won't save, you can keep playing, and a warning shows between blocks until a save works.
- **A visit opens** on the ticket after the furthest that you've finished. But from when you've played the nine until you've played a cue, it opens on "Second cue" if your current dial is confirmed, and otherwise on "Your dial".
- **A block isn't scored** if another tab has changed its round's dial by the time that it ends. Once its last mark has cleared, a message under the tickets says so. That stays until you close it, start another block or take another ticket.
- **An earlier page's save** still opens, and its tables are scored by today's rule. If it's from before you could fit a dial, its block on your own counts as your first on the proposal, or is dropped if it was played on another dial. A cue that has no saved figure for the nine takes the one in that save, and keeps it.
- **A save that can't be read** gives you a new shift, and a message says so until you finish the warm-up or a block. At the next save, the old text is kept under the key `shift.unread`.

### Windows

- **You never scroll between a slice and its keys,** in a window of at least 360 by 550, or at least 540 by 375. The paper, the prompt, every key and any cue's announcement are in view together, all through the warm-up and a block. The paper is at least 300 pixels wide there, and in any one window a thickness is the same size in every lesson and block.
- **A short window** hides the awning, the title and the slicer. That's one up to 560 pixels high, or up to 660 if it's at most 820 wide. If it's up to 560 high and at least 540 wide, the paper and its keys stay at the left, and the words go beside them.

## What is proved, and what is only tested

The proofs cover the code in site/src/rules, and the choice of where a visit opens. They say that its answers are right, but not that it always gives one. For every rule, these two things are **only tested**:

- **The screen.** That's what is drawn and said, how long it stays, and what each key and button asks for. The tests play whole blocks by measuring the slices in the SVG, and read back the tables, the charts and the receipt. Those for windows run in Chromium, at over a hundred sizes.
- **The save.** That's writing your shift and reading it back, the warnings, and two tabs that play at once. A proof about a save starts once its text has been read.

| Rule | What is proved | What else is only tested |
|-|-|-|
| Rules 1, 2 and 4 to 8 | They hold as they're written above. | The shuffle favors no setting, and a double click or a held key makes no extra call. |
| Rule 3 | Nothing in a single slice's look depends on its setting, apart from the round's cue. Looks and orders come from separate new draws. | The announced cue is the one in use, the other features vary, and the drawing adds no hint. The warm-up's thicker slice is as likely to be on either side. |
| Rule 9, and unscored blocks | A block is recorded exactly when it's finished and has its round's dial and cue. It becomes that round's latest, and no other round loses a score. From a new shift on, no score ends up beside another dial than it was earned on. | The message comes and goes as it should. |
| During a block | A call counts exactly when it should, and a block never goes straight from one slice to another. | The pause is long enough, nothing gives a slice away, and each try is new. |
| Your score | Each group that's counted is kept apart, and there's no way to get more. Two settings that you mostly gave the same number are in one group. A perfect block keeps all apart, and pressing one key throughout scores 1. "Named exactly" is the sum of the table's diagonal. | The right groups win a tie, which also decides the proposal and a merge. Blind guessing seldom scores more than 1. |
| The proposal | It comes from the right table. At a score of 2 to 8, its settings are that table's boxes. At 1 it has two, and at 9 it has eight. | The right neighbors are merged at 1 and at 9. |
| Fitting your dial | The midway cut and your worst mix-up are as described. A merge, a join, a split or a pick is made exactly when it's allowed, and gives the dial described. | The lesson tells the right story of how you came by it. |
| Your list and the receipt | The list has the right dials, once each and largest first, and the receipt's dial is the right one. | The order within one size, the headline and the blocks that the receipt counts are right. |
| Cues | Neighbors differ in their cue, and a cue keeps the right figures. "Helped" or "hurt" needs a gap of 4 slices in that direction, and a gap of 9 always gets one. You're told that you were too good to gain only if you'd named at least 33. | Gaps from 4 to 8 are judged by the textbook's formula. |
| Where a visit opens | It's right once you've played the nine, and it's "Receipt" once you've played a cue. | It's right before the nine. |
| An earlier page's save | Opening it keeps its scores, its cues' figures and your choice of dial, as described. | Each earlier page's text can be read. |

It's also proved, on Stet's experimental model of a page, that a shift is erased only after a yes in a dialog. The compiler checks that the page never uses the network, that only rules/play can deal a block, and that only four named functions can save. A saved shift is checked at run time, as it's read: its dials must rise and its tables must have whole, equal rows, and your own dials must cover the nine and have only their own blocks.

## Limits

- It's a game, and not a clinical test. With four slices a setting, a score can move from one try to the next.
- Stet's pages are experimental, and this one has been tried only in Chromium. The browser's random draws are taken to be unpredictable.
- The task is visual. The controls work by keyboard and the results are text, but a slice's description can't give its thickness away. Typing needs a keyboard that gives A, B and 1 to 9, but clicking always works.
- The tickets may scroll sideways under 360 wide, and in a short window under 667 wide. They can also do so at 360 wide with a desktop scrollbar, and in somewhat wider windows with a much wider font.
- A lesson may need scrolling, and the warm-up may need a taller window while a warning about saving shows.
- In the warm-up or a block, a notice such as "The receipt is copied" shows at the top, where on a phone it can cover "Stop" or some tickets for a few seconds.
- The message that a block wasn't scored can be beside an earlier block's results.
- If another tab saves while this one has changes that it couldn't save, this one can't save until it's reloaded, which loses them. It warns you meanwhile.
- A result can be lost if two tabs save within a few milliseconds of each other, or if the browser crashes just after a save.
- A save that was edited by hand can pair a score with another dial than its round's.
- Once today's page has saved, a tab that still has an earlier page warns that it can't save. Its own new block is lost, but your dials aren't.
- If the whole site is put back to an earlier page, that one leaves out what it doesn't know when it saves. One from before you could fit a dial drops your dials. One from just before joining keeps them, but their joins are called merges from then on.

## The code

| In site/src | What it has |
|-|-|
| rules/ | The rules and their claims are here, with no vars or views. model.tests checks them against a separate, plain model. |
| counter, in_play, warm_up, progress | These hold the state: where you are, the block in play, the warm-up and what's saved. |
| commands, copier | These handle the keyboard and the clipboard. |
| screens/, drawings/ | These have a view for each screen, and the pictures in SVG. The layouts are at the end of site/style.css. |
| apprentice.tests | This has every helper and table that the page tests share. Those that need no page are in rules/helpers.tests. |

The page uses Stet's look, tabs, dialog, toasts, tooltips, shortcuts and icons, and extra/data_table for the lists of rounds and of your dials. The table of confusions doesn't use extra/data_table, since it's a square matrix whose boxes span cells and whose order must never change, and ten of that part's columns wouldn't fit a phone. "That block wasn't scored" is an alert and not a toast, since a toast that stays would lie over a phone's keys or its tickets.
