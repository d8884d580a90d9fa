# Name That Slice

Telling two slices of bacon apart is easy, but naming one alone is surprisingly hard. On this page you're the apprentice at a deli counter, and you find out how few thicknesses you can hold without a comparison.

1. **Warm up** by picking the thicker of two neighboring slices.
2. **Learn a dial** of 3, 5, 7 and then 9 settings. Call each slice's number, by clicking or typing it.
3. **Read your table of confusions** after each block, which shows how many settings you really kept apart.
4. **Fit your own dial,** which starts by merging the neighbors that you couldn't hold. Merge more, or join just your worst mix-up, until you can hold it, and then split a setting to stretch it.
5. **Add a second cue** (stripes, length or position) and see whether it helps. Then take your receipt.

Finished blocks and your dials are saved in your browser, and nothing is sent anywhere. If the browser won't save them, you can keep playing, and a warning shows between blocks until a save works. If another tab saves meanwhile, this one can't save again until it's reloaded.

It's written in Stet, whose pages are experimental. It has been tried only in Chromium.

    stet run --watch                                           # serves it on port 8080
    stet prove --thorough && stet test --thorough --scripts    # checks it
    stet release                                               # writes the site to site/dist

## What the owner has decided

1. **Every setting in a group has to pass.** A run of neighbors is kept apart if at least three of its slices in four were called within it, and so were at least half of each setting's own. Exactly half is enough. So calling each of the nine one too high scores 1, and a border can still fall between two neighbors that were each called half and half.
2. **A cue keeps the verdict that it first got.** It's judged against the block on the nine that was your latest when the cue's block finished, and keeps both figures until you replay that cue. If your latest figure on the nine is different, the cue's results say so. The receipt gives both, as in "helped (16 to 27)".
3. **The receipt counts each round's latest block,** and not its best, so a worse try lowers the headline. For your own dial, that's the latest block on the dial that the receipt prints, if there is one.
4. **A lesson's lineup is in order,** and the words with it announce that it runs from thin to thick. When position is the cue, the slices lie in their three places, and the words say that each set of three does.
5. **You never scroll between a slice and its keys.** In every window of at least 360 by 550, or at least 540 by 375, the paper, the prompt and every key are in view together, all through the warm-up and any block, and so is a cue's announcement. Slices may be smaller, but in any one window a thickness is the same size in every lesson and block. While a warning about saving shows, the warm-up may need a taller window.
6. **A shift that an earlier page saved still opens,** and its tables are scored by today's rule. If that changes your own dial, your score on the old one is dropped, and otherwise it counts as your first block on that dial. A cue that was saved without its plain figure is judged against the nine in that save, and keeps that from then on. A tab that still has an earlier page open doesn't cost you your dials. Once today's page has saved, that tab warns that it can't save, and only its own new block is lost.
7. **If a saved shift can't be read, you're told so,** and that this is a new one. Its text is kept.

The owner accepts the limits for saves edited by hand, two tabs and a crash, which are under "Not checked" below, and the choices for lineups, short windows and a tab that runs an older page. So too for a picked dial's lesson, the "Your dial" ticket, another tab's change during a block, and keeping only two blocks a dial. So too for when a join isn't offered, which of two pairs is the thicker, the receipt's spacing, the places of the results' buttons, and the rest of REVIEWS.md. That leaves these limits:

- A tab that can't save after another tab has saved loses its unsaved blocks on a reload, with a warning.
- Typing needs a keyboard that gives A, B and 1 to 9. Clicking always works.
- The tickets may scroll sideways under 360 wide, and in a short window under 667 wide. They can also do so at 360 wide with a desktop scrollbar, and in somewhat wider windows with a much wider font.

## Your own dial

These must always hold:

- A dial is called confirmed only if your last two blocks on that very dial kept every setting apart.
- However you merge, join and split, your dial has two to eight settings, which are unbroken runs that cover the shop's nine once, in order.
- Only finishing a block on a dial, or starting a new shift, changes that dial's scores.
- The count in your worst mix-up is what your table shows, and no other pair has more. In a tie, neighbors that your table boxes together come first.
- Nothing is joined unless you ask, and joining changes no dial's scores.
- You're never told that a scored block wasn't scored.

And this is how it's fitted:

- **You have one current dial,** which starts as the proposal. Each setting is cut midway between the ends of its run. The lesson shows the runs, and says how the dial came about.
- **It's confirmed** exactly when your last two finished blocks on it each kept all of its settings apart. Blocks on other dials don't matter, and a later miss takes that away. The results say that it's confirmed, or how many good blocks it needs. Until it's confirmed, their red button is "Try again", and after that it's "Next: Second cue".
- **A visit opens** on "Your dial" if your current dial isn't confirmed, and on "Second cue" if it is. That's from when you've played the nine until you've finished a block with a cue. Otherwise it opens on the ticket after the furthest that you've finished.
- **Merging** is offered with the results, if your latest block on it didn't keep all apart. Each box becomes one setting. If they all ran together you get 1–5 and 6–9, and on that dial there's no offer.
- **Your worst mix-up** is named with the results, if your latest block on it didn't keep all apart. It's the two settings that you most often called by each other's number, counting both ways, whether or not they're neighbors. A tie goes first to two neighbors that the table boxes together. If several of the tied pairs are like that, or none is, it goes to the thicker pair among them.
- **Joining** is offered beside the merge, even if both would give the same dial. It makes one setting of your worst mix-up, and leaves the others. It isn't offered if the two aren't neighbors, since a setting is an unbroken run, or on a dial of two, since a dial has at least two settings. The results then say why.
- **Splitting** is offered on a confirmed dial of up to seven settings, for each that stands for two or more of the shop's. The thicker half gets the odd one. Nothing merges, joins or splits unless you ask, and the dial that results becomes current and opens on its lesson.
- **Your list** has each dial that you've finished a block on, the current one and the latest proposal, largest first. You can make any of them current, and it still has its blocks.
- **Replaying the nine** drops nothing. If it changes the proposal, the new one becomes current.
- **The receipt prints** your confirmed dial with the most settings, and in a tie the one that you played last. If none is confirmed, it prints the current one. It says which it is. On the slip, each item is set clearly apart from its figure.

## The rules, and how each is checked

The proofs cover the code in site/src/rules, and the choice of where a visit opens. They say that its answers are right, but not that it always gives one. For every rule below, two things are **only tested**:

- **The screen.** That's what is drawn and said, how long it stays, and what each key and button asks for. The tests play whole blocks by measuring the slices in the SVG, and read back the tables, charts and receipt.
- **The save.** That's writing your shift and reading it back, opening an earlier version's save, the warnings, and two tabs that play at once. Where a rule says what opening a save keeps, the proof starts once its text has been read.

### A block

- **Every setting appears equally often.**
  - Proved: A block has each setting four times, and nothing else. Only a finished block is scored, so every row of its table adds up to four.
  - Only tested: The shuffle favors no setting at any turn.
- **Each answer adds to exactly one cell.**
  - Proved: A call counts exactly when a slice is waiting and the number is on the dial. It adds one to the cell for that slice and that number, and changes no other.
  - Only tested: A double click or a held key makes no extra call.
- **The paper is bare between two slices.**
  - Proved: A block never goes straight from one slice to another.
  - Only tested: The paper stays bare for 400 ms, and no words or table give a waiting slice away.
- **Position and length never hint at thickness, unless announced.**
  - Proved: In a block, or for a lesson's single slice, nothing about a slice's look depends on its setting, apart from the round's cue. The looks come from a new random draw, and a block's order from another. The cue is never the same for two neighbors.
  - Only tested: The announced cue is the one in use, the other features vary, and the drawing adds no hint. Each try is a new block, and a lineup announces its order. In the warm-up, the thicker slice is as likely to be on either side.

### Your results

- **Your score is the most groups that you kept apart.**
  - Proved: Each group that's counted is kept apart by the owner's rule 1 above, and there's no way to get more such groups. Two settings that you mostly gave the same number are in one group. A perfect block keeps all apart, and pressing one key throughout scores 1. The number "named exactly" is the sum of the table's diagonal.
  - Only tested: Which groups are chosen in a tie, which also decides the proposal and a merge. Blind guessing on the nine seldom scores more than 1.
- **A score goes with the dial that it was earned on.**
  - Proved: A block is recorded exactly when it's finished and has its round's dial and cue. It becomes that round's latest, and other rounds lose nothing. Starting from a new shift, no score ends up beside another dial.
  - Only tested: You're told when a block wasn't scored, and that message goes before the next block.
- **A cue's verdict follows the scores.**
  - Proved: "Helped" or "hurt" needs a gap of at least 4 slices in that direction, and a gap of 9 always gets one. You're told that there was no room to gain only if you'd already named at least 33 of the 36.
  - Only tested: Which gaps from 4 to 8 are enough. That's compared with the textbook formula for every pair of scores.
- **A cue keeps its two figures.**
  - Proved: They're the number that you named with the cue, and the number in what was then your latest block on the nine. Only replaying that cue, or a new shift, changes them. Opening a save keeps them, and a cue that was saved without them is judged against the nine in that save.

### Your dials

- **The proposed dial merges only neighbors.**
  - Proved: It comes from your latest block on the nine with no cue. If you kept from 2 to 8 groups apart, its settings are those groups. At a score of 1 it has two settings, and at 9 it has eight.
  - Only tested: Which neighbors are merged at a score of 1 or 9.
- **Your dial is two to eight unbroken runs that cover the nine once, in order.**
  - Proved: That holds for every dial, however it's made. Each setting is cut midway between the ends of its run.
- **Nothing is merged, joined or split unless you ask.**
  - Proved: A merge, a join or a split is made exactly when it's asked for and "Your own dial" above allows it. It gives the dial that's described there, which becomes current. Otherwise your dial changes only by a pick from your list, a new proposal or a new shift.
  - Only tested: The page asks for one only when you press its button.
- **Only a block on a dial changes that dial's scores.**
  - Proved: A block on your current dial becomes its latest, and the one before is kept. No other block changes them, and nor does a merge, a join, a split, a pick, the warm-up or opening a save. A new shift has none. A save from before you could fit a dial has at most one such block, which is kept only if it was played on today's proposal.
- **A dial is confirmed by its last two blocks.**
  - Proved: It's confirmed exactly when your last two blocks on that very dial each kept all apart. So in both, you named every setting exactly at least three times in four.
- **A reload doesn't lead you away from a dial that isn't confirmed.**
  - Proved: Once you've played the nine, the ticket that a visit opens on is "Your dial" if that isn't confirmed, and "Second cue" if it is. Once you've played a cue, it's "Receipt".
  - Only tested: Where a visit opens before you've played the nine.
- **Your worst mix-up is your table's.**
  - Proved: A block has one exactly when it didn't keep all apart. Its count is the sum of that pair's two cells, and is at least 1. No other pair has more, neighbors or not. A tie goes to two neighbors in one box, and then to the thicker pair.
- **Your list and your receipt have the right dials.**
  - Proved: The list has each dial that you've played, the current one and the latest proposal, once each and largest first, and no other. The receipt's dial is the largest that's confirmed, and in a tie the one played last. If none is confirmed, it's the current one.
  - Only tested: The receipt's headline, and which blocks its chart and figures count.

### The page

It's only tested that a slice is in view with its keys, and has one size. Tests in Chromium tap through the warm-up, the nine and each cue in eleven windows, and measure each kind of screen in over a hundred.

It's proved, on Stet's experimental model of a page, that the function that erases a shift runs only after a yes in a dialog. The compiler checks that the page's code never uses the network, and that only rules/play can deal a block. It also checks that just four functions can save: those that record a block, record the warm-up, change your dial and erase the shift.

**Checked at run time.** A saved shift is checked as it's read: its dials must rise, and its tables must be whole, with equal rows. Your own dials must cover the nine, and have only their own blocks. If it fails, you get a new shift, and a message says so until you finish the warm-up or a block. At the next save, the old text is kept under the key `shift.unread`.

**Not checked.** The browser's random draws are taken to be unpredictable. A save that was edited by hand can pair a score with another dial than its round's. If two tabs save within a few milliseconds of each other, one result can be lost, since a browser has no lock on that storage. A browser that crashes can lose a result that it has only just saved.

## Choices where the brief is silent

- **Kept apart.** The score counts groups of neighbors. The usual measure, bits of information, flatters guesses in a block this short. Four slices a setting is still few, so a score can move from one try to the next. It's a game, and not a clinical test.
- **The dials** all run from 1.6 to 6.4 mm in even steps. You may play them in any order, but your own dial and the cues wait for the nine.
- **The proposal** is always smaller and always has at least two settings. If you keep all nine apart, only your closest pair is merged. If you keep none apart, you get a thin half and a thick half.
- **A dial's score** in your list is how many settings you kept apart, with the earlier of the two first. Dials of one size are in the order of their runs.
- **The thicker of two pairs** is the one whose numbers add up to more. If that's a tie too, as with 1 and 4 against 2 and 3, it's the pair that's closer together.
- **A dial that you pick** opens on its lesson too, which tells how you last came by it, by a proposal, a merge, a join or a split. A split is offered on a confirmed dial's lesson as well as its results.
- **If the site is put back to an earlier page,** that one leaves out what it doesn't know when it saves. One from before you could fit a dial drops your dials. The page from just before joining keeps them and their blocks. It calls a join a merge, and so does this page once that one has saved.
- **The "Your dial" ticket** is ticked while the current dial has a block.
- **A cue** is tried on the same nine settings, and counts as helping if it raises your exact calls by two standard errors. It's usually played later, so practice is mixed in with it, and the page says so when the cue helped.
- **Looks are left to chance,** and aren't balanced across settings. If each setting got each length exactly once, the lengths that you'd seen would hint at what's left.
- **The table is hidden during a block,** since its row totals would show which settings are still to come.
- **Single slices,** in lessons and in blocks, land anywhere unless position is the cue.
- **In a short window,** the awning, the title and the slicer aren't shown. That's one up to 560 pixels high, or up to 660 if it's at most 820 wide. If it's up to 560 high and at least 540 wide, the paper and its keys stay at the left, and the words go beside them. A lesson may still need scrolling.
- **A block that's stopped or reloaded is dropped.** A finished one replaces that round's last, except on your own dials, which each keep their last two. A block on your own dial isn't scored if another tab has made a different one current by the time that it ends. A message then says so, once, under the tickets. It stays until you close it, start another block or go to another ticket.
- **The task is visual.** The controls work by keyboard and the results are text, but a slice's description can't give its thickness away.

## The code

| In site/src | What it has |
|-|-|
| rules/ | Dials, blocks and their steps, samples, tables, groups, the worst mix-up, the proposal, your own dials and their fitting, and the verdict, with their claims. There are no vars or views here |
| counter, run, warm_up, progress, commands | The state: where you are, the block in play and its pace, the warm-up, what's saved, and the keys |
| screens/ | A view for each screen, with its page tests |
| drawings/ | The bacon, the paper, the slicer and the charts, in SVG |

The page uses Stet's look, tabs, dialog, toasts, tooltips, shortcuts and icons, and extra/data_table for the lists of rounds and of your dials. The table of confusions doesn't use extra/data_table. It's a square matrix with headings on both sides and boxes that span cells, its order must never change, and ten of that part's columns, at 48 pixels or more, wouldn't fit a phone. "That block wasn't scored" is one of the look's alerts and not a toast, since a toast that stays would lie over a phone's keys or its tickets.
