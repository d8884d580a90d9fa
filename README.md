# Name That Slice

Telling two slices of bacon apart is easy, but naming one alone is surprisingly hard. On this page you're the apprentice at a deli counter, and you find out how few thicknesses you can hold without a comparison.

1. **Warm up** by picking the thicker of two neighboring slices.
2. **Learn a dial** of 3, 5, 7 and then 9 settings. Call each slice's number, by clicking or typing it.
3. **Read your table of confusions** after each block, which shows how many settings you really kept apart.
4. **Fit your own dial,** which starts by merging the neighbors that you couldn't hold. Merge more, or join just your worst mix-up, until you can hold it, and then split a setting to stretch it.
5. **Add a second cue** (stripes, length or position) and see whether it helps. Then take your receipt.

Finished blocks and your dials are saved in your browser, and nothing is sent anywhere. If the browser won't save them, you can keep playing, and a warning shows between blocks until a save works. If another tab saves meanwhile, this one can't save again until it's reloaded.

It's written in Stet, whose pages are experimental. It has been tried only in Chromium.

    stet run --watch                                           # serves it on port 8080
    stet prove --thorough && stet test --thorough --scripts    # checks it
    stet release                                               # writes the site to site/dist

## What the owner has decided

1. **Every setting in a group has to pass.** A run of neighbors is kept apart if at least three of its slices in four were called within it, and so were at least half of each setting's own. Exactly half is enough. So calling each of the nine one too high scores 1, and a border can still fall between two neighbors that were each called half and half.
2. **A cue keeps the verdict that it first got.** It's judged against the block on the nine that was your latest when the cue's block finished, and keeps both figures until you replay that cue. If your latest figure on the nine is different, the cue's results say so. The receipt gives both, as in "helped (16 to 27)".
3. **The receipt counts each round's latest block,** and not its best, so a worse try lowers the headline. For your own dial, that's the latest block on the dial that the receipt prints, if there is one.
4. **A lesson's lineup is in order,** and the words with it announce that it runs from thin to thick. When position is the cue, the slices lie in their three places, and the words say that each set of three does.
5. **A phone held sideways matters.** At 844 by 390 and 667 by 375, the paper, the prompt and every key are in view together, all through a block and the warm-up. Slices are smaller there, but in any one window a thickness is the same size in a lesson and in its block.
6. **A shift that an earlier page saved still opens,** and its tables are scored by today's rule. If that changes your own dial, your score on the old one is dropped, and otherwise it counts as your first block on that dial. A cue that was saved without its plain figure is judged against the nine in that save, and keeps that from then on. An earlier page leaves out what it doesn't know whenever it saves, so that also goes for a tab that still has it open. If that page is from before you could fit a dial, its save loses your dials and their blocks.
7. **If a saved shift can't be read, you're told so,** and that this is a new one. Its text is kept.

The owner accepts the limits for saves edited by hand, two tabs and a crash, which are under "Not checked" below, and the choices for lineups, short windows and a tab that runs an older page. So too for a picked dial's lesson, the "Your dial" ticket, another tab's change during a block, and keeping only two blocks a dial. The tickets may scroll sideways at 540 wide.

## Your own dial

These must always hold:

- A dial is called confirmed only if your last two blocks on that very dial kept every setting apart.
- However you merge, join and split, your dial has two to eight settings, which are unbroken runs that cover the shop's nine once, in order.
- Only finishing a block on a dial, or starting a new shift, changes that dial's scores.
- The count in your worst mix-up is what your table shows, and no other pair has more.
- Nothing is joined unless you ask, and joining changes no dial's scores.

And this is how it's fitted:

- **You have one current dial,** which starts as the proposal. Each setting is cut midway between the ends of its run. The lesson shows the runs, and says how the dial came about.
- **It's confirmed** exactly when your last two finished blocks on it each kept all of its settings apart. Blocks on other dials don't matter, and a later miss takes that away. The results say that it's confirmed, or how many good blocks it needs. Until it's confirmed, their red button is "Try again", and after that it's "Next: Second cue".
- **Merging** is offered with the results, if your latest block on it didn't keep all apart. Each box becomes one setting. If they all ran together you get 1–5 and 6–9, and on that dial there's no offer.
- **Your worst mix-up** is named with the results, if your latest block on it didn't keep all apart. It's the two settings that you most often called by each other's number, counting both ways, whether or not they're neighbors. A tie goes to the thicker pair.
- **Joining** is offered beside the merge, even if both would give the same dial. It makes one setting of your worst mix-up, and leaves the others. It isn't offered if the two aren't neighbors, since a setting is an unbroken run, or on a dial of two, since a dial has at least two settings. The results then say why.
- **Splitting** is offered on a confirmed dial of up to seven settings, for each that stands for two or more of the shop's. The thicker half gets the odd one. Nothing merges, joins or splits unless you ask, and the dial that results becomes current and opens on its lesson.
- **Your list** has each dial that you've finished a block on, the current one and the latest proposal, largest first. You can make any of them current, and it still has its blocks.
- **Replaying the nine** drops nothing. If it changes the proposal, the new one becomes current.
- **The receipt prints** your confirmed dial with the most settings, and in a tie the one that you played last. If none is confirmed, it prints the current one. It says which it is. On the slip, each item is set clearly apart from its figure.

## The rules, and how each is checked

The proofs are about the code in site/src/rules, and cover the calls that return. No proof says what's drawn, how long it stays, or which key makes which call. So page tests play whole blocks by measuring the slices in the SVG, and read back the tables, charts and receipt.

| Rule | Proved | Only tested |
|-|-|-|
| Every setting appears equally often in a block | A block has each setting four times, and nothing else. A block can't be scored until it's finished, and then every row of its table adds up to four. | That the shuffle favors no setting at any turn. |
| Each answer adds to exactly one cell | A call adds one to the cell for the slice that's on the paper and the number that was called, and changes no other. It counts exactly when a slice is waiting and that number is on the dial, and otherwise nothing changes. | That the page draws that slice, and that a double click or a held key makes no extra call. |
| The paper is bare between two slices | No step of a block goes from one slice straight to another. A slice stays while it's marked, and is then cleared, unless it's the last. | That the page waits 400 ms at the bare paper, and that no words and no table give a waiting slice away. |
| The proposed dial merges only neighbors | It comes from your latest block on the nine with no cue. Its groups are unbroken runs that cover the old dial in order. It's always smaller, it runs from thin to thick, and each new thickness is midway between its group's ends. If you kept from 2 to 8 groups apart, it has that many settings, and each is a group that you kept apart. At a score of 1 it has two, and at 9 it has eight. | Which groups are chosen in a tie, or at a score of 1 or 9. That's compared with a model that tries every split. |
| Position and length never hint at thickness, unless announced | Each block makes two new random draws, of which one alone sets its order, and the other alone its chance looks. A lesson's single slice makes a draw of its own. Change a slice's dial and setting, in a block or a lesson, and its look stays the same, apart from the one feature that's the cue. A block has its round's cue. That feature has three levels, which go round in turn, so two neighbors never share one. | That the cue that's announced is the one in use, and that a lesson passes on its own cue. That the other features vary, and that the page starts a new block each time. That the drawing adds no hint of its own, and that a lineup announces its order. |
| Your score is the most groups that you kept apart | A group is kept apart exactly when the cells in its box add up to at least three quarters of its rows, and to at least half of each row. Every group that's counted passes that test, and no split into more groups would. No setting is in a group when most of its slices were called outside it, and two settings that you mostly gave the same number are in the same group. A perfect block keeps every setting apart, and pressing one key throughout scores 1. The number named exactly is the sum of the diagonal. | That blind guessing on the nine seldom scores more than 1, and that the receipt picks the right figures. |
| A score goes with the dial that it was earned on | A block is recorded exactly when it's finished and has its round's dial and cue. It becomes that round's latest, and keeps every other round's. Starting from a new shift, no change leaves a score beside another dial. No two of your own dials have the same thicknesses. | Saving and reloading, opening earlier versions' saves, the warnings when a save fails or can't be read, and two tabs that play at once. |
| Only a block on a dial changes that dial's scores | A block on your current dial becomes its latest, and the one before is kept. No other block changes a dial's scores, and nor does a merge, a join, a split, a pick or the warm-up. Reading a save keeps them all. An earlier page's block becomes your first on the proposal if it was played on that, and is otherwise dropped. A new shift has none. | That they're written to the save, and that a stopped block isn't scored. |
| A dial is confirmed by its last two blocks | It's confirmed exactly when it has two blocks, and both scored its full size. Then both were played on that dial's thicknesses, and in both you named every setting exactly at least three times in four. | That the results, the list and the receipt say so, and which button is red. |
| Your worst mix-up is your table's | A block has one exactly when it didn't keep all apart. Its count is the sum of that pair's two cells, and is at least 1. No other pair has more, neighbors or not, and a tie goes to the thicker pair. | That the results name that pair and that count, and only on your own dial. |
| Your dial is two to eight runs that cover the nine | That holds for every dial, however it's made, and each setting is midway between its run's ends. A merge, a join or a split that you ask for is made exactly when the rules above offer it, and gives the dial that they describe. That dial becomes current, as does one that you pick from your list. Nothing else changes your dial, except that a new proposal becomes current. | Which buttons show and what they ask for, that the lesson opens, and what it says about how the dial came about. |
| Your list, and the receipt's dial | The list has each dial that you've played, the current one and the latest proposal, once each and largest first, and no other. The dial that's chosen for the receipt is the largest that's confirmed, the one played last in a tie, or else the current one. | What the list's rows and the receipt show, and that the chart, the rounds and the headline count that dial's block. The rules are also compared with a diary of every block, through random merges, joins, splits, picks and reloads. |
| A cue's verdict follows the scores | "Helped" or "hurt" needs a gap of at least 4 slices in that direction, and a gap of 9 always gets one. You're only told that there was no room to gain if you'd already named at least 33 of the 36. | The exact threshold, which is compared with the textbook formula for every pair of scores. That the page judges by that cue's two figures. |
| A cue keeps its two figures | They're the number that you named with the cue, and the number in your latest block on the nine as the cue's block is recorded. No other block changes them, and nor does the warm-up. Reading a save keeps them, and a cue that was saved without them gets the nine in that save. | That they're written to the save, that the results and the receipt show them, and the remark about a newer figure. |

It's also proved, on Stet's experimental model of a page, that the function that erases a shift is called only after a yes in a dialog. The compiler checks that only that function, the two that record a result and the one that changes your dial can save, that the page's code never uses the network, and that only rules/play can deal a block.

**Checked at run time.** A saved shift is checked as it's read: its dials must rise, and its tables must be whole, with equal rows. Your own dials must cover the nine, and have only their own blocks. If it fails, you get a new shift, and a message says so until you finish the warm-up or a block. At the next save, the old text is kept under the key `shift.unread`.

**Not checked.** The browser's random draws are taken to be unpredictable. A save that was edited by hand can pair a score with another dial than its round's. If two tabs save within a few milliseconds of each other, one result can be lost, since a browser has no lock on that storage. A browser that crashes can lose a result that it has only just saved.

## Choices where the brief is silent

- **Kept apart.** The score counts groups of neighbors. The usual measure, bits of information, flatters guesses in a block this short. Four slices a setting is still few, so a score can move from one try to the next. It's a game, and not a clinical test.
- **The dials** all run from 1.6 to 6.4 mm in even steps. You may play them in any order, but your own dial and the cues wait for the nine.
- **The proposal** is always smaller and always has at least two settings. If you keep all nine apart, only your closest pair is merged. If you keep none apart, you get a thin half and a thick half.
- **A dial's score** in your list is how many settings you kept apart, with the earlier of the two first. Dials of one size are in the order of their runs.
- **The thicker of two pairs** is the one whose numbers add up to more. If that's a tie too, as with 1 and 4 against 2 and 3, it's the pair that's closer together.
- **A dial that you pick** opens on its lesson too, which tells how you last came by it, by a proposal, a merge, a join or a split. A split is offered on a confirmed dial's lesson as well as its results.
- **The page from just before joining** can still read a shift that has a join, and keeps its dials and blocks. It calls the join a merge, and so does this page once that one has saved.
- **The "Your dial" ticket** is ticked while the current dial has a block.
- **A cue** is tried on the same nine settings, and counts as helping if it raises your exact calls by two standard errors. It's usually played later, so practice is mixed in with it, and the page says so when the cue helped.
- **Looks are left to chance,** and aren't balanced across settings. If each setting got each length exactly once, the lengths that you'd seen would hint at what's left.
- **The table is hidden during a block,** since its row totals would show which settings are still to come.
- **Single slices,** in lessons and in blocks, land anywhere unless position is the cue.
- **In a short, wide window,** up to 500 pixels high, the paper and its keys stay at the left, and the words go beside them. The awning, the title and the slicer aren't shown. Tests in Chromium measure this at the two sizes above.
- **A block that's stopped or reloaded is dropped.** A finished one replaces that round's last, except on your own dials, which each keep their last two. A block on your own dial isn't scored if another tab has made a different one current by the time that it ends.
- **The task is visual.** The controls work by keyboard and the results are text, but a slice's description can't give its thickness away.

## The code

| In site/src | What it has |
|-|-|
| rules/ | Dials, blocks and their steps, samples, tables, groups, the worst mix-up, the proposal, your own dials and their fitting, and the verdict, with their claims. There are no vars or views here |
| counter, run, warm_up, progress, commands | The state: where you are, the block in play and its pace, the warm-up, what's saved, and the keys |
| screens/ | A view for each screen, with its page tests |
| drawings/ | The bacon, the paper, the slicer and the charts, in SVG |

The page uses Stet's look, tabs, dialog, toasts, tooltips, shortcuts and icons, and extra/data_table for the lists of rounds and of your dials. The table of confusions doesn't use extra/data_table. It's a square matrix with headings on both sides and boxes that span cells, its order must never change, and ten of that part's columns, at 48 pixels or more, wouldn't fit a phone.
