# Reviews

## 2027-01-09, of 91e5758

**No bug found.**

### What was tried

All of it was on the release build in Chromium, with real key, mouse and touch events. Most runs had the page's pauses shortened. Other browsers, a real phone, a crash and two saves in the same instant weren't tried.

- A whole shift, and three random ones with 243 blocks in all, mixed with merges, joins, splits, picks and reloads. The tables, scores, worst mix-ups, offers, red button, list and receipt's dial all agreed with a model written separately.
- 1,548 slices measured from the drawing. Only the announced cue went with thickness.
- Double clicks and taps on merge, join, split and "Use", taps before a slice lands, held keys, keys with Ctrl or Alt, and keys while "Stop this block?" is open.
- A join or a new shift in another tab during a block, full and blocked storage, seven damaged saves, and saves made by three earlier versions of the page.
- Sixteen window sizes from 320 to 1920 wide, and a shift with all 254 dials, where a click took about a quarter of a second at most.

### For the owner to decide

None of these breaks a written rule. The first three are on the dial 1, 2–3, 4–5, 6–9, and calls that aren't mentioned are right.

1. **A tie can cost her the join.** Call one 2 "3" and another "4". The table boxes 2 with 3, but the results say "Your worst mix-up was 2 and 4, on 1 slice", and offer no join since those aren't neighbors. 2 and 3 were mixed up just as often. Should neighbors win a tie?
2. **The join can be of two settings that she kept apart.** Call two 1s "2", one 3 "4" and one 4 "3". The table boxes 1 with 2, and keeps 3 and 4 apart. But the tie goes to the thicker pair, so the offer is "Join just 3 and 4", which leaves her real trouble as it was. Should a pair that shares a box win a tie?
3. **A reload leads her away from a dial that isn't confirmed.** Finish a block on it with misses, and reload. The page opens on "Second cue", though the red button now keeps her on her dial.
4. **A failed save can become a lasting one,** as README.md says. With storage full, she confirms her dial. Room is then freed, and another tab saves. The first tab still can't save, and a reload loses its blocks. The warning shows throughout.
5. **On a small phone held upright, a cue's keys can be out of reach.** At 375 by 553, about what a 375 by 667 phone has left inside its browser's bars, they start almost wholly below the window until she scrolls. At 360 by 640, "That block wasn't scored" covers them until she closes it.
6. **The tickets scroll sideways at 568 by 320 and at 320 by 568** once all are ticked. Only 540 wide has been accepted.

README.md's decision 6 says that a tab with an older page can lose her dials. That didn't happen with three earlier versions, built with today's toolchain. Once today's page had saved, the older tab warned that it couldn't save, and only its own new block was lost.

## 2027-01-09, a second review, of 0173bab

**No bug found.**

### What was tried

This looked where the review above didn't. It used the release build in Chromium, mostly with the page's pauses shortened. Other browsers, a real phone and a real screen reader still weren't tried.

- The ticket's cases 1 to 6, for their scores, mix-ups, red buttons and joined dials. Also the receipt's sorting and its copied text.
- Whether a double click on "Try again", "Last results", "Next" or "New shift" can split, join or erase, at seven sizes. "Split" can come up under "Try again", but a second click up to 450 ms later did nothing. Also a held Enter on "New shift", a held Escape, and a late tap on a key as the results come up.
- Coming back by the Back button, or to a frozen tab, after another tab has played. Also clearing the site's data while it's open, a second unreadable save, and an unreadable save with storage full. Each unreadable text was kept.
- A browser's restart, a tab's crash, a killed browser, and two saves at once. The only losses were those that you've accepted: saves 1 ms apart lost a block, and 3 ms apart didn't. A kill 1 second after a block lost it, and 10 seconds after didn't.
- 2,845 blocks on the dial of three. Each had every setting four times, no turn favored a setting, and no look went with a slice's thickness or the next one's. At the real pace, the paper was bare for 400 ms between slices.
- Turning a phone during a block, sideways phones down to 304 high, short laptop windows, dark mode, forced colors, the print styles, Caps Lock, the number pad, other keyboard layouts, and what a screen reader is given for a waiting slice.

### For the owner to decide

None of these breaks a written rule.

1. **"That block wasn't scored" stays up beside blocks that were.** Join in one tab while another is in a block on her dial, and finish that block. The message is right so far. Then play two perfect blocks in that tab without closing it. The results say "This dial is confirmed", and the message still says that the block wasn't scored. Should it go when she starts the next block?
2. **A window just over 500 high can hide the keys.** At 800 by 520, they're wholly below the window in the warm-up and in a block, until she scrolls. At 911 by 512, over half of each key is. Should the layout for short windows reach further?
3. **Typing depends on her keyboard's layout.** On a Russian one, the A key does nothing in the warm-up, and nor does a digit key on a Persian one in a block. On a French one the digits need Shift. Clicking still works.
