# Reviews

## 2027-01-09, of 91e5758

**No bug found.**

### What was tried

All of it was on the release build in Chromium, with real key, mouse and touch events. Most runs had the page's pauses shortened. Other browsers, a real phone, a crash and two saves in the same instant weren't tried.

- A whole shift, and three random ones with 243 blocks in all, mixed with merges, joins, splits, picks and reloads. The tables, scores, worst mix-ups, offers, red button, list and receipt's dial all agreed with a model written separately.
- 1,548 slices measured from the drawing. Only the announced cue went with thickness.
- Double clicks and taps on merge, join, split and "Use", taps before a slice lands, held keys, keys with Ctrl or Alt, and keys while "Stop this block?" is open.
- A join or a new shift in another tab during a block, full and blocked storage, seven damaged saves, and saves made by three earlier versions of the page.
- Sixteen window sizes from 320 to 1920 wide, and a shift with all 254 dials, where a click took about a quarter of a second at most.

### For the owner to decide

None of these breaks a written rule. The first three are on the dial 1, 2–3, 4–5, 6–9, and calls that aren't mentioned are right.

1. **A tie can cost her the join.** Call one 2 "3" and another "4". The table boxes 2 with 3, but the results say "Your worst mix-up was 2 and 4, on 1 slice", and offer no join since those aren't neighbors. 2 and 3 were mixed up just as often. Should neighbors win a tie?
2. **The join can be of two settings that she kept apart.** Call two 1s "2", one 3 "4" and one 4 "3". The table boxes 1 with 2, and keeps 3 and 4 apart. But the tie goes to the thicker pair, so the offer is "Join just 3 and 4", which leaves her real trouble as it was. Should a pair that shares a box win a tie?
3. **A reload leads her away from a dial that isn't confirmed.** Finish a block on it with misses, and reload. The page opens on "Second cue", though the red button now keeps her on her dial.
4. **A failed save can become a lasting one,** as README.md says. With storage full, she confirms her dial. Room is then freed, and another tab saves. The first tab still can't save, and a reload loses its blocks. The warning shows throughout.
5. **On a small phone held upright, a cue's keys can be out of reach.** At 375 by 553, about what a 375 by 667 phone has left inside its browser's bars, they start almost wholly below the window until she scrolls. At 360 by 640, "That block wasn't scored" covers them until she closes it.
6. **The tickets scroll sideways at 568 by 320 and at 320 by 568** once all are ticked. Only 540 wide has been accepted.

README.md's decision 6 says that a tab with an older page can lose her dials. That didn't happen with three earlier versions, built with today's toolchain. Once today's page had saved, the older tab warned that it couldn't save, and only its own new block was lost.
