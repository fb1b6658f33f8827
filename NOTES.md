# Notes

## Open questions about the spec
None.

## Rules that must always hold
1. Each stitch is chosen by the first of its knitter's habits that matches the row below.
2. Every row uses exactly the stitches that the row before it left. None is dropped or worked twice.
3. Saved instructions knit the very stretch that I picked, with the same counts in every row.
4. The knitting never gets stuck, whatever habits I give. The scarf always has a stitch, and always fits on the needle.
5. A row that's been knitted never changes, and is never lost while the program runs.
6. Every stitch is made from yarn that its knitter holds, and each new ball comes from a sheep.
7. Saving instructions never overwrites a file. The only file that's ever replaced is a scarf's own, by that same scarf.
8. A scarf that's taken up goes on exactly as if it had never been put away. Undo aside, the same keys give the same rows in the same colors.
9. No crash, failed write or second program loses or changes a row that's been put away.
10. However a named scarf's program ends, short of a kill or a power cut, its newest row is put away or I'm told that it isn't. The one exception is a disk that's already hung in a rename when a signal comes.
11. A row's instructions make the same fabric from either side.

## Other rules
These are the ones that neither SPEC.md nor README.md gives.

### Knitting
- Each knitter works whole rows. She holds a deep yarn and a pale one, and a habit says which to use. The plain knit that she makes when no habit matches is in her deep yarn.
- A habit doesn't match if its stitch needs more of the row below than is left, or would put more than 40 stitches on the needle, counting those still to be worked. The next habit is tried.
- Habits read the row below from left to right as it's shown, on every row. "Above" is the next stitch to be worked, "after" is the one on its left, and "before" the one on its right. Past an edge, only "anything" matches.
- A stitch that takes several loops is matched at the leftmost, and no habit is tried above the others. So a cross can step over the middle, and a habit for the middle then misses that row.
- A habit can also ask for a place in the row, or a width. Narrow is under 24 stitches, and wide is over 30. "Every 4th stitch" and the like are counted from the middle.
- A sheep always has some wool, so nobody waits for a new ball. What was left of the old one is dropped.
- Every row is kept, so memory and the scarf's file grow for as long as it's knitted.

### Tending
- Editing a habit or teaching a lesson hands that knitter the scarf and starts her turn afresh. If another was keeping it, that's over. Esc in the editor doesn't give it back, and undo doesn't unravel what she has knitted.
- A new habit goes before the selected one.
- A row number that's too long for the margin shows just its end, as in `…0010`. The panel and the status line give it in full.

### Instructions
- Instructions number their rows from 1 and start on the right side, wherever the stretch starts. The rows in all are written with commas, as in "1,584 rows in all".
- A stretch that can't be repeated can still be given a count. If both its widths and its number of rows are wrong, the widths are named.
- What came of a save is shown for 8 seconds. After a failure the stretch is still picked, so it can be tried again.

### Files
- A file is written under a hidden name that ends in `~`, and gets its own only when it's whole. The hidden one may be left if the program is killed while it writes, gives up on the disk, or is stopped while it saves instructions. It can be deleted.
- On a few shared folders, any file that the program writes could replace one that another writes at the same instant. That's accepted, in spite of rule 7.
- `.scarf` is an empty name. A link, a folder or a pipe isn't a scarf. A scarf can't be opened on a disk that has no locks.
- A named scarf is put away every 20 seconds if it has changed, and before Ctrl-Z suspends the program. A file that was deleted or changed is noticed at those times and on quitting, even if the scarf hasn't changed.
- Pausing, the page that's open, the stretch that's picked and its count aren't part of a scarf, and changing them writes nothing.
- A file that's touched or given another mode is still the scarf's, and keeps its mode. One that's replaced, even by an exact copy of itself, isn't. Once its file is replaced or deleted, a scarf no longer holds that name, so a second program may cast on or take up another there.
- The next free name adds a number to the name as it was typed, so `winter-2` goes to winter-2-2.scarf. A scarf that was opened as `winter` goes to winter-2.scarf, and from there to winter-3.scarf.
- A read-only scarf opens, and says "Not put away" after a change. It doesn't go on under another name. It isn't refused if another program has it open, since that can't be told without writing.
- If the disk fails only at the very last step, the screen says "Not put away" although the file has the newer scarf, since a power cut could still bring back the older.

### Leaving
- q asks in the help too, and Esc goes back there. If a try succeeds while the question is open, the question stays, and asks only whether to quit.
- If y fails for a scarf with no name, Esc takes the request back, and nothing tries again. The scarf still has no name, and "Not put away" stays on the screen until q and y succeed.
- n exits with 0, and Ctrl-C with 130, even if the scarf wasn't put away. If the last try failed, both say so on standard error.
- On the way out, the screen stays up until the scarf has been put away. Once the program has been told to stop, more signals don't hurry the disk.
- A terminal that falls half a second behind misses frames, and is drawn afresh when it catches up. If it's still frozen when a signal ends the program, it's left on the scarf's screen.
