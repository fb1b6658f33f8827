# Notes

## Open questions about the spec
None.

## Rules that must always hold
1. Each stitch is chosen by the first of its knitter's habits that matches the row below.
2. Every row uses exactly the stitches that the row before it left. None is dropped or worked twice.
3. Saved instructions knit the very stretch that I picked, with the same counts in every row.
4. The knitting never gets stuck, whatever habits I give. The scarf always has a stitch, and always fits on the needle.
5. A row that's been knitted never changes, and is never lost while the program runs.
6. Every stitch is made from yarn that its knitter holds, and each new ball comes from a sheep.
7. Saving instructions never overwrites a file. The only file that's ever replaced is a scarf's own, by that same scarf.
8. A scarf that's taken up goes on exactly as if it had never been put away. Undo aside, the same keys give the same rows in the same colors.
9. No crash, failed write or second program loses or changes a row that's been put away.
10. However a named scarf's program ends, short of a kill or a power cut, its newest row is put away or I'm told that it isn't. The one exception is a disk that's already hung in a rename when a signal comes.
11. A row's instructions make the same fabric from either side.

## Other rules
- A habit doesn't match if its stitch needs more of the row below than is left, or would put more than 40 stitches on the needle, counting those still to be worked. The next habit is tried.
- If no habit matches, the knitter makes a plain knit stitch in her deep yarn.
- Each knitter works whole rows.
- Every row is kept, so memory and the scarf's file grow for as long as it's knitted.
- Habits read the row below from left to right as it's shown, on every row. "Above" is the next stitch to be worked, "after" is the one on its left, and "before" the one on its right. Past an edge, only "anything" matches.
- A stitch that takes several loops is matched at the leftmost, and no habit is tried above the others. So a cross can step over the middle, and a habit for the middle then misses that row.
- A habit can also ask for a place in the row, a row of the knitter's turn, or a width. Narrow is under 24 stitches, and wide is over 30. "Every 4th stitch" and the like are counted from the middle.
- Each knitter holds a deep yarn and a pale one, and a habit says which to use.
- When a ball runs out, the woolliest sheep with another color of that shade is shorn. It always has some wool, so nobody waits. What was left of the old ball is dropped.
- Editing a habit or teaching a lesson hands that knitter the scarf, and starts her turn afresh. Esc in the editor doesn't give it back, and undo doesn't unravel what she has knitted.
- Being asked to keep the scarf is personal. It ends when the scarf is handed to another knitter.
- A new habit goes before the selected one.
- A row number that's too long for the margin shows just its end, as in `…0010`. The panel and the status line give it in full.
- The knitters wait while a stretch is being picked.
- Instructions are for knitting flat. They number their rows from 1 and start on the right side, wherever the stretch starts.
- While a stretch is being picked, > and < set how many times it's to be knitted, from 1 to 99. The count is 1 after each s, and outlasts moving or marking an end, and a failed save. It changes nothing about the scarf or its knitters.
- A count above 1 is in the panel, the instructions' first line, a line before the bind-off and the file's name. A count of 1 is in none of them. The rows in all are written with commas, as in "1,584 rows in all".
- A stretch that can't be repeated can still be given a count, since an end may be moved next. The panel says what's wrong with it, and Enter says "Not saved". If both its widths and its number of rows are wrong, the widths are named.
- What came of a save is shown for 8 seconds. After a failure the stretch is still picked, so it can be tried again.
- If the name for instructions is taken, the new file gets a number, as in `scarf-1-3.2.txt`.
- A file is written under a hidden name, and gets its own only when it's whole. On a few shared folders that could replace one that another program writes at the same instant. That's accepted, in spite of rule 7.
- If the program is killed while it writes, gives up on the disk, or is stopped while it saves instructions, a hidden file that ends in `~` may be left. It can be deleted.
- A named scarf is put away every 20 seconds if it has changed, and before Ctrl-Z suspends the program. A file that was deleted or changed is noticed at those times and on quitting, even if the scarf hasn't changed.
- Pausing, the page that's open, the stretch that's picked and its count aren't part of a scarf, and changing them writes nothing.
- A file that's replaced by an exact copy of itself counts as replaced. One that's only touched doesn't.
- `.scarf` is an empty name. A link, a folder or a pipe isn't a scarf. A scarf can't be opened on a disk that has no locks.
- A scarf whose file has been deleted or replaced no longer holds that name, so a second program may cast on or take up another scarf there.
- If the disk fails only at the very last step, the screen says "Not put away" although the file has the newer scarf, since a power cut could still bring back the older.
- A scarf with no name is lost without a word when the terminal closes, or the program is told to stop.
- If y fails for a scarf with no name, Esc takes the request back, and nothing tries again. The scarf still has no name, and "Not put away" stays on the screen until q and y succeed.
- The next free name adds a number to the name as it was typed, so `winter-2` goes to winter-2-2.scarf. A scarf that was opened as `winter` goes to winter-2.scarf, and from there to winter-3.scarf.
- A read-only scarf opens, and says "Not put away" after a change. It doesn't go on under another name. It isn't refused if another program has it open, since that can't be told without writing.
- q asks in the help too, and Esc goes back there. If a try succeeds while the question is open, the question stays.
- On the way out, the screen stays up until the scarf has been put away. Once the program has been told to stop, more signals don't hurry the disk.
- A terminal that falls half a second behind misses frames, and is drawn afresh when it catches up. If it's still frozen when a signal ends the program, it's left on the scarf's screen.
- n exits with 0, and Ctrl-C with 130, even if the scarf wasn't put away. If the last try failed, both say so on standard error.
