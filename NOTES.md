# Notes

## Open questions about the spec
- **Does a habit match if its stitch can't be made?** Here it doesn't, and the next habit is tried. That happens when the stitch needs more of the row below than is left, or when it would put more than 40 stitches on the needle, counting those still to be worked. So a full scarf can't widen at its left edge, even if it would narrow at its right in the same row. The spec gives no widest scarf, but without one, a habit such as "always make two" doubles every row until memory runs out.
- **What if no habit matches?** The knitter makes a plain knit stitch in her deep yarn.
- **How is the scarf shared?** It's passed around the circle, and each knitter works whole rows. The spec would also allow each to have her own columns.
- **Should an endless scarf keep every row?** Here it does, so that any stretch can be saved, and memory grows for as long as the program runs. Knitting and saving 150,000 rows, which is half a day at the usual pace, took about 80 MB. The alternative is to forget the oldest rows, or move them to a file.
- **Which matters more on a shared folder: a whole file, or never replacing one?** A file is written under a hidden name, and gets its own only when it's whole. On a few file systems that could replace one that another program creates at the same instant, against rule 7. Writing it in place would rule that out, but a crash could then leave half a pattern under the real name.

## Rules that must always hold
1. Each stitch is chosen by the first of its knitter's habits that matches the row below.
2. Every row uses exactly the stitches that the row before it left. None is dropped or worked twice.
3. Saved instructions knit the very stretch that I picked, with the same counts in every row.
4. The knitting never gets stuck, whatever habits I give. The scarf always has a stitch, and always fits on the needle.
5. A row that's been knitted never changes, and is never lost while the program runs.
6. Every stitch is made from yarn that its knitter holds, and each new ball comes from a sheep.
7. Saving never overwrites a file.

## Other rules
- Habits read the row below from left to right as it's shown, on every row. "Above" is the next stitch to be worked, "after" is the one on its left, and "before" the one on its right. Past an edge, only "anything" matches.
- A stitch that takes several loops is matched at the leftmost, and no habit is tried above the others. So a cross can step over the middle, and a habit for the middle then misses that row.
- A habit can also ask for a place in the row, a row of the knitter's turn, or a width. Narrow is under 24 stitches, and wide is over 30. "Every 4th stitch" and the like are counted from the middle.
- Each knitter holds a deep yarn and a pale one, and a habit says which to use.
- When a ball runs out, the woolliest sheep with another color of that shade is shorn. It always has some wool, so nobody waits. What was left of the old ball is dropped.
- Editing a habit or teaching a lesson hands that knitter the scarf, and starts her turn afresh. Undo doesn't unravel what she has knitted.
- Being asked to keep the scarf is personal. It ends when the scarf is handed to another knitter.
- A new habit goes before the selected one.
- A row number that's too long for the margin shows just its end, as in `…0010`. The panel and the status line give it in full.
- The knitters wait while a stretch is being picked.
- Instructions are for knitting flat. They number their rows from 1 and start on the right side, wherever the stretch starts.
- What came of a save is shown for 8 seconds. After a failure the stretch is still picked, so it can be tried again.
- If a file's name is taken, the new one gets a number, as in `scarf-1-3.2.txt`.
- If the program is killed during a save, a hidden file that ends in `.saving~` may be left. It can be deleted.
- The scarf and the habits last until the program ends, and only saved instructions outlive it.
