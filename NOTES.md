# Notes

## Open questions about the spec
- **Does a habit match if its stitch can't be made?** Here it doesn't, and the next habit is tried. That happens when the stitch needs more of the row below than is left, or when it would put more than 40 stitches on the needle. The spec gives no widest scarf, but without one, a habit such as "always make two" doubles every row until memory runs out.
- **What if no habit matches?** The knitter makes a plain knit stitch in her deep yarn.
- **How is the scarf shared?** It's passed around the circle, and each knitter works whole rows. The spec would also allow each to have her own columns.

## Rules that must always hold
1. Each stitch is chosen by the first of its knitter's habits that matches the row below.
2. Every row uses exactly the stitches that the row before it left. None is dropped or worked twice.
3. Saved instructions knit the very stretch that I picked, with the same counts in every row.
4. The knitting never gets stuck, whatever habits I give. The scarf always has a stitch, and always fits on the needle.
5. A row that's been knitted never changes, and is never lost while the program runs.
6. Every stitch is made from yarn that its knitter holds, and each new ball comes from a sheep.
7. Saving never overwrites a file.
