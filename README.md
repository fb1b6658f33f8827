# The Endless Valley Scarf

A full-screen terminal toy. Four knitters pass a scarf around forever, and it rolls down the screen. Each makes every stitch by the first of her habits that matches the row below, such as "make two above a red one" or "cross a pair after a gap". Change the habits, and the scarf widens, narrows and grows stripes, lace and branching cables. When a ball runs out, a sheep supplies another, in the color of whatever it has been eating. Any stretch can be saved as instructions for real needles.

## Running it

    stet build
    tmp/main              # or tmp/main --seed 7, to get the same colors each time

It needs a UTF-8 terminal of 80 by 24 or more, and looks best in true color. From 120 columns, stitches are drawn twice as wide.

| Keys | What they do |
|-|-|
| ← → and ↑ ↓ | Choose a knitter, and one of her habits |
| Enter, a, x | Edit, add or remove a habit. She keeps the scarf while you edit, so each change shows at once |
| [ ] | Have her try that habit earlier or later |
| l | Teach her a lesson, which is a ready-made set of habits |
| < >, k | Shorten or lengthen her turn, or have her keep the scarf |
| u | Undo a change of habits or turn |
| 1 to 6 | Shear that sheep for her now |
| Space, ., + - | Pause, knit one row, or change the pace |
| s | Pick a stretch: move to one end, press m, move to the other and press Enter |
| ?, q | Help, and quit |

To try something, press `l`, choose "Ladders and ropes", press Enter and then `k`. Then edit its second habit, and see what else could follow a gap.

A stretch is saved in the current folder, under a name such as `scarf-1-3.txt`. After the yarns and abbreviations, it reads like this:

    Cast on 29 stitches.
    Row 1 (RS): in teal, p14, kfb, p14. [uses 29, leaves 30]
    Row 2 (WS): in teal, k13, LPC, RPC, k13. [uses 30, leaves 30]
    Row 3 (RS): in teal, p12, RPC, p2, LPC, p12. [uses 30, leaves 30]
    Bind off 30 stitches.

## What's proved

- Each stitch is chosen by the first of its knitter's habits that matches, or is a plain knit if none does. How the row below looks to a habit, and what each condition matches, are only tested.
- Every row uses exactly the stitches that the row before it left.
- Whatever the habits, choosing a row's stitches comes to an end, and the scarf stays from 1 to 40 stitches wide.
- Nothing that the circle does changes or drops a row that's been knitted.
- The lines that instructions are written from have exactly the stretch's stitches, in knitting order, with the same counts. Putting them into words is only tested, by a separate reader that knits from the text and compares the fabric.
- Making one stitch from a ball gives it that ball's color, and uses a length of yarn for each loop. A ball that's too short is first replaced by a sheep's fleece. That whole rows are made this way, and which sheep is shorn, are only tested.
- The only thing that's done to files is to create a new one, so none is overwritten.
- No index or sum in the program's own code can crash it, short of a count that passes 2^56. A few assumptions, such as that a shorn sheep has another plant to go to, are checked at run time.

The screen, the keys, the order of turns and the lessons are only tested. Nobody has yet knitted the instructions in wool.
