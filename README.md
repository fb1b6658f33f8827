# The Endless Valley Scarf

This is a toy that fills your terminal, for inventing knitting patterns by watching them grow. Four knitters pass a scarf around forever, and it rolls down the screen. Each makes every stitch by the first of her habits that matches the row below, such as "make two above a red one" or "cross a pair after a gap". Change the habits, and the scarf widens, narrows and grows stripes, lace and branching cables. When a ball runs out, a sheep supplies another, in the color of whatever it has been eating. Any stretch can be saved as instructions for real needles, and a scarf can be put away and taken up again.

## A first scarf

You need a UTF-8 terminal of 80 by 24 or more. Build the program and start it:

    stet build
    tmp/main --seed 7

The knitters start at once, and the seed gives them the same colors each time. To save their first three rows as instructions:

1. Wait a second or two, until the status line has passed "Row 3".
2. Press `s` to pick a stretch. The knitters wait while you do.
3. Press End to go to row 1, and `m` to mark it.
4. Press ↑ twice. The panel says "Rows 1 to 3 (3 rows)".
5. Press Enter. The status line says "Saved as scarf-1-3.txt".
6. Press `q`, and then `n` to quit without keeping the scarf.

The file is in the current folder, and `cat scarf-1-3.txt` prints it:

    The Endless Valley Scarf, rows 1 to 3

    Yarn: teal
    Knit flat, and turn after each row. RS is the right side, and WS the wrong side.
    Carry an idle color loosely along the wrong side, or cut it and join it again.
    Each row ends with how many stitches it uses, and how many it leaves.

      k     knit
      p     purl
      kfb   knit into the front and the back of one stitch
      LPC   hold one on a cable needle in front, p1, then knit the held one
      RPC   hold one on a cable needle behind, k1, then purl the held one

    Cast on 29 stitches.
    Row 1 (RS): in teal, p14, kfb, p14. [uses 29, leaves 30]
    Row 2 (WS): in teal, k13, LPC, RPC, k13. [uses 30, leaves 30]
    Row 3 (RS): in teal, p12, RPC, p2, LPC, p12. [uses 30, leaves 30]
    Bind off 30 stitches.

If that name is taken, the new file gets a number, as in `scarf-1-3.2.txt`.

Each stitch is turned around for a WS row, so the fabric is the same wherever the stretch starts. A bobble is `MB` in an RS row, and `MBp` in a WS row.

## Tending the scarf

| Keys | What they do |
|-|-|
| ← → and ↑ ↓ | Choose a knitter, and one of her habits |
| Enter, a, x | Edit, add or remove a habit. She keeps the scarf while you edit, so each change shows at once |
| [ ] | Have her try that habit earlier or later |
| l | Teach her a lesson, which is a ready-made set of habits |
| < >, k | Shorten or lengthen her turn, or have her keep the scarf |
| u | Undo a change of habits or turn |
| 1 to 6 | Shear that sheep for her now |
| Space, ., + - | Pause, knit one row, or change the pace |
| s | Pick a stretch: move to one end, press m, move to the other and press Enter |
| < > while picking | Ask for the stretch one time fewer, or one more |
| ?, q | Help, and quit, putting the scarf away |

To try something, press `l`, choose "Ladders and ropes", press Enter and then `k`. Then edit its second habit, and see what else could follow a gap.

A habit's rows are counted within its knitter's turn, from 1 each time, even if she keeps the scarf. So "every 8th row" needs a turn of at least 8 rows, "every 4th row" one of 4, and "on even rows" one of 2. Otherwise the list of habits and the editor say "her turn is too short", and `>` in the list lengthens it.

The scarf looks best in true color. With only 16 colors, the stitches have no ground, and red and brown look alike, as do cream and gold. From 120 columns, stitches are drawn twice as wide.

## Repeating a stretch

While you pick a stretch, `>` asks for it one more time and `<` one fewer, from 1 to 99. The count is 1 each time you press `s`, and stays as it is when you move or mark an end, or when a save fails. Above 1, the panel shows it, as in "20 times, 320 rows in all". The file is then named as in `scarf-35-50-x20.txt`, or `scarf-35-50-x20.2.txt` if that's taken. Its first line ends with the count, and this comes just before the bind-off:

    Repeat rows 1 to 16 until you have knitted them 20 times (320 rows in all).

To be repeated, a stretch has to **end as wide as it starts**, so that row 1 has the right number of stitches again, and have **an even number of rows**, so that row 1 is on the right side again. Otherwise the panel says what's wrong, and Enter says "Not saved". Move an end, or go back to a count of 1.

## Putting a scarf away

To keep a scarf and come back to it, start the program with a name:

    tmp/main winter

**Names.** `winter` and `winter.scarf` both mean the file winter.scarf in the current folder. If there's none, a new scarf is cast on and put away at once. Otherwise that scarf is taken up, paused, and `--seed` is ignored. The name is shown under the scarf. One that's empty or has a slash is a usage error, which exits with 2.

**What comes back** is every row, with its number; each knitter's habits, turn and yarn; who has the scarf, how far through her turn she is and whether she's keeping it; the sheep, and where they'll wander; the pace and the selection. A habit that was being edited comes back as it was shown, with the editor closed. Undo starts empty.

**When.** A named scarf is put away on q, on Ctrl-C, when the terminal closes or the program is told to stop, and within 30 seconds of any change, even while paused. An unchanged scarf isn't written again. After a kill or a power cut, the file holds the scarf as it was last put away.

**Without a name,** nothing is written unasked. q asks whether to put the scarf away, while the knitters wait. y puts it away as valley.scarf, or valley-2.scarf and so on if that's taken, then quits and prints the name. n quits, and Esc goes back. Ctrl-C quits at once, and the scarf is lost without a word, as it is when the terminal closes or the program is told to stop.

## When something goes wrong

**If the scarf can't be put away,** the file stays as it was and the knitting goes on. A file that's only busy, as when a second program asks for it, is first tried for 5 seconds. The screen says "Not put away" and why until a try succeeds, and a named scarf is tried again every 20 seconds. If it fails on q or y, the program stays open and asks: y tries again, n quits, and Esc goes back. On any other way out, it says so on standard error.

**If something else changes or replaces the file,** that file is left alone. The scarf goes on under the next free name, such as winter-2.scarf, which is shown, and printed on quitting. A deleted file is written again.

**If a file is refused,** the program prints its name and the reason, exits with 1 and leaves it alone. That happens if it isn't a scarf, is cut short or damaged, holds a scarf that breaks a rule, can't be read or made, or is open in another running program.

**If the disk is slow,** q and Ctrl-C wait for as long as it takes. When the program is told to stop, or its terminal closes, it ends as soon as the scarf is put away, and gives the disk up to 75 seconds for that. After that it says "Not put away" on standard error, and ends. The file is whole either way. There's one gap: if the disk was already hung in the middle of renaming a file, the program can't notice the signal, and is ended after 100 seconds with "the grace period after a signal ran out".

**If the terminal is frozen,** the knitting goes on, keys still work, and the scarf is put away as usual. q and Ctrl-C then wait for the terminal before they exit. A signal such as SIGTERM still ends the program, usually a few seconds after the scarf is put away, and always within two minutes.

## What's proved

**Knitting**
- Each stitch is chosen by the first of its knitter's habits that matches, or is a plain knit if none does. That includes what each condition matches, and that a habit sees the loops of the newest row, in order and in their own colors.
- A turn counts as too short for a habit just when none of its rows is one that the habit asks for.
- Every row uses exactly the stitches that the row before it left.
- Whatever the habits, knitting a row comes to an end and adds one row, and the scarf stays from 1 to 40 stitches wide.
- When a knitter has done her turn, the scarf goes to her neighbor, unless she's keeping it or a habit of hers is being edited. Only the selected knitter can be asked to keep it, and that request never passes to another. Making a row's stitches changes nobody's habits or length of turn.
- No key or timer changes or drops a row that's been knitted.

**Yarn**
- When the circle knits a row, each stitch comes from its knitter's own ball for as long as that lasts, and then from the fleece of the woolliest sheep with another color of that shade. Her balls shorten by just what she knitted, and nobody else's change.
- Shearing a sheep replaces just the selected knitter's ball of that shade. No other command, such as undo or a lesson, touches anyone's yarn.
- With each row, every fleece grows at the same rate up to a full ball, from where it was or from being shorn.

**Instructions**
- The lines that instructions are written from have exactly the stretch's stitches, in knitting order, with the same counts.
- A count above 1 is refused if the stretch ends at another width than it starts, or has an odd number of rows. No other count is refused. Through every repeat, each row uses the stitches that the one before left, and falls on the side that the instructions say.
- Changing the count changes nothing else, so the scarf, its knitters and undo are left alone. It starts at 1, goes by one as far as 1 or 99, and stays as it is when an end is moved or marked, or a save fails.
- Saving writes nothing but the instructions for the stretch that's picked, with its count, and nothing else writes a file but putting a scarf away. If the instructions weren't written, the only message that saving can give is "Not saved".
- Saving instructions only ever creates a new file, so none is overwritten. That relies on the file system: on a few, such as some shared folders, another program's file could be replaced if it's created at the same instant.

**Putting away and taking up**
- The rows, knitters, sheep, turn, pace and selection are all gathered to be put away, and all restored when a scarf is taken up. The checksum never refuses a file that's as it was written.
- A scarf that's taken up keeps the rules about widths, stitch counts, yarn and sheep. Those are checked each time that one is read.
- Taking up a scarf writes nothing, whether or not it's refused. Casting one on never moves a file over another.
- A scarf is put away by writing a whole new file. That replaces the old one only after a check that it's the scarf's own, and the write succeeds only once it's safely on the disk.

**Crashes**
- No index, sum or assumption in the program's own code can crash it, short of a count that passes 2^56, and apart from two assumptions that are checked as it runs: that just one task writes the scarf, and just one writes to the terminal. That leaves out Stet's libraries, such as those for the terminal and files, and running out of memory.

## What's only tested

**Knitting and yarn**
- Tests check which loops each kind of stitch takes and leaves, that the timer keeps asking for rows, and that habits and turns change only when you ask.
- They check that no sheep is shorn needlessly, and where a shorn one wanders.
- They check the lessons, and the patterns that those make.

**Instructions**
- Tests check the words of the instructions, including those that ask for repeats, and the rows in all. Two readers knit from the text, and compare the fabric. One knows the abbreviations. The other does just what the list of meanings says, and checks which loop goes through which, how each join leans and which strand of a cable is on top, and that a bobble ends as one stitch with its knit face in front. Any row has to give the same fabric from either side. Nobody has yet knitted the instructions in wool.
- Tests check what the file is called. They save it on a disk that fails or loses power, and make several saves at once.

**Putting away and taking up**
- Tests check turning a scarf into bytes and back, that it goes on as if it had never stopped, and that a file from an earlier build still opens.
- They check when a scarf is put away, its names, the question on q and the refusals.
- They check how the scarf's own file is told from another, and that casting on never writes over a file, which no claim rules out. At each step of a write, they fail the disk, cut the power, start a second program and write over the file.
- They check that your latest scarf is the one that's written, that this happens before the program ends, and that you're told if it fails. Signals, a closed terminal, q and Ctrl-C are tried on disks that are slow, hung, full, failing or busy, and with the built program on terminals that are frozen. The newest row has to be put away, or standard error has to say why not.
- The built program takes up 150,000 rows, and puts them away while keys are pressed.

**The screen and the keys**
- The screen is read back cell by cell for its stitches, its colors and the marks beside a stretch. Every stitch is checked to be visible with 16, 256 or all colors, and the help's key to match the scarf.
- Tests check the words that habits are shown in, when "her turn is too short" is shown, and that the screen comes back after resizing or Ctrl-Z.
- The keys for habits, lessons, turns, undo and pausing are compared with a plain model. The rest have examples, including those that move a stretch and change its count.
