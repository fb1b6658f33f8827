# Reviews

## 2027-01-06, at eb5db4c

### Bug: a named scarf isn't put away if the program is stopped while its terminal is frozen

**Input.** In an empty folder, run `winter --seed 7` on an 80 by 24 pseudo-terminal, and press `.` until it shows row 50. Within 20 seconds of starting, have the terminal stop taking output, by `tcflow(fd, TCOOFF)` on the program's side of it. Then send SIGTERM, and take `winter` up again.

**The right answer** is row 50. README.md says that a named scarf is put away "on Ctrl-C, when the terminal closes or the program is told to stop, and within 30 seconds of any change". Nothing was wrong with the disk.

**What it did.** It ended by SIGTERM after 10 seconds, and the scarf opened at row 0, in 3 runs of 3. So all that was done since it was last put away is lost, which is up to 20 seconds' work. It never said "Not put away". If output is let through again after 8 seconds, it may print "stopped: the grace period after a signal ran out", and the rows are still lost.
- Sending SIGHUP does the same. After Ctrl-C, it was still running 50 seconds later, and the file still held row 0.
- It also happens without `tcflow`, when the terminal just stops reading, as a hung window or connection would. After 5 seconds of that at the frantic pace, SIGTERM lost the rows in 3 runs of 16.
- A frozen terminal lost nothing on q, on really being closed, or when the program was left running.

### For the owner to decide

These aren't counted as bugs.
- **A scarf with no name is lost without a word** when the terminal closes, or on Ctrl-C. That's as asked, but it could be an evening's work.
- **A deleted file frees its name at once.** With a scarf open at row 40, I deleted its file and started a second program under that name. The name then opened the new scarf, and the 40 rows went to the next free name. NOTES.md allows that, and the first program does print where they went.
- **A bobble is worked the same way from either side.** With seed 7, row 54 has `MB` on the right side in scarf-54-54.txt, and on the wrong side in scarf-53-54.txt, with one meaning. Going by the words, the front shows the bobble's knit face in the first and its purl face in the second. Every other stitch is turned around for the wrong side. Should this one be?
- **Some stretches can't be repeated,** though the ticket makes no exception. Those are the two open questions in NOTES.md. The screen says why, and nothing is lost.

### Tried with the built program, and found sound

- **Instructions.** Twelve scarves with random habits, lessons, turns and shearing gave 116 files, 33 of them with repeats, and 12,955 rows from 2 to 40 wide. A separate reader counted each row's stitches from its words, and checked the cast-on, the repeat line and the bind-off.
- **Taking up.** The same keys in one sitting and in four gave the same scarf file and instructions, byte for byte.
- **Size.** A scarf of 2.2 million rows, a day at the frantic pace, opened in 1 second, was put away in under 1, and was saved as instructions in 4. Closing the terminal during that save lost nothing.
- **A file in use** was deleted, moved, cut short, hard-linked, held open for writing, and replaced by a link, a pipe and a folder. Its folder was moved, and deleted. Of four programs that started on one new name at once, just one ran, ten times over.
- **Ways out,** on a working terminal: q, Ctrl-C, Ctrl-Z and back, four signals, and closing it.
- **Odd input:** names with dots, control characters, bytes that aren't UTF-8, or 249 and 250 letters; the largest and smallest seeds; and 12,000 random keys while the screen was resized between 0 by 0 and 500 by 200. I read the editor, the picking screen and the help at 80 by 24.

Not tried: a full disk, a power cut, a shared folder, or a file that the program isn't allowed to write.
