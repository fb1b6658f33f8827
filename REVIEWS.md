# Reviews

The bugs below have since been fixed, and the owner has decided the other points. README.md and NOTES.md say what holds today.

## 2027-01-06, at eb5db4c

### Bug: a named scarf isn't put away if the program is stopped while its terminal is frozen

**Input.** In an empty folder, run `winter --seed 7` on an 80 by 24 pseudo-terminal, and press `.` until it shows row 50. Within 20 seconds of starting, have the terminal stop taking output, by `tcflow(fd, TCOOFF)` on the program's side of it. Then send SIGTERM, and take `winter` up again.

**The right answer** is row 50. README.md says that a named scarf is put away "on Ctrl-C, when the terminal closes or the program is told to stop, and within 30 seconds of any change". Nothing was wrong with the disk.

**What it did.** It ended by SIGTERM after 10 seconds, and the scarf opened at row 0, in 3 runs of 3. So all that was done since it was last put away is lost, which is up to 20 seconds' work. It never said "Not put away". If output is let through again after 8 seconds, it may print "stopped: the grace period after a signal ran out", and the rows are still lost.
- Sending SIGHUP does the same. After Ctrl-C, it was still running 50 seconds later, and the file still held row 0.
- It also happens without `tcflow`, when the terminal just stops reading, as a hung window or connection would. After 5 seconds of that at the frantic pace, SIGTERM lost the rows in 3 runs of 16.
- A frozen terminal lost nothing on q, on really being closed, or when the program was left running.

### For the owner to decide

These aren't counted as bugs.
- **A scarf with no name is lost without a word** when the terminal closes, or on Ctrl-C. That's as asked, but it could be an evening's work.
- **A deleted file frees its name at once.** With a scarf open at row 40, I deleted its file and started a second program under that name. The name then opened the new scarf, and the 40 rows went to the next free name. NOTES.md allows that, and the first program does print where they went.
- **A bobble is worked the same way from either side.** With seed 7, row 54 has `MB` on the right side in scarf-54-54.txt, and on the wrong side in scarf-53-54.txt, with one meaning. Going by the words, the front shows the bobble's knit face in the first and its purl face in the second. Every other stitch is turned around for the wrong side. Should this one be?
- **Some stretches can't be repeated,** though the ticket makes no exception. Those are the two open questions in NOTES.md. The screen says why, and nothing is lost.

### Tried with the built program, and found sound

- **Instructions.** Twelve scarves with random habits, lessons, turns and shearing gave 116 files, 33 of them with repeats, and 12,955 rows from 2 to 40 wide. A separate reader counted each row's stitches from its words, and checked the cast-on, the repeat line and the bind-off.
- **Taking up.** The same keys in one sitting and in four gave the same scarf file and instructions, byte for byte.
- **Size.** A scarf of 2.2 million rows, a day at the frantic pace, opened in 1 second, was put away in under 1, and was saved as instructions in 4. Closing the terminal during that save lost nothing.
- **A file in use** was deleted, moved, cut short, hard-linked, held open for writing, and replaced by a link, a pipe and a folder. Its folder was moved, and deleted. Of four programs that started on one new name at once, just one ran, ten times over.
- **Ways out,** on a working terminal: q, Ctrl-C, Ctrl-Z and back, four signals, and closing it.
- **Odd input:** names with dots, control characters, bytes that aren't UTF-8, or 249 and 250 letters; the largest and smallest seeds; and 12,000 random keys while the screen was resized between 0 by 0 and 500 by 200. I read the editor, the picking screen and the help at 80 by 24.

Not tried: a full disk, a power cut, a shared folder, or a file that the program isn't allowed to write.

## 2027-01-07, at e810740

The code hasn't changed since the review above, so its bug is still open. This one looks where that one didn't.

### Bug: on a slow disk, closing the terminal or stopping the program loses rows

**Input.** In an empty folder, knit `winter --seed 7` to row 40 and press q. Take it up on a disk that needs 3 seconds for each sync, as a busy memory stick or shared folder might. I imitated that, and didn't try a real one:

    strace -D -f -qq -o log -e trace=fsync,fdatasync \
      -e inject=fsync,fdatasync:delay_enter=3s main winter 2>errors

Press `.` until it shows row 50, and within 20 seconds of starting, close the terminal or send SIGTERM. Then take `winter` up again. The terminal works throughout, unlike in the bug above.

**The right answer** is row 50. README.md says that a named scarf is put away "when the terminal closes or the program is told to stop", and that if it can't be, standard error says so. Neither it nor NOTES.md gives a time limit. No write failed, and on the same disk q and Ctrl-C took 9 seconds and kept row 50, in 3 runs of 3 each.

**What it did.** It ended itself after about 6 seconds, and the scarf opened at row 40, in 3 runs of 3 for each way out. So up to 20 seconds' work is lost. It left a hidden `.scarf-…~` file, and never said "Not put away". Standard error had "stopped: the grace period after a signal ran out" and a stack trace, which don't say that rows were lost.
- With 2 seconds a sync, it printed the same, although the file had row 50. With 1 second, all was well.

### For the owner to decide

These aren't counted as bugs.
- **"Every 8th row" can mean never.** Teach Ada "No habits", press k, and add "make a bobble in pale every 8th row". She knits 40 rows without a bobble, because rows are counted within her turn, which that lesson makes 4 rows long. NOTES.md says how they're counted, but the screen, the help and README.md don't.
- **Esc in the editor doesn't give the scarf back.** While Cora keeps it, open one of Bryn's habits and press Esc. Bryn now has the scarf, and Cora's request is over. NOTES.md allows that, but the key is labeled "cancel".
- **A scarf that can't be written has nowhere else to go.** With a read-only file in a folder that can be written, it opens without a warning and knits on. Then q offers only to try again, go back or lose the new rows. Should it take the next free name, as it does when its file is replaced?
- **A second program that's refused can make the first one's write fail.** With about 1,300 starts a second under the same name, 6 of 133 writes didn't go through, and the screen said "Not put away". Later tries succeeded, and nothing was lost.

### Tried with the built program, and found sound

- **Habits as they're worded.** A separate model read random habits from the panel, and predicted the stitches and shades of 3,600 rows on the screen, from 1 to 40 wide. The saved instructions for those rows, starting from either side, gave back the screen's stitches and colors in order.
- **Permissions,** with root's privileges dropped: files and folders that can't be read or written, before and during a sitting; another user's file; and a sticky folder. Each was put away, or was left alone with the reason given. A private file stayed private when it was replaced.
- **Failing disks,** imitated by strace and a limit on file size: full at the write, the sync or the rename; I/O errors; and no swapping, hard links or locks, as in some shared folders. With q's question open, the timer put the scarf away once there was room.
- **A kill** at each sync, lock, swap and removal of a write left the old scarf or the new one, whole.
- **Damage.** A file was refused and left alone with one bit changed in each of its 2,628 bytes in turn, cut at every length, doubled, and with its line ends converted. A scarf from before repeats were added, at af5d11a, opens.
- **Under a real shell:** Ctrl-Z and then `bg`, `fg`, `kill` or closing the terminal; SIGSTOP and SIGTSTP from outside; an ignored SIGHUP; a killed shell; `setsid`; and redirected input and output. No row was lost.
- **The 20-second timer** still puts the scarf away with keys held down in the help, the editor, the lessons and the picking screen.
- **Colors.** With 16, just the two pairs that README.md names are the same. It also runs with 256, with NO_COLOR and with no TERM.

Not tried: a real power cut, and a real full disk or shared folder.
