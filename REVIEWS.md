# Reviews

## 2027-01-08, after "again"
**No bug found.**

### What I tried
All of it was on the built program.
- The ticket's 7 cases and the 24 examples, with turns.jsonl. They match exactly.
- 960 nights, eight in a row for each of 120 memories, keeping, correcting, whispering and going back
  at random. They had about 6,000 corrections, 6,000 steps back and all eight endings. `ours` always
  had the lines that were let pass, no replaced word of the book's was left in it, rereadings never
  changed, and reciting the agreed line always corrected a slip. `book` never changed.
- Some 65 odd replies to a swapped word, a skipped line and an added one, including near misses for
  "again" and "whisper". Lines of up to 24 MB, and 100,000 "again"s, each took under a second.
- A memory cut short at every byte, doubled, with a misspelt field, and another program's. Each was
  refused and left alone.
- Linked files and folders, empty or unset variables, a kill, a second game through a link, the
  folder removed during a game, and the game piped into itself.
- Reading every scene for one that contradicts another.

### For the owner to decide
README.md or NOTES.md names the gaps behind the first four. Each input starts from a new save folder.
1. **Some ways of agreeing take the slip back, and use up its whisper.** With `--seed 3`:
   - `whisper no scarf`, 8 Enters, `yes, skip it`: the scarf comes back. So it does for `skip that`
     and `skip the scarf`, though `skip it` leaves the skip waiting.
   - `whisper linda`, 12 Enters, `why not, keep her`: Linda is sent home. So she is for `don't stop`.
   - `whisper wagon`, 5 Enters, `I don't want a dragon`: "Mm? Yes, dragon."
2. **A right correction is refused if it happens to have another story word.** To that wagon,
   `it's a dragon, you're in a dream` gets "You mean the stream. It's always been the stream." The
   wagon is still waiting, so her next Enter keeps it.
3. **A whisper can miss tonight with no warning.** With `--seed 4`, `whisper lamb` and 10 Enters, Dad
   skips the scarf, lands on "her little lamp", and the lamb waits for another night. Pressing only
   Enter, it missed on 42 of seeds 1 to 200. Likewise with `--seed 3`, `whisper linda`,
   `whisper towel`, 12 Enters and `no!`, he reads the owl's line for the first time, with no towel.
4. **Going back gives a whisper no chance.** With `--seed 3`, Enter, `whisper moose` and `again`, he
   reads "mouse". She is told that it may have to wait. This is the open question in NOTES.md.
5. **A memory that's replaced during a game is saved over, with no warning.** I copied another
   memory.json into the folder while Dad was reading, as if restoring a backup, and the next kept
   slip wrote tonight's version over it.
6. **A memory.json of just `{}` is played as night 1,** though rule 13 has "Only a missing file means
   a first night". The game never writes one, and it holds nothing to lose.

## 2027-01-08, a second look
**One bug found.** It loses a kept slip, but needs a game left open while its save folder is replaced.

### The bug: two games can use one save folder, and one loses what the other kept
The input, with no folder `dad` at the start:
1. In terminal A, run `tmp/main --save dad --seed 3`, and leave it on the first line.
2. In terminal B, start afresh: `rm -r dad`, and `tmp/main --save dad --seed 9`. Press Enter, which
   keeps "moose". `tmp/main --save dad ours` now has the moose.
3. In A, press Enter 4 times, which keeps "budget", and type `quit`.
4. In B, type `quit`, and run `tmp/main --save dad ours`.

The right answer: a slip that Dad says is kept is there tomorrow, so one of the games has to say that
it can't go on, and exit with 1. NOTES.md has "Only one game can use a save folder at a time", and
SPEC.md has "Tomorrow he remembers your version as the right one".

What it did: both games saved to `dad` while both were running, and exited with 0 and no warning. B,
the last to finish, said "It's 'moose' now, and not 'mouse'", but `ours` has a mouse. It's the same
with `mv dad dad.old` for the `rm`, or if A's folder is a link that's then pointed at B's. This is
close to case 5 above, but here nobody but the game writes a memory.

### What else I tried
All of it was on the built program, and showed no bug.
- 600 nights from random versions, with every word and line drawn, and about 2,900 corrections and
  2,800 kept slips. I checked the z's, the drooping asides, the lines to go, whether he stays, leaves
  or dozes, and the closing list of changes against a separate model. No row was over 79 columns.
- The same nights with `think`, `ours`, `book`, `help`, `hints` and chatter between the replies, which
  changed no ending or memory. Up to its first "again", each matched the build before that ticket.
- Saves made by three earlier builds, which all carry on. Builds from before whispers refuse a new one.
- A real terminal: Ctrl-C, Ctrl-D, backspace, arrows, a hang-up, a resize, and stopping and resuming.
- Extreme seeds, 19 odd folder names, one save folder inside another, and 40 games started at once.
- Memories with repeated keys, a byte-order mark or a hard link, and closed or full input and output.

### For the owner to decide
Each input starts from a new save folder.
1. **"Airmail" forgets that he's afraid of the baboon.** With `--seed 3`, `whisper baboon`,
   `whisper stamp` and then only Enter, the beast is asked if a baboon helps, and says "Now I'm afraid
   of two things". Only the dark is posted, and yet "he had nothing left to be afraid of" while he
   still has the baboon. README.md says that such wording is only tested.
2. **Words that the game teaches can take back a skip that she wants.** With `--seed 3`,
   `whisper no scarf` and 8 Enters, each of `yes no scarf!`, `no, keep it`, `wait, again` and
   `ok what happens next` brings the scarf back. This is the gap in case 1 above.
3. **Some plain objections to an added line get "Mm-hm." and "Press Enter to listen",** which keeps
   the slip. With `--seed 3`, `whisper linda` and 12 Enters, that's so for `Linda from Accounts?!`,
   `go home Linda` and `leave her out`, though `Linda!` sends her home.
4. **An ending that she has heard doesn't count if Dad dozes off after it.** With `--seed 1` and only
   Enter, she hears how the beast is cured in "All Clear", but no ending is saved. Of my 205 nights
   on which he dozed off, 150 had got past that scene.
5. **A child who corrected every slip is told "you had better correct him a little more"** if "again"
   sends him to sleep. One of the ticket's own cases has this, so it may be meant.
