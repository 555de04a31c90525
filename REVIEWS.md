# Reviews

## 2027-01-08, after "again"
**No bug found.**

### What I tried
All of it was on the built program.
- The ticket's 7 cases and the 24 examples, with turns.jsonl. They match exactly.
- 960 nights, eight in a row for each of 120 memories, keeping, correcting, whispering and going back
  at random. They had about 6,000 corrections, 6,000 steps back and all eight endings. `ours` always
  had the lines that were let pass, no replaced word of the book's was left in it, rereadings never
  changed, and reciting the agreed line always corrected a slip. `book` never changed.
- Some 65 odd replies to a swapped word, a skipped line and an added one, including near misses for
  "again" and "whisper". Lines of up to 24 MB, and 100,000 "again"s, each took under a second.
- A memory cut short at every byte, doubled, with a misspelt field, and another program's. Each was
  refused and left alone.
- Linked files and folders, empty or unset variables, a kill, a second game through a link, the
  folder removed during a game, and the game piped into itself.
- Reading every scene for one that contradicts another.

### For the owner to decide
README.md or NOTES.md names the gaps behind the first four. Each input starts from a new save folder.
1. **Some ways of agreeing take the slip back, and use up its whisper.** With `--seed 3`:
   - `whisper no scarf`, 8 Enters, `yes, skip it`: the scarf comes back. So it does for `skip that`
     and `skip the scarf`, though `skip it` leaves the skip waiting.
   - `whisper linda`, 12 Enters, `why not, keep her`: Linda is sent home. So she is for `don't stop`.
   - `whisper wagon`, 5 Enters, `I don't want a dragon`: "Mm? Yes, dragon."
2. **A right correction is refused if it happens to have another story word.** To that wagon,
   `it's a dragon, you're in a dream` gets "You mean the stream. It's always been the stream." The
   wagon is still waiting, so her next Enter keeps it.
3. **A whisper can miss tonight with no warning.** With `--seed 4`, `whisper lamb` and 10 Enters, Dad
   skips the scarf, lands on "her little lamp", and the lamb waits for another night. Pressing only
   Enter, it missed on 42 of seeds 1 to 200. Likewise with `--seed 3`, `whisper linda`,
   `whisper towel`, 12 Enters and `no!`, he reads the owl's line for the first time, with no towel.
4. **Going back gives a whisper no chance.** With `--seed 3`, Enter, `whisper moose` and `again`, he
   reads "mouse". She is told that it may have to wait. This is the open question in NOTES.md.
5. **A memory that's replaced during a game is saved over, with no warning.** I copied another
   memory.json into the folder while Dad was reading, as if restoring a backup, and the next kept
   slip wrote tonight's version over it.
6. **A memory.json of just `{}` is played as night 1,** though rule 13 has "Only a missing file means
   a first night". The game never writes one, and it holds nothing to lose.
