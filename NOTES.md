# Notes

## Rules that must always hold
1. A slip that I let pass is in every later mention, and every scene that depends on it copes. No
   later scene forgets what kind of creature Mabel is, denies what the wagon did earlier, or forgets
   that the beast is afraid of the baboon.
2. Nothing changes our story except a slip that I let pass, and that never contradicts what I've
   already heard tonight, apart from a reading that was taken back. Neither a whisper nor "again"
   keeps a slip or takes one back, and a whisper never changes the line that I've just heard or
   Dad's sleepiness.
3. My corrections are judged against the version that we've agreed so far, and not the book.
4. When I'm right, Dad takes the slip back and wakes a little. When I'm wrong, nothing changes, and I
   may try again.
5. Tomorrow Dad remembers our version as the right one.
6. I can always read the original book, unchanged.
7. I can't demand the book's word back. But on a later night Dad's eye may stray to the printed page,
   and that's a slip like any other, to correct or to keep.
8. Dad only slips where a thing first matters, and never on something that he has already read
   tonight. A reading that was taken back doesn't count as read, so once I correct a skip, he may
   slip on the line that he had jumped to. Going back takes no reading back.
9. Tomorrow is the next run of the program, whatever the clock says.
10. On a skipped or added line, a reply that says "no", and asks for no wrong story word, always
    takes the slip back, unless it's a whisper.
11. A game never saves over a memory that it can't read, or that differs from the one that it last
    loaded or saved, apart from the one limit that README.md gives. Only a missing file means a first
    night.
12. Dad makes a whispered slip at his first chance under the rules for whispers, and never forgets it
    until it's kept, corrected or replaced.
13. If I let no slip pass and never send him back, Dad always gets to the end. An "again" that only
    has him repeat the line doesn't send him back.
14. I'm only told to correct Dad more if I let a slip pass that night.

## Other rules

### Replies
- "y", "yes", "ok", "okay", "go on", "keep" and "keep it" count as Enter, and "goodnight" quits. These
  and the other requests, such as "again", count only as the whole reply, in any capitals, and with
  any `.` or `!` at either end, but not `?`.
- "I don't mind", "why not" and "what happens next" count as Enter too. "skip it" takes back an added
  line, gets "Mm-hm." on a skipped one, where the slip goes on waiting, and elsewhere is like "no!".
  These four count only as the whole reply, in any capitals, with any of `.`, `!` and `?` at the end,
  and with a straight, curly or missing apostrophe.
- Every "Mm-hm." has the same aside, slip or no slip, so that it gives nothing away: "Enter lets it
  pass. To object, say 'no!' or the right word. Or type help."
- Dad hears a word whatever marks touch it, and "…" counts as "...". A story word straight after
  "not" or "isn't a" isn't asked for, unless a pause such as a comma or a dash comes between.
- An added line is taken back by any reply that has "no", "nope", "wrong", or both "made" and "up",
  unless it's a whisper, or asks for a story word that isn't agreed. "you skipped a bit" alone is
  unclear there.

### The night
- A slip that's waiting when I quit, or when the input ends, is dropped. Those kept earlier stay, even
  if Dad never gets to the end.
- A kept slip makes Dad a little sleepier, once. Hearing it again costs what any line does.
- If Dad dozes off and no slip was let pass tonight, the farewell ends "Tomorrow you had better not
  send him back so often." If any was, it says to correct him more, however often he was sent back.

### The story
- A line that's left out keeps its word. If the cake became a rake, it's still a rake when the packing
  comes back, and Dad insists on the rake meanwhile.
- Only a moose's nose fits into her home. A grouse has a beak wherever the others have a nose or a
  chin. She has no teeth, but if the brushing is skipped, she still "hadn't brushed her teeth".
- With the baboon, "Airmail" leaves the beast "only one thing left to be afraid of", whatever his fear.

### Whispers
- A whisper gets one aside, for the first of these that fits: nothing follows "whisper", it isn't one
  slip, it's already agreed, it's how the book has it, it's already waiting, three have been accepted
  tonight, or else it's accepted. One that replaces another counts towards the three.
- In a whisper, capitals, marks, "a", "an" and "the" are ignored, even before "whisper". A number
  isn't a mark. "sock" means "socks", but a line's name has to be exact.
- An accepted whisper "may have to wait" if it's from another workday, or if it first matters on no
  line of the agreed version after the furthest that he has read tonight. While a skipped or added
  line is waiting, that's the one that `think` gives.
- A whispered word can replace any agreed one, though left to himself Dad never turns a laptop into
  a lamb.
- If Dad skips to the line where a whisper first matters, and the skip is kept, he has read that line,
  so the whisper waits for another night.

### Dad's memory
- A night counts as soon as Dad begins, even if the game is stopped before any reply.
- A second game is turned away from a save folder that's in use. `ours` and `book` work meanwhile.
  If the folder is deleted, moved or relinked, a second game can start at its name.
- A game that has something to save stops if memory.json has changed since it last loaded or saved
  it, or is gone or unreadable. It prints no answer to that reply, names memory.json on standard error
  and exits with 1. With nothing more to save, it doesn't notice.
- memory.json has changed if any byte has, even a space. An exact copy counts as the same memory, so
  if two games last saw the same one, the first to save goes on and the other stops.
- If the memory can't be read or saved, the program says so and exits with 1, and the file stays as
  it was. A memory is unreadable if it lacks "nights", "agreed" or "endings", or if memory.json is a
  broken link. One without "whispers" opens, as does every memory that the game has ever written.
- A save folder that's itself a broken link counts as missing, so `ours` prints the book. Playing
  can't make the folder, so it exits with 1 and saves nothing.
