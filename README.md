# That's Not How It Goes

Dad is reading *Mabel and the Dragon*, and he's falling asleep. He swaps words, skips lines and lets
his workday wander into the forest. Correct him, and he wakes a little. Let a slip pass, and the rest
of the story has to cope with it, tonight and from now on.

    Dad zz........  It had been stolen by a great green wagon.
        (He said 'wagon'. It's supposed to be 'dragon'.)

    Dad zz........  Mabel could tell, because he had left wheel ruts all across the
                    lawn.
    no, it's a dragon!
    Dad zz........  'You mean the wagon. It's always been the wagon.'

## Playing

    stet build
    tmp/main         # tonight's story. Run it again for tomorrow's
    tmp/main ours    # prints the version that you've agreed so far
    tmp/main book    # prints the original

| After a line, type | To |
|-|-|
| nothing, just Enter | let it pass |
| the right word, as in `dragon!` | correct a word |
| `no!` | object to a line that he has skipped or made up |
| `whisper pug` | put a slip into his head for later, three times a night |
| `again` | have him go back a line, which makes him sleepier |
| `think` | remember how the line should go |
| `hints` | have his slips pointed out, or not. They are until you've heard an ending |
| `ours`, `book` | read either version |
| `help`, `quit` | see these, or stop for tonight |

Dad can't understand every sentence. He listens for key words, so he may take a longer reply the
wrong way. Enter, `no!` and the right word always do what the table says.

At ten z's Dad is asleep, and you don't get to the end. Get him there with eight or nine, and he
stays with you. The story has eight endings, which depend on the slips that you keep.

Dad's memory is in `$XDG_STATE_HOME/bedtime`, or else `%LOCALAPPDATA%\bedtime` or
`~/.local/state/bedtime`. To start afresh, name another folder with `--save FOLDER`. `--seed N` makes
a night repeatable. If you replace or remove the memory during a game, that game stops with an error
when it next has something to save, and leaves the file as it finds it.

## Again!

`again` has Dad go back one line of your story and read it, and you can answer it in all the usual
ways. Enter takes him on to the following line, and another `again` takes him back one more. It only
counts as the whole reply, so `not again!` is an objection.

- Every line that he comes to, going back or on, makes him sleepier. So even if you correct
  everything, you can get him to stay, or overdo it and send him to sleep.
- On the first line, or while a slip is waiting, he only repeats the line, and nothing changes.
- He reads the lines that you've already heard just as they were agreed. His slips start again at the
  first line that's new tonight.

## Whispering

A whisper asks for one slip. It neither corrects the line that you've just heard nor lets it pass.

| Type | To |
|-|-|
| `whisper lamb` | have him say a story word |
| `whisper no scarf` | have him leave a line out |
| `whisper linda` | have him put a line in |
| `whisper` | see what's waiting in his ear, oldest first |

The book's lines are `food`, `light`, `scarf`, `please`, `mat` and `teeth`. His visitors from work
are `linda`, `printer`, `gary` and `bus`.

Dad takes three whispers a night, but none that's already agreed or waiting, and you can't whisper
the book back. A new word replaces any that's waiting for the same thing, as `stamp` does `lamb`.

When he next comes to the line where a whisper first matters, tonight or later, he makes that slip
for certain, and you correct it or keep it like any other. Until you do, it goes on waiting.
- A word or a visitor from work waits for its own workday.
- A word whose line is left out waits until that line is agreed again.
- A whisper for a line that he has already read tonight waits, even if you send him back over it.
- He makes one slip at most in a line, and none in a rereading. If several whispers fit a line, he
  takes the oldest, and the others wait.

## What's proved, and what's tested

The proofs are about how Dad answers a reply, and what he remembers. They don't rule out a crash, and
two things around them are only tested:
- That each line you type reaches him, and that his answer is then printed, whole.
- How he understands what you type: whether it's a correction, a whisper or a request such as
  `again`, and which words it asks for. The build does check `no`, `again` and each story word, typed
  alone in lower case, with or without a `!`.

Proved:
- **Letting a line pass.** Enter, or one of the ways to say yes in NOTES.md, lets a line pass and
  moves Dad on. Nothing else does, not even the end of the input, and nothing else changes the agreed
  version. Ignoring the capitals and end marks of a phrase such as "Why not?" is only tested.
- **Reading.** The opening, and each Enter that doesn't end the night, give Dad's line with his slip
  in it. `think` gives the agreed line.
- **Kept slips.** A kept slip sets its one word or line in the agreed version, and leaves the others
  alone. The story then has that line just as you heard it, and every earlier line as it was.
- **The plot.** The scenes are given every agreed word and line, apart from a snack or a light that
  Mabel no longer takes. What she pays the guard with, what keeps her warm and which ending she gets
  all follow from those, and use only what she has. She doesn't share a snack that she never packed,
  or that the guard has kept. The rest of the scenes' wording is only tested.
- **Corrections.** A correction is judged against the agreed version. A right one removes the slip,
  makes Dad less sleepy unless he's wide awake, and has him read the agreed line. Any other changes
  nothing.
  - A line that was read as agreed can't be corrected.
  - A swapped word is corrected exactly when you ask for the agreed word, and any other story word
    that you ask for is agreed too, or is Dad's slip.
  - A skipped or added line is never taken back if you ask for a story word that isn't agreed.
    Otherwise a correction with "no" in it always takes it back. The claims in src/objection.stet
    list which other key words do.
- **Whispers.** A whisper leaves the agreed version, Dad's place, his slip and his sleepiness alone.
  - It's accepted exactly when it isn't agreed, the book's or already waiting, and fewer than three
    have been accepted tonight. It's then the newest, and replaces only a word for the same thing.
  - Unless it's replaced, it waits until that same slip is kept or corrected, and no longer.
  - When Dad begins, or Enter takes him to a line that's new tonight, he makes the slip for the oldest
    whisper that first matters there and isn't from another workday. A line that he lands on by
    skipping, or reads in answer to a correction, gets no whispered slip, even if it's new to you.
- **Again.** `again` never keeps a slip or takes one back, and leaves the whispers waiting.
  - On the first line, or while a slip is waiting, Dad repeats the line with its slip, and nothing
    changes. Otherwise he goes back just one line, and reads it as agreed unless he dozes off.
  - Going back makes him just as much sleepier as going on from a line with no slip.
  - Once he has gone back, he makes no slip until he's past the furthest line that he had reached.
- **Sleep.** Dad never dozes off before the end unless you let a slip pass or send him back that
  night. A kept slip makes him sleepier. He dozes off exactly when he's ten z's sleepy, and stays
  exactly when he gets to the end with eight or nine. His farewell only tells you to correct him more
  if you let a slip pass that night.
- **Work.** His four workdays come in turn, and only today's brings a new word or visitor into the story.
- **Memory.** A night starts from the memory that was loaded. Before each answer is printed, the game
  saves any change to the agreed version, the count of nights, the endings heard or the waiting
  whispers. The save format loses none of that, and the clock plays no part. Finding the save folder
  and writing the file are only tested.
- **Somebody else's memory.** Every save asks Stet's library to replace the file only if it still has
  the bytes that this game last saved, or else loaded, or is still missing on a first night. No answer
  is printed until that has succeeded. The library's check is only tested, and it can't see another
  program's write in the instant between the check and the replacement. Two games take turns, so
  that can't happen between them.
- **An unreadable memory.** Dad remembers just what the file says, and only does without it if the
  system says that nothing is there. If loading fails, the program reports an error and exits with 1.
  Until it has succeeded, neither playing nor `ours` prints any story, and nothing is saved.
- **The book.** `book` always gives the same text, which is fixed when the program is built. As a
  command, it never loads Dad's memory.

Only tested:
- That every later mention uses the kept word, and that each scene's wording copes with it,
  including what kind of creature Mabel is. test/consequences.txt lists what each word and line
  brings with it, and several hundred versions are held to that. A detail that isn't on the list,
  in a line that has one that is, could still be wrong.
- That no later scene denies what the wagon did. The lines that he gets, and a dragon doesn't, are
  held word for word to a list. That those agree with the rest of the story was checked by reading.
- That no later scene forgets that the beast is afraid of the baboon. The lines that go on to speak of
  being afraid are held to a list in the same way.
- Which words name each skipped or added line.
- How much a correction wakes Dad.
- Which aside answers a whisper, including when it "may have to wait", and that a seeded night goes
  as it would have until Dad makes a whispered slip or goes back.
- That the book's text is the one in test/book.txt, and that `ours` prints the whole agreed story.
- The wording of Dad's answers and of the hints, the row of z's, the asides about his drooping with
  their lines to go, and how lines are wrapped.
- That Dad slips more as he tires, that his eye can stray back to the page, and that each ending can
  be reached.
- That tomorrow's game loads the file that tonight's wrote, including after a kill, on a full disk and
  beside a second game. That a game exits with 1 if its memory was changed or removed, and that the
  error names memory.json, as it does for an unreadable one.
- That a memory that lacks "nights", "agreed" or "endings" is unreadable, and that one from before
  whispers still opens.

Checked as the program runs: that a version has only words that Dad knows, each time that one is
loaded or changed, and that each whisper in his memory is a slip that he knows, and not the book's.

## The code

src/words.stet and src/version.stet say what can change, and src/story/ tells the story in any
version. A slip is any change that first shows on the line that Dad has reached (src/slips.stet), so
a new word only needs its row, its scenes and its phrases in test/consequences.txt. src/night.stet
and src/objection.stet have the rules, src/whisper.stet reads a whisper, and src/bedroom.stet has the
conversation.
