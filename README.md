# That's Not How It Goes

This is a game for the terminal, in which you're a child who knows the bedtime story by heart. Dad
is reading *Mabel and the Dragon*, and he's falling asleep. He swaps words, skips lines and lets his
workday wander into the forest. Correct him, and he wakes a little. Let a slip pass, and the rest of
the story has to cope with it, tonight and from now on.

This example plays a first night in a new folder. It presses Enter six times, which lets a wagon
into the story, and then objects too late and quits.

    stet build
    printf '%s\n' '' '' '' '' '' '' "no, it's a dragon!" quit |
      tmp/main --save "$(mktemp -d)" --seed 35 | tail -n 9

It prints this:

    Dad zz........  It had been stolen by a great green wagon.
        (He said 'wagon'. It's supposed to be 'dragon'.)
    Dad zz........  Mabel could tell, because he had left wheel ruts all across the
                    lawn.
    Dad zz........  'You mean the wagon. It's always been the wagon.'
    Your eyes close first. Dad tiptoes out, and treads on a brick.

    This is how it goes from now on:
      - It's 'wagon' now, and not 'dragon'.

## Playing

Run `tmp/main` for tonight's story, and run it again for tomorrow's. `tmp/main ours` prints the
version that you've agreed so far, and `tmp/main book` prints the original. Dad reads a line at a
time, and waits for your reply.

| After a line, type | To |
|-|-|
| nothing, just Enter | let it pass |
| the right word, as in `dragon!` | correct a word |
| `no!` | object to a line that he has skipped or made up |
| `whisper pug` | put a slip into his head for later, three times a night |
| `again` | have him go back a line, which makes him sleepier |
| `think` | remember how the line should go |
| `hints` | have his slips pointed out, or not. They are until you've heard an ending |
| `ours`, `book` | read either version |
| `help`, `quit` | see these, or stop for tonight |

Dad can't understand every sentence. He listens for key words, so he may take a longer reply the
wrong way. Enter, `no!` and the right word always do what the table says.

He makes one slip at most in a line, and none when he rereads it after a correction. He has four
kinds of workday, in turn, and only today's can bring something new into the story.

At ten z's Dad is asleep, and you don't get to the end. Get him there with eight or nine, and he
stays with you. The story has eight endings, which depend on the slips that you keep.

### Again!

`again` has Dad go back one line of your story and read it, and you can answer it in all the usual
ways. Enter takes him on to the following line, and another `again` takes him back one more. It only
counts as the whole reply, so `not again!` is an objection.

- Every line that he comes to, going back or on, makes him sleepier. So even if you correct
  everything, you can get him to stay, or overdo it and send him to sleep.
- On the first line, or while a slip is waiting, he only repeats the line, and nothing changes.
- He reads the lines that you've already heard just as they were agreed. His slips start again at
  the first line that's new tonight.

### Whispering

A whisper asks for one slip. It neither corrects the line that you've just heard nor lets it pass.

| Type | To |
|-|-|
| `whisper lamb` | have him say a story word |
| `whisper no scarf` | have him leave a line out |
| `whisper linda` | have him put a line in |
| `whisper` | see what's waiting in his ear, oldest first |

The book's lines are `food`, `light`, `scarf`, `please`, `mat` and `teeth`. His visitors from work
are `linda`, `printer`, `gary` and `bus`.

Dad takes three whispers a night, but none that's already agreed or waiting, and you can't whisper
the book back. A new word replaces any that's waiting for the same thing, as `stamp` does `lamb`.

When he next comes to the line where a whisper first matters, tonight or later, he makes that slip
for certain, and you correct it or keep it like any other. Until you do, it goes on waiting.
- A word or a visitor from work waits for its own workday.
- A word whose line is left out waits until that line is agreed again.
- A whisper for a line that he has already read tonight waits, even if you send him back over it.
- If several whispers fit a line, he takes the oldest, and the others wait.

### Dad's memory

Dad's memory is the file memory.json in `$XDG_STATE_HOME/bedtime`, or else `%LOCALAPPDATA%\bedtime`
or `~/.local/state/bedtime`. To start afresh, name another folder with `--save FOLDER`. With `--seed
N`, the same memory and replies give the same night. A whisper makes no difference to that night
until he makes its slip, and nor does `again` until he goes back.

If you replace or remove the memory during a game, that game stops with an error when it next has
something to save, and leaves the file as it finds it. There's one limit: another program's write in
the instant between that check and the save is lost. Two games take turns, so it can't happen
between them.

## What's proved, and what's tested

The proofs cover how Dad answers a reply once he has understood it, and what he remembers. They
don't rule out a crash. `stet prove --list-claims` gives them in full, and these are the main ones:
- **Slips.** Only Enter, or a way to say yes in NOTES.md, lets a line pass, and nothing else changes
  your story. A kept slip sets its one word or line, just as you heard it, and alters no earlier
  line.
- **The plot.** The toll that Mabel pays, what keeps her warm and which ending she gets are chosen
  only from what your story gave her.
- **Corrections.** They're judged against the agreed version. Asking for just the agreed word takes
  a swap back, a plain "no" does the same for a skipped or added line, and a wrong correction
  changes nothing.
- **Whispers and `again`.** Neither keeps a slip or takes one back. A whisper waits until it's kept,
  corrected or replaced. Dad makes the oldest that fits when he begins, or Enter brings him to a new
  line, but not on a line that he skips to or reads after a correction.
- **Sleep.** He only dozes off if you let a slip pass or send him back that night.
- **Memory.** A night starts from the memory that was loaded. Each change is saved before it's
  answered, in a format that loses nothing. Every save asks for the check above, and nothing is
  saved if the memory couldn't be loaded.
- **The book.** `book` always gives the same text, and as a command it never loads the memory.

These are only tested:
- **Understanding.** Tests check that each line reaches Dad, what he takes it to mean, which words
  name a line, and which capitals and marks he ignores. The build also checks `no`, `again` and each
  story word, typed alone in lower case, with or without a `!`.
- **The story's wording.** Tests hold the book to test/book.txt, and several hundred versions to the
  list in test/consequences.txt. A detail that isn't on that list could still be wrong. The wagon's
  own lines, and those about fear after the baboon, are held to lists that were checked by reading.
- **The bedroom's wording.** Tests check Dad's answers, the asides and the z's, and that each
  answer, and `ours`, is printed whole and wrapped to fit.
- **The balance.** Tests check how much a correction wakes him, that he slips more as he tires, that
  his eye can stray, that each ending can be reached, and that a seed works as described.
- **The file.** Tests check finding, writing and reloading it, including after a kill, on a full
  disk and beside a second game. They also cover the check before a save, which Stet's library
  makes, the error messages, and which old or damaged memories open.

The program checks as it runs that a version has only words that Dad knows, and that each whisper in
his memory is a slip that he knows, and not the book's.

## The code

| In src/ | Its job |
|-|-|
| main.stet | It reads the command line, and runs the loop that reads, saves and prints. |
| bedroom.stet | It runs the conversation, a reply at a time. |
| reply.stet | It works out what a reply means, and has each shape in which one is read. |
| whisper.stet, objection.stet | They find the slip in a whisper, and judge an objection. |
| night.stet, slips.stet | They have the rules of a night, and choose Dad's slips. |
| patter.stet, layout.stet | They have the bedroom's wording, and wrap lines to fit. |
| words.stet, version.stet | They say which words and lines can change, and what each is called. |
| story/ | It tells the story in any version. |
| memory.stet | It loads and saves Dad's memory. |

A slip is any change that first shows on the line that Dad has reached, so a new word only needs its
row, its scenes and its phrases in test/consequences.txt.

A module's tests are in it or beside it, and share src/helpers.tests. Those in src/end_to_end/ run
the whole program on a simulated machine, with the helpers in src/main.tests, and test/run.sh tries
the built one. To check a change, run `stet prove --thorough` and then `stet test --thorough
--scripts`.
