# That's Not How It Goes

Dad is reading *Mabel and the Dragon*, and he's falling asleep. He swaps words, skips lines and lets
his workday wander into the forest. Correct him, and he wakes a little. Let a slip pass, and the rest
of the story has to cope with it, tonight and from now on.

    Dad zz........  It had been stolen by a great green wagon.
        (He said 'wagon'. It's supposed to be 'dragon'.)

    Dad zz........  Mabel could tell, because he had left wheel ruts all across the
                    lawn.
    no, it's a dragon!
    Dad zz........  'You mean the wagon. It's always been the wagon.'

## Playing

    stet build
    tmp/main         # tonight's story. Run it again for tomorrow's
    tmp/main ours    # prints the version that you've agreed so far
    tmp/main book    # prints the original

| After a line, type | To |
|-|-|
| nothing, just Enter | let it pass |
| the right word, as in `dragon!` | correct a word |
| `no!` | object to a line that he has skipped or made up |
| `think` | remember how the line should go |
| `hints` | have his slips pointed out, or not. They are until you've heard an ending |
| `ours`, `book` | read either version |
| `help`, `quit` | see these, or stop for tonight |

Dad can't understand every sentence. He listens for key words, so he may take a longer reply the
wrong way. Enter, `no!` and the right word always do what the table says.

At ten z's Dad is asleep, and you don't get to the end. Get him there with eight or nine, and he
stays with you. The story has eight endings, which depend on the slips that you keep.

Dad's memory is in `$XDG_STATE_HOME/bedtime`, or else `%LOCALAPPDATA%\bedtime` or
`~/.local/state/bedtime`. To start afresh, name another folder with `--save FOLDER`. `--seed N` makes
a night repeatable.

## What's proved, and what's tested

Proved, for calls that return:
- A kept slip sets its one word or line in the agreed version, and leaves the others alone. The
  story then has that line just as you heard it, and every earlier line as it was.
- Nothing changes the agreed version except a reply that Dad takes as letting a slip pass.
- A line that was read as agreed can't be corrected. A swapped word is corrected exactly when you ask
  for the agreed word, and for no story word that's neither agreed nor Dad's slip.
- A skipped or added line is taken back by any objection in which Dad finds the word "no", unless
  he finds that it asks for a story word that isn't agreed.
- A right correction removes the slip, and wakes Dad a little unless he's wide awake. A wrong one
  changes nothing.
- Dad's memory decodes to what was encoded, and a night starts from the memory that it's given.
- `book` at bedtime always prints the same text, which is fixed when the program is built.

Only tested:
- That every later mention uses the kept word, and that later scenes and endings cope with it,
  including what kind of creature Mabel is.
- Working out what you meant from what you typed, and judging other objections to skipped or added
  lines.
- That the book's text is the one in test/book.txt.
- That Dad slips more as he tires, and that each ending can be reached.
- Saving and loading the file, including after a kill, on a full disk and beside a second game.

A saved memory is checked for words that Dad doesn't know each time that it's loaded.

## The code

src/words.stet and src/version.stet say what can change, and src/story/ tells the story in any
version. A slip is any change that first shows on the line that Dad has reached (src/slips.stet), so
a new word only needs its row and its scenes. src/night.stet and src/objection.stet have the rules,
and src/bedroom.stet the conversation.
