// These tests run the real main on a simulated machine.
import server/scenarios {
  CommandResult, HostProcess, becomes_true, main_host, read_file, run_command, start_command,
  write_file,
}

const book_bytes: [u8] = embed "../test/book.txt"
pub const printed_book: Text = book_bytes.utf8_lossy()
pub const save_file = "state/bedtime/memory.json"

pub fn at_home(scene: fn()) {
  scenarios.run(main, autostart: false, settings: ["XDG_STATE_HOME=state"], scene: scene)
}

// What's typed

pub fn enters(count: Int) -> Text { "\n".repeat(count) }

// Each reply comes after its number of Enters.
fn typing(replies: [(Int, Text)]) -> Text {
  replies.map(((count, reply)) => "{enters(count)}{reply}\n").join("")
}

// With this seed, Dad's first slip is "wagon", on the sixth line.
pub const wagon_night = "--seed 35"
pub const up_to_the_wagon: Text = enters(5)
pub const past_the_wagon: Text = enters(6)

// With seed 8, this corrects every slip, and stops on the line before "The end."
pub const up_to_goodnight: Text = typing([
  (13, "owl!"),
  (5, "boat!"),
  (2, "troll!"),
  (3, "mountain!"),
  (10, "dark!"),
  (9, "stars!"),
]) + enters(5)

// What's heard

// Plays a night. Returns what was printed from the story's first line on.
fn night_heard(seed: Int, typed: Str) -> Text {
  run = run_command("--seed {seed}", input: typed)
  expect run.exit_code == 0
  run.stdout.cut_text("Budge up.'\n\n").1 else panic("Dad never began")
}

// Plays a night and quits. Returns what was printed from the story's first line until then.
fn story_heard(seed: Int, typed: Str) -> Text {
  night_heard(seed, "{typed}quit\n").cut_text("\nYour eyes close first.").0
}

// A game that's left running

pub fn wait_for(game: HostProcess, text: Str) {
  expect becomes_true(1m, () => game.stdout().contains(text))
}

// Returns once Dad has printed `until`, which by default is in his first line.
pub fn start_game(arguments: Str, typed: Str = "", until: Str = "Once upon a time") -> HostProcess {
  game = start_command(arguments)
  game.type_text(typed)
  wait_for(game, until)
  game
}

pub fn kill_game(game: HostProcess) {
  game.signal(:kill)
  _ = game.wait_for_exit(1m)
}

// What's saved

// Each Str is the inside of a JSON list. With no `whispers`, it's a memory from before they came
// in.
pub fn memory_with(
  nights: Int = 1,
  swapped: Str = "",
  told: Str = "",
  endings: Str = "",
  whispers: Str? = none,
) -> Text {
  agreed = `{"swapped":[` + swapped + `],"told":[` + told + `]}`
  ear = if whispers is some(waiting) { `,"whispers":[` + waiting + "]" } else { "" }
  `{"nights":` + "{nights}" + `,"agreed":` + agreed + `,"endings":[` + endings + "]" + ear + "}"
}

pub const wagon_and_ramp = `["beast","wagon"],["light","ramp"]`

pub fn disk_contents() -> (Map<Text, List<u8>>, Map<Text, Bool>) {
  main_host().edit_disk(disk => (disk.files, disk.folders))
}

test "the book can be read without playing" with scenarios {
  at_home(() => {
    expect run_command("book") == CommandResult { stdout: printed_book }
    expect run_command("ours") == CommandResult { stdout: printed_book }
    expect run_command("--help").stdout.contains("usage")
    expect run_command("comic").exit_code == 2
  })
}

test "once a skip is corrected, Dad may slip on the line that he had jumped to" with scenarios {
  up_to_the_stamp = """
    Dad zzz.......  She took her little lamp, to light the way.
        (He has skipped the bit about Granny's scarf.)
    Dad zz........  'Oh, the bit about Granny's scarf. I was saving it for later.'
    Dad zz........  She put on the red scarf that Granny had knitted.
    Dad zzz.......  She took her little stamp, to light the way.
        (He said 'stamp'. It's supposed to be 'lamp'.)
    """
  corrected = """
    Dad zz........  'Mm? Yes, lamp. I was just checking that you were listening.'
    Dad zz........  She took her little lamp, to light the way.
    Dad zz........  Then off she scampered, following the scorch marks.
    """
  kept = "Dad zzz.......  Then off she scampered, following the scorch marks."
  (reply, answer, light): (Text, Text, Text) =
    each(("lamp!\n{enters(1)}", corrected, "lamp"), (enters(1), kept, "stamp"))
  at_home(() => {
    tonight = run_command("--seed 25", input: "{enters(8)}no!\n{enters(1)}{reply}quit\n")
    expect tonight.exit_code == 0
    expect tonight.stdout.contains("{up_to_the_stamp}\n{answer}\nYour eyes close first.")
    expect tonight.stdout.contains("It's 'stamp' now, and not 'lamp'.") == (light == "stamp")
    expect run_command("ours").stdout.contains("had knitted.\n  She took her little {light},")
  })
}

test "the wagon who rutted the lawn only has to take off his brake" with scenarios {
  (more_swapped, told): (Text, Text) = each(
    ("", ""),
    (`,["hero","moose"],["prize","spoon"],["peak","fountain"],["fear","shark"]`, `["bus",true]`),
  )
  at_home(() => {
    write_file(save_file, memory_with(2, wagon_and_ramp + more_swapped, told))
    ours = run_command("ours").stdout
    expect ours.contains("he had left wheel ruts all across the lawn.")
    expect ours.contains(
      "\n  Then Mabel had an idea. She laid her ramp on the doorstep, climbed aboard,"
        + "\n  and told him to take off his brake.\n  WHEEE!"
    )
  })
}

test "posting his fear leaves the beast with one more, if he has the baboon" with scenarios {
  with_baboon = """
    It's there to this day, so he had only one thing left to be afraid of, and he
      gladly gave back the baboon.
    """
  with_spoon = """
    It's there to this day, so he had nothing left to be afraid of, and he gladly
      gave back the spoon.
    """
  (swapped, outcome): (Text, Text) = each(
    (`["prize","baboon"],["light","stamp"],["fear","shark"]`, with_baboon),
    (`["prize","spoon"],["light","stamp"]`, with_spoon),
  )
  at_home(() => {
    write_file(save_file, memory_with(2, swapped))
    expect run_command("ours").stdout.contains("posted it to Australia.\n  {outcome}\n")
  })
}

test "a seeded night has its usual slips on the way to 'Downhill All the Way'" with scenarios {
  corrections: List<(Int, Text)> = [
    (5, "wagon!"),
    (8, "owl!"),
    (2, "no!"),
    (8, "mountain!"),
    (3, "bell!"),
    (9, "hug!"),
    (5, "song!"),
    (4, "no!"),
  ]
  typed = typing(corrections)
  at_home(() => {
    write_file(save_file, memory_with(nights: 2, swapped: wagon_and_ramp))
    tonight = run_command("--seed 1", input: typed + enters(4)).stdout
    hints = tonight.lines().filter_map(line => line.strip_prefix("    (He ")?.trim_suffix(")"))
    expect hints.join("\n") == """
      said 'dragon'. It's supposed to be 'wagon'.
      said 'towel'. It's supposed to be 'owl'.
      has skipped the bit about saying please.
      said 'fountain'. It's supposed to be 'mountain'.
      said 'shell'. It's supposed to be 'bell'.
      said 'promotion'. It's supposed to be 'hug'.
      said 'slideshow'. It's supposed to be 'song'.
      has skipped the bit about brushing teeth.
      """
    expect tonight.contains("The story goes just as it did before.")
    expect tonight.contains("Tonight's ending was 'Downhill All the Way'.")
    expect tonight.contains("""
      Dad zzzzz.....  Then Mabel had an idea. She laid her ramp on the doorstep,
                      climbed aboard, and told him to take off his brake.
      Dad zzzzz.....  WHEEE!
      """)
  })
}

test "the memory is in the first of the usual folders that's set" with scenarios {
  (settings, file): (List<Text>, Text) = each(
    (["XDG_STATE_HOME=state", "LOCALAPPDATA=local", "HOME=home"], save_file),
    (["LOCALAPPDATA=local", "HOME=home"], "local/bedtime/memory.json"),
    (["HOME=home"], "home/.local/state/bedtime/memory.json"),
  )
  scenarios.run(main, autostart: false, settings: settings, scene: () => {
    expect run_command(wagon_night, input: past_the_wagon).exit_code == 0
    expect (read_file(file) else "").contains("wagon")
  })
}

const home_to_lawn = """
  Dad z.........  She lived at the bottom of the garden, in an old boot.
  Dad z.........  It kept out the rain, and on cold nights she did up the laces.
  Dad zz........  Every evening she looked up and said goodnight to the moon.
  Dad zz........  But one evening the moon was gone, and the moths didn't know
                  where to go.
  Dad zz........  It had been stolen by a great green dragon.
  Dad zz........  Mabel could tell, because he had left scorch marks all across
                  the lawn.
  """

test "a whisper comes up tonight if its line is still to come, and otherwise tomorrow"
    with scenarios {
  at_home(() => {
    expect story_heard(1, "whisper wagon\n{enters(6)}whisper\n") == """
      Dad z.........  Once upon a time there was a small, brave mouse called Mabel.
          (You whisper 'wagon' in Dad's ear.)
      Dad z.........  She lived at the bottom of the garden, in an old boot.
      Dad z.........  It kept out the rain, and on cold nights she did up the laces.
      Dad zz........  Every evening she looked up and said goodnight to the moon.
      Dad zz........  But one evening the moon was gone, and the moths didn't know
                      where to go.
      Dad zz........  It had been stolen by a great green wagon.
          (He said 'wagon'. It's supposed to be 'dragon'.)
      Dad zz........  Mabel could tell, because he had left wheel ruts all across the
                      lawn.
          (There's nothing in Dad's ear.)
      """

    _ = story_heard(1, "Whisper: a MOOSE!\nwhisper audit\nwhisper sock\nwhisper pug\n")
    expect story_heard(1, "whisper\nwhisper mouse\nmouse!\nwhisper pug\nwhisper\n") == """
      Dad z.........  Once upon a time there was a small, brave moose called Mabel.
          (He said 'moose'. It's supposed to be 'mouse'.)
          (In Dad's ear: moose, audit, socks.)
          (That's how it goes already.)
      Dad z.........  'Mm? Yes, mouse. That's what I said.'
      Dad z.........  Once upon a time there was a small, brave mouse called Mabel.
          (You whisper 'pug' in Dad's ear.)
          (In Dad's ear: audit, socks, pug.)
      """
  })
}

test "a whispered skip is corrected, and the word that replaced another is kept" with scenarios {
  at_home(() => {
    write_file(save_file, memory_with(nights: 1))
    whispers = "whisper lamb\nwhisper no scarf\nwhisper stamp\nwhisper\n"
    expect story_heard(17, "{whispers}{enters(8)}no!\n{enters(2)}whisper\n") == """
      Dad z.........  Once upon a time there was a small, brave mouse called Mabel.
          (You whisper 'lamb' in Dad's ear.)
          (You whisper 'no scarf' in Dad's ear.)
          (You whisper 'stamp' in Dad's ear.)
          (In Dad's ear: no scarf, stamp.)
      {home_to_lawn}
      Dad zz........  She packed a cake, in case she got hungry.
      Dad zz........  She took her little lamp, to light the way.
          (He has skipped the bit about Granny's scarf.)
      Dad zz........  'Oh, the bit about Granny's scarf. I was saving it for later.'
      Dad zz........  She put on the red scarf that Granny had knitted.
      Dad zz........  She took her little stamp, to light the way.
          (He said 'stamp'. It's supposed to be 'lamp'.)
      Dad zz........  Then off she scampered, following the scorch marks.
          (There's nothing in Dad's ear.)
      """
  })
}

test "a whispered slip that's neither kept nor corrected is made again tomorrow" with scenarios {
  at_home(() => {
    write_file(save_file, memory_with(nights: 2))
    expect story_heard(187, "whisper no light\nwhisper lamb\n{enters(9)}") == """
      Dad z.........  Once upon a time there was a small, brave mouse called Mabel.
          (You whisper 'no light' in Dad's ear.)
          (You whisper 'lamb' in Dad's ear.)
      {home_to_lawn}
      Dad zz........  She packed a cake, in case she got hungry.
      Dad zz........  She put on the red scarf that Granny had knitted.
      Dad zzz.......  Then off she scampered, following the scorch marks.
          (He has skipped the bit about taking a light.)
      """

    expect story_heard(17, "whisper\n{enters(9)}no!\n{enters(1)}whisper\n") == """
      Dad z.........  Once upon a time there was a small, brave mouse called Mabel.
          (In Dad's ear: no light, lamb.)
      {home_to_lawn}
      Dad zz........  She packed a cake, in case she got hungry.
      Dad zz........  She put on the red scarf that Granny had knitted.
      Dad zzz.......  Then off she scampered, following the scorch marks.
          (He has skipped the bit about taking a light.)
      Dad zz........  'Oh, the bit about taking a light. I was saving it for later.'
      Dad zz........  She took her little lamp, to light the way.
      Dad zz........  Then off she scampered, following the scorch marks.
          (In Dad's ear: lamb.)
      """
  })
}

test "a whisper can turn a laptop into a lamb" with scenarios {
  at_home(() => {
    write_file(save_file, memory_with(nights: 3, swapped: `["light","laptop"]`))
    expect story_heard(17, "whisper lamb\n{enters(10)}") == """
      Dad z.........  Once upon a time there was a small, brave mouse called Mabel.
          (You whisper 'lamb' in Dad's ear.)
      {home_to_lawn}
      Dad zz........  She packed a cake, in case she got hungry.
      Dad zz........  She put on the red scarf that Granny had knitted.
      Dad zzz.......  She took her little lamb, to light the way.
          (He said 'lamb'. It's supposed to be 'laptop'.)
      Dad zzz.......  Then off she scampered, following the scorch marks.
      """
  })
}

test "whispers leave a skip waiting, and only bring in today's visitor" with scenarios {
  at_home(() => {
    write_file(save_file, memory_with(nights: 4))
    whispers = "whisper no linda\nwhisper Gary\nwhisper Linda\n"
    expect story_heard(1, "{enters(7)}{whispers}no!\n{enters(6)}no!\nwhisper\n") == """
      Dad z.........  Once upon a time there was a small, brave mouse called Mabel.
      {home_to_lawn}
      Dad zz........  She put on the red scarf that Granny had knitted.
          (He has skipped the bit about packing something to eat.)
          (That's how it goes already.)
          (You whisper 'gary' in Dad's ear. It may have to wait for another night.)
          (You whisper 'linda' in Dad's ear.)
      Dad zz........  'Oh, the bit about packing something to eat. I was saving it
                      for later.'
      Dad zz........  She packed a cake, in case she got hungry.
      Dad zz........  She put on the red scarf that Granny had knitted.
      Dad zz........  She took her little lamp, to light the way.
      Dad zz........  Then off she scampered, following the scorch marks.
      Dad zz........  They led her into the deep, deep forest.
      Dad zzz.......  The leaves whispered as she passed, and the path was soft with
                      moss.
      Dad zzz.......  Behind a tree stood Linda from Accounts, who said she had
                      better come too.
          (There isn't supposed to be a bit about Linda from Accounts.)
      Dad zz........  'What's Linda from Accounts doing here? Sorry. Go home.'
      Dad zz........  High up on the tallest tree sat a wise old owl.
          (In Dad's ear: gary.)
      """
  })
}

test "after 'leave her out', I'm told that Enter would let Linda pass" with scenarios {
  at_home(() => {
    expect story_heard(3, "whisper linda\n{enters(12)}leave her out\nno!\n").ends_with("""
          (There isn't supposed to be a bit about Linda from Accounts.)
      Dad zzz.......  'Mm-hm.'
          (Enter lets it pass. To object, say 'no!' or the right word. Or type help.)
      Dad zzz.......  'What's Linda from Accounts doing here? Sorry. Go home.'
      Dad zzz.......  High up on the tallest tree sat a wise old owl.
      """)
    expect run_command("").stdout.contains("night 2\n\nPress Enter to listen, or type help.\n")
  })
}

test "with hints off, the aside after 'Mm-hm.' doesn't give a slip away" with scenarios {
  at_home(() => {
    expect story_heard(9, "hints\nI love you Dad\nmouse!\nI love you Dad\n").ends_with("""
          (Hints are off.)
      Dad z.........  Once upon a time there was a small, brave moose called Mabel.
      Dad z.........  'Mm-hm.'
          (Enter lets it pass. To object, say 'no!' or the right word. Or type help.)
      Dad z.........  'Mm? Yes, mouse. That's what I said.'
      Dad z.........  Once upon a time there was a small, brave mouse called Mabel.
      Dad z.........  'Mm-hm.'
          (Enter lets it pass. To object, say 'no!' or the right word. Or type help.)
      """)
  })
}

test "on the first line Dad only repeats himself, and 'not again!' is an objection" with scenarios {
  at_home(() => {
    expect story_heard(3, "again\nAgain.\nnot again!\n") == """
      Dad z.........  Once upon a time there was a small, brave mouse called Mabel.
      Dad z.........  Once upon a time there was a small, brave mouse called Mabel.
      Dad z.........  Once upon a time there was a small, brave mouse called Mabel.
      Dad z.........  'That IS how it goes. I could read it in my sleep.'
      """
  })
}

test "the line that Dad goes back to can be answered like any other" with scenarios {
  at_home(() => {
    expect story_heard(35, "{enters(3)}AGAIN!\nthink\nno!\n") == """
      Dad z.........  Once upon a time there was a small, brave mouse called Mabel.
      Dad z.........  She lived at the bottom of the garden, in an old boot.
      Dad z.........  It kept out the rain, and on cold nights she did up the laces.
      Dad zz........  Every evening she looked up and said goodnight to the moon.
      Dad zz........  It kept out the rain, and on cold nights she did up the laces.
          (It goes: It kept out the rain, and on cold nights she did up the laces.)
      Dad zz........  'That IS how it goes. I could read it in my sleep.'
      """
  })
}

test "Dad only goes back from a slip once it has been corrected" with scenarios {
  at_home(() => {
    expect story_heard(35, "{enters(5)}again!\ndragon!\nagain\n").ends_with("""
      Dad zz........  It had been stolen by a great green wagon.
          (He said 'wagon'. It's supposed to be 'dragon'.)
      Dad zz........  It had been stolen by a great green wagon.
          (He said 'wagon'. It's supposed to be 'dragon'.)
      Dad z.........  'Mm? Yes, dragon. That's what I said.'
      Dad z.........  It had been stolen by a great green dragon.
      Dad zz........  But one evening the moon was gone, and the moths didn't know
                      where to go.
      """)
    expect run_command("ours").stdout == printed_book
  })
}

test "with hints off, Dad repeats an added line without one" with scenarios {
  at_home(() => {
    expect story_heard(155, "{enters(13)}hints\nagain\nagain\n").ends_with("""
          (There isn't supposed to be a bit about Linda from Accounts.)
          (Hints are off.)
      Dad zzz.......  Behind a tree stood Linda from Accounts, who said she had
                      better come too.
      Dad zzz.......  Behind a tree stood Linda from Accounts, who said she had
                      better come too.
      Dad zzz.......  Behind a tree stood Linda from Accounts, who said she had
                      better come too.
      """)
    expect run_command("ours").stdout == printed_book
  })
}

test "Dad droops on the way back, with the lines to go counted from there" with scenarios {
  typed = typing([
    (7, "cake!"),
    (2, "no!"),
    (2, "forest!"),
    (2, "no!"),
    (2, "no!"),
    (2, "stream!"),
    (1, "boat!"),
    (2, "troll!"),
    (12, "again"),
    (0, "again"),
  ])
  at_home(() => {
    expect story_heard(35, typed + enters(2)).ends_with("""
      Dad zzz.......  A big, round tear rolled down the wagon's mudguard.
          (Dad yawns so widely that you can see his fillings. 17 lines to go.)
      Dad zzzz......  'Please,' said Mabel, remembering the owl, 'may we have our
                      moon back?'
      Dad zzzz......  He tried to breathe fire, but being a wagon, he could only
                      squeak one wheel.
      Dad zzzz......  'Please,' said Mabel, remembering the owl, 'may we have our
                      moon back?'
      Dad zzzz......  A big, round tear rolled down the wagon's mudguard.
      """)
  })
}

const back_and_on: Text = "again\n{enters(1)}"

test "a child who corrects everything can get Dad to stay" with scenarios {
  at_home(() => {
    tonight = run_command("--seed 8", input: up_to_goodnight + back_and_on.repeat(3) + enters(1))
    expect tonight.exit_code == 0
    expect tonight.stdout.ends_with("""
      Dad zzzzzz....  She pulled the blanket up to her chin.
      Dad zzzzzzz...  'Goodnight, moon,' she said. 'Goodnight, dragon.'
      Dad zzzzzzz...  She pulled the blanket up to her chin.
      Dad zzzzzzz...  'Goodnight, moon,' she said. 'Goodnight, dragon.'
      Dad zzzzzzz...  She pulled the blanket up to her chin.
      Dad zzzzzzz...  'Goodnight, moon,' she said. 'Goodnight, dragon.'
      Dad zzzzzzz...  She pulled the blanket up to her chin.
          (Dad lies down beside you, just to rest his back. 1 line to go.)
      Dad zzzzzzzz..  'Goodnight, moon,' she said. 'Goodnight, dragon.'
      Dad zzzzzzzz..  The end.

      Dad closes the book, and then his eyes. By the time that Mum looks in, you are
      both fast asleep, and she puts the blanket over the pair of you. That's exactly
      how it goes.

      The story goes just as it did before.

      Tonight's ending was 'The Night Light'. You have heard 1 of the 8.
      What if Mabel had brought no light at all?

      """)
  })
}

test "a child who overdoes it sends Dad to sleep" with scenarios {
  at_home(() => {
    tonight = run_command("--seed 8", input: up_to_goodnight + back_and_on.repeat(9))
    expect tonight.exit_code == 0
    expect tonight.stdout.ends_with("""
          (Dad lies down beside you, just to rest his back. 1 line to go.)
      Dad zzzzzzzz..  'Goodnight, moon,' she said. 'Goodnight, dragon.'
      Dad zzzzzzzz..  She pulled the blanket up to her chin.
      Dad zzzzzzzz..  'Goodnight, moon,' she said. 'Goodnight, dragon.'
      Dad zzzzzzzz..  She pulled the blanket up to her chin.
      Dad zzzzzzzz..  'Goodnight, moon,' she said. 'Goodnight, dragon.'
      Dad zzzzzzzz..  She pulled the blanket up to her chin.
          (The book is sinking towards Dad's face. He won't last much longer. 1 line
          to go.)
      Dad zzzzzzzzz.  'Goodnight, moon,' she said. 'Goodnight, dragon.'
      Dad zzzzzzzzz.  She pulled the blanket up to her chin.
      Dad zzzzzzzzz.  'Goodnight, moon,' she said. 'Goodnight, dragon.'
      Dad zzzzzzzzz.  She pulled the blanket up to her chin.
      Dad zzzzzzzzz.  'Goodnight, moon,' she said. 'Goodnight, dragon.'
      Dad zzzzzzzzz.  She pulled the blanket up to her chin.
      Dad zzzzzzzzzz  'And then... the... mmf.'

      The book lands on Dad's face, and he begins to snore. He never got to 'The
      end'. Tomorrow you had better not send him back so often.

      The story goes just as it did before.

      """)
  })
}

test "only a slip that was let pass tonight has me told to correct him more" with scenarios {
  (earlier_slips, first_reply, advice): (Text, Text, Text) = each(
    (`["beast","wagon"]`, "mouse!\n", "not send him back so often"),
    ("", "", "correct him a little more"),
  )
  at_home(() => {
    if earlier_slips != "" {
      write_file(save_file, memory_with(nights: 4, swapped: earlier_slips))
    }

    typed = "{first_reply}{enters(1)}boot!\n" + back_and_on.repeat(27)
    tonight = run_command("--seed 9", input: typed)
    expect tonight.exit_code == 0
    expect tonight.stdout.contains("""
      Dad zzzzzzzzzz  'And then... the... mmf.'

      The book lands on Dad's face, and he begins to snore. He never got to 'The
      end'. Tomorrow you had better {advice}.

      """)
  })
}

test "a request, a set phrase and a story word each allow their own marks" with scenarios {
  says_yes = "...ok\nOK…\nwhy not?\nkeep it!\ny\n"
  says_no_such_thing = "ok?\n!\n...why not\n"
  at_home(() => {
    expect night_heard(35, says_yes + says_no_such_thing + "flagon\ndragon2\ngoodnight.\n") == """
      Dad z.........  Once upon a time there was a small, brave mouse called Mabel.
      Dad z.........  She lived at the bottom of the garden, in an old boot.
      Dad z.........  It kept out the rain, and on cold nights she did up the laces.
      Dad zz........  Every evening she looked up and said goodnight to the moon.
      Dad zz........  But one evening the moon was gone, and the moths didn't know
                      where to go.
      Dad zz........  It had been stolen by a great green wagon.
          (He said 'wagon'. It's supposed to be 'dragon'.)
      Dad zz........  'Mm-hm.'
          (Enter lets it pass. To object, say 'no!' or the right word. Or type help.)
      Dad zz........  'Mm-hm.'
          (Enter lets it pass. To object, say 'no!' or the right word. Or type help.)
      Dad zz........  'Mm? How does it go, then?'
          (Tell him, or think, or let it pass.)
      Dad zz........  'No... that's not how we tell it, either.'
      Dad z.........  'Mm? Yes, dragon. That's what I said.'
      Dad z.........  It had been stolen by a great green dragon.
      Your eyes close first. Dad tiptoes out, and treads on a brick.

      The story goes just as it did before.

      """
  })
}

test "a whisper needs a line's own name, where an objection only has to point at it"
    with scenarios {
  typed = typing([
    (0, "whisper pug2"),
    (0, "whisper 2 pug"),
    (0, "whisper no granny"),
    (0, "the whisper: no scarf"),
    (8, "the mat"),
    (0, "Granny?!"),
    (0, "whisper"),
    (0, "q"),
  ])
  at_home(() => {
    expect night_heard(3, typed) == """
      Dad z.........  Once upon a time there was a small, brave mouse called Mabel.
          (Dad doesn't catch that. Try 'whisper pug' or 'whisper no scarf'.)
          (Dad doesn't catch that. Try 'whisper pug' or 'whisper no scarf'.)
          (Dad doesn't catch that. Try 'whisper pug' or 'whisper no scarf'.)
          (You whisper 'no scarf' in Dad's ear.)
      Dad z.........  She lived at the bottom of the garden, in an old boot.
      Dad z.........  It kept out the rain, and on cold nights she did up the laces.
      Dad zz........  Every evening she looked up and said goodnight to the budget.
          (He said 'budget'. It's supposed to be 'moon'.)
      Dad zz........  But one evening the budget was gone, and nobody could afford
                      Thursday.
      Dad zz........  It had been stolen by a great green dragon.
      Dad zz........  Mabel could tell, because he had left scorch marks all across
                      the lawn.
      Dad zz........  She packed a snake, in case she got hungry.
          (He said 'snake'. It's supposed to be 'cake'.)
      Dad zzz.......  She took her little lamp, to light the way.
          (He has skipped the bit about Granny's scarf.)
      Dad zzz.......  'Mm-hm.'
          (Enter lets it pass. To object, say 'no!' or the right word. Or type help.)
      Dad zz........  'Oh, the bit about Granny's scarf. I was saving it for later.'
      Dad zz........  She put on the red scarf that Granny had knitted.
          (There's nothing in Dad's ear.)
      Your eyes close first. Dad tiptoes out, and treads on a brick.

      This is how it goes from now on:
        - It's 'budget' now, and not 'moon'.
        - It's 'snake' now, and not 'cake'.

      """
  })
}

test "when Dad's eye strays to the book's word, only the agreed one corrects him" with scenarios {
  saved = memory_with(nights: 2, swapped: `["hero","moose"],["gift","slug"]`, told: `["gary",true]`)
  at_home(() => {
    write_file(save_file, saved)
    tonight = run_command("--seed 16", input: "grouse\nmoose!\nexit\n")
    expect tonight.exit_code == 0
    expect tonight.stdout == """
      THAT'S NOT HOW IT GOES: night 3

      Press Enter to listen, or type help.

      Dad has been in meetings since nine, and Gary from Sales was in all of them.
      'Mabel and the Dragon, again? The one with the slug and Gary from Sales? All
      right. Budge up.'

          (Dad's eye strays to what's printed on the page.)
      Dad z.........  Once upon a time there was a small, brave mouse called Mabel.
          (He said 'mouse'. It's supposed to be 'moose'.)
      Dad z.........  'No... that's not how we tell it, either.'
      Dad z.........  'Quite right, moose. They've printed it wrong.'
      Dad z.........  Once upon a time there was a small, brave moose called Mabel.
      Your eyes close first. Dad tiptoes out, and treads on a brick.

      The story goes just as it did before.

      """
  })
}

test "with an ending heard, hints are off until I ask, and '?' brings the help" with scenarios {
  at_home(() => {
    write_file(save_file, memory_with(nights: 4, endings: `"lodger"`))
    expect night_heard(3, typing([(3, "think"), (0, "moon!"), (0, "hint"), (0, "?")])) == """
      Dad z.........  Once upon a time there was a small, brave mouse called Mabel.
      Dad z.........  She lived at the bottom of the garden, in an old boot.
      Dad z.........  It kept out the rain, and on cold nights she did up the laces.
      Dad zz........  Every evening she looked up and said goodnight to the budget.
          (It goes: Every evening she looked up and said goodnight to the moon.)
      Dad z.........  'Did I say budget? Sorry, moon. Long day.'
      Dad z.........  Every evening she looked up and said goodnight to the moon.
          (Hints are on.)
      Dad z.........  Every evening she looked up and said goodnight to the moon.
      Dad reads a line at a time, and gets sleepier as he goes. After each line:

        Enter        let it pass. If he slipped, that's how it goes from now on
        dragon!      give him the right word, which wakes him a little
        no!          object to a line that he has skipped, or made up
        whisper pug  put a slip into his head for later, three times a night
        again        have him go back a line, which makes him sleepier
        think        remember how this line is supposed to go
        hints        have his slips pointed out, or stop having them pointed out
        ours, book   read the version agreed so far, or the original
        help, quit   see this again, or stop for tonight

      At ten z's he's asleep. Get him to the end with eight or nine, and he'll stay.

      Dad z.........  Every evening she looked up and said goodnight to the moon.
      Your eyes close first. Dad tiptoes out, and treads on a brick.

      The story goes just as it did before.

      """
  })
}

test "'ours' leaves out a slip that's waiting, and Dad then reads it again" with scenarios {
  the_moose = """
    Dad z.........  Once upon a time there was a small, brave moose called Mabel.
        (He said 'moose'. It's supposed to be 'mouse'.)
    """
  at_home(() => {
    expect story_heard(9, "ours\n") == "{the_moose}\n{printed_book}\n{the_moose}"
  })
}

const every_visitor_bytes: [u8] = embed "../test/every_visitor.txt"

test "the story copes with every visitor at once" with scenarios {
  swapped = `["hoard","receipts"],["fear","audit"],["snack","stapler"],["guide","towel"]`
  told = `["linda",true],["printer",true],["gary",true],["bus",true],["mat",false],["advice",false]`
  at_home(() => {
    write_file(save_file, memory_with(9, swapped, told))
    expect run_command("ours") == CommandResult { stdout: every_visitor_bytes.utf8_lossy() }
  })
}

test "once the last ending has been heard, there's no hint of another" with scenarios {
  the_others = `"lodger","shepherd","all_clear","airmail","last_bus","downhill","refund"`
  at_home(() => {
    write_file(save_file, memory_with(nights: 4, endings: the_others))
    expect night_heard(8, up_to_goodnight + enters(1)).ends_with("""
      Dad zzzzzzz...  'Goodnight, moon,' she said. 'Goodnight, dragon.'
      Dad zzzzzzz...  The end.

      Dad shuts the book and kisses the top of your head. He's awake enough to go and
      do a few emails. If you had let him drift a little more, he might have stayed.

      The story goes just as it did before.

      Tonight's ending was 'The Night Light'. You have heard 8 of the 8.

      """)
  })
}
