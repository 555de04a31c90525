// These tests run the real main on a simulated machine.
import server/scenarios {
  CommandResult, HostProcess, becomes_true, main_host, read_file, run_command, start_command,
  write_file,
}

const book_bytes: [u8] = embed "../test/book.txt"
pub const printed_book: Text = book_bytes.utf8_lossy()
pub const save_file = "state/bedtime/memory.json"

pub fn at_home(scene: fn()) {
  scenarios.run(main, autostart: false, settings: ["XDG_STATE_HOME=state"], scene: scene)
}

// What's typed

pub fn enters(count: Int) -> Text { "\n".repeat(count) }

// Each reply comes after its number of Enters.
pub fn typing(replies: [(Int, Text)]) -> Text {
  replies.map(((count, reply)) => "{enters(count)}{reply}\n").join("")
}

// With this seed, Dad's first slip is "wagon", on the sixth line.
pub const wagon_night = "--seed 35"
pub const up_to_the_wagon: Text = enters(5)
pub const past_the_wagon: Text = enters(6)

// With seed 8, this corrects every slip, and stops on the line before "The end."
pub const up_to_goodnight: Text = typing([
  (13, "owl!"),
  (5, "boat!"),
  (2, "troll!"),
  (3, "mountain!"),
  (10, "dark!"),
  (9, "stars!"),
]) + enters(5)

// What's heard

// Plays a night. Returns what was printed from the story's first line on.
pub fn night_heard(seed: Int, typed: Str) -> Text {
  run = run_command("--seed {seed}", input: typed)
  expect run.exit_code == 0
  run.stdout.cut_text("Budge up.'\n\n").1 else panic("Dad never began")
}

// Plays a night and quits. Returns what was printed from the story's first line until then.
pub fn story_heard(seed: Int, typed: Str) -> Text {
  night_heard(seed, "{typed}quit\n").cut_text("\nYour eyes close first.").0
}

// A game that's left running

pub fn wait_for(game: HostProcess, text: Str) {
  expect becomes_true(1m, () => game.stdout().contains(text))
}

// Returns once Dad has printed `until`, which by default is in his first line.
pub fn start_game(arguments: Str, typed: Str = "", until: Str = "Once upon a time") -> HostProcess {
  game = start_command(arguments)
  game.type_text(typed)
  wait_for(game, until)
  game
}

pub fn kill_game(game: HostProcess) {
  game.signal(:kill)
  _ = game.wait_for_exit(1m)
}

// What's saved

// Each Str is the inside of a JSON list. With no `whispers`, it's a memory from before they came
// in.
pub fn memory_with(
  nights: Int = 1,
  swapped: Str = "",
  told: Str = "",
  endings: Str = "",
  whispers: Str? = none,
) -> Text {
  agreed = `{"swapped":[` + swapped + `],"told":[` + told + `]}`
  ear = if whispers is some(waiting) { `,"whispers":[` + waiting + "]" } else { "" }
  `{"nights":` + "{nights}" + `,"agreed":` + agreed + `,"endings":[` + endings + "]" + ear + "}"
}

pub const wagon_and_ramp = `["beast","wagon"],["light","ramp"]`

pub fn disk_contents() -> (Map<Text, List<u8>>, Map<Text, Bool>) {
  main_host().edit_disk(disk => (disk.files, disk.folders))
}

test "the book can be read without playing" with scenarios {
  at_home(() => {
    expect run_command("book") == CommandResult { stdout: printed_book }
    expect run_command("ours") == CommandResult { stdout: printed_book }
    expect run_command("--help").stdout.contains("usage")
    expect run_command("comic").exit_code == 2
  })
}

test "once a skip is corrected, Dad may slip on the line that he had jumped to" with scenarios {
  up_to_the_stamp = """
    Dad zzz.......  She took her little lamp, to light the way.
        (He has skipped the bit about Granny's scarf.)
    Dad zz........  'Oh, the bit about Granny's scarf. I was saving it for later.'
    Dad zz........  She put on the red scarf that Granny had knitted.
    Dad zzz.......  She took her little stamp, to light the way.
        (He said 'stamp'. It's supposed to be 'lamp'.)
    """
  corrected = """
    Dad zz........  'Mm? Yes, lamp. I was just checking that you were listening.'
    Dad zz........  She took her little lamp, to light the way.
    Dad zz........  Then off she scampered, following the scorch marks.
    """
  kept = "Dad zzz.......  Then off she scampered, following the scorch marks."
  (reply, answer, light): (Text, Text, Text) =
    each(("lamp!\n{enters(1)}", corrected, "lamp"), (enters(1), kept, "stamp"))
  at_home(() => {
    tonight = run_command("--seed 25", input: "{enters(8)}no!\n{enters(1)}{reply}quit\n")
    expect tonight.exit_code == 0
    expect tonight.stdout.contains("{up_to_the_stamp}\n{answer}\nYour eyes close first.")
    expect tonight.stdout.contains("It's 'stamp' now, and not 'lamp'.") == (light == "stamp")
    expect run_command("ours").stdout.contains("had knitted.\n  She took her little {light},")
  })
}

test "the wagon who rutted the lawn only has to take off his brake" with scenarios {
  (more_swapped, told): (Text, Text) = each(
    ("", ""),
    (`,["hero","moose"],["prize","spoon"],["peak","fountain"],["fear","shark"]`, `["bus",true]`),
  )
  at_home(() => {
    write_file(save_file, memory_with(2, wagon_and_ramp + more_swapped, told))
    ours = run_command("ours").stdout
    expect ours.contains("he had left wheel ruts all across the lawn.")
    expect ours.contains(
      "\n  Then Mabel had an idea. She laid her ramp on the doorstep, climbed aboard,"
        + "\n  and told him to take off his brake.\n  WHEEE!"
    )
  })
}

test "posting his fear leaves the beast with one more, if he has the baboon" with scenarios {
  with_baboon = """
    It's there to this day, so he had only one thing left to be afraid of, and he
      gladly gave back the baboon.
    """
  with_spoon = """
    It's there to this day, so he had nothing left to be afraid of, and he gladly
      gave back the spoon.
    """
  (swapped, outcome): (Text, Text) = each(
    (`["prize","baboon"],["light","stamp"],["fear","shark"]`, with_baboon),
    (`["prize","spoon"],["light","stamp"]`, with_spoon),
  )
  at_home(() => {
    write_file(save_file, memory_with(2, swapped))
    expect run_command("ours").stdout.contains("posted it to Australia.\n  {outcome}\n")
  })
}

test "a seeded night has its usual slips on the way to 'Downhill All the Way'" with scenarios {
  corrections: List<(Int, Text)> = [
    (5, "wagon!"),
    (8, "owl!"),
    (2, "no!"),
    (8, "mountain!"),
    (3, "bell!"),
    (9, "hug!"),
    (5, "song!"),
    (4, "no!"),
  ]
  typed = typing(corrections)
  at_home(() => {
    write_file(save_file, memory_with(nights: 2, swapped: wagon_and_ramp))
    tonight = run_command("--seed 1", input: typed + enters(4)).stdout
    hints = tonight.lines().filter_map(line => line.strip_prefix("    (He ")?.trim_suffix(")"))
    expect hints.join("\n") == """
      said 'dragon'. It's supposed to be 'wagon'.
      said 'towel'. It's supposed to be 'owl'.
      has skipped the bit about saying please.
      said 'fountain'. It's supposed to be 'mountain'.
      said 'shell'. It's supposed to be 'bell'.
      said 'promotion'. It's supposed to be 'hug'.
      said 'slideshow'. It's supposed to be 'song'.
      has skipped the bit about brushing teeth.
      """
    expect tonight.contains("The story goes just as it did before.")
    expect tonight.contains("Tonight's ending was 'Downhill All the Way'.")
    expect tonight.contains("""
      Dad zzzzz.....  Then Mabel had an idea. She laid her ramp on the doorstep,
                      climbed aboard, and told him to take off his brake.
      Dad zzzzz.....  WHEEE!
      """)
  })
}

test "the memory is in the first of the usual folders that's set" with scenarios {
  (settings, file): (List<Text>, Text) = each(
    (["XDG_STATE_HOME=state", "LOCALAPPDATA=local", "HOME=home"], save_file),
    (["LOCALAPPDATA=local", "HOME=home"], "local/bedtime/memory.json"),
    (["HOME=home"], "home/.local/state/bedtime/memory.json"),
  )
  scenarios.run(main, autostart: false, settings: settings, scene: () => {
    expect run_command(wagon_night, input: past_the_wagon).exit_code == 0
    expect (read_file(file) else "").contains("wagon")
  })
}

test "after 'leave her out', I'm told that Enter would let Linda pass" with scenarios {
  at_home(() => {
    expect story_heard(3, "whisper linda\n{enters(12)}leave her out\nno!\n").ends_with("""
          (There isn't supposed to be a bit about Linda from Accounts.)
      Dad zzz.......  'Mm-hm.'
          (Enter lets it pass. To object, say 'no!' or the right word. Or type help.)
      Dad zzz.......  'What's Linda from Accounts doing here? Sorry. Go home.'
      Dad zzz.......  High up on the tallest tree sat a wise old owl.
      """)
    expect run_command("").stdout.contains("night 2\n\nPress Enter to listen, or type help.\n")
  })
}

test "with hints off, the aside after 'Mm-hm.' doesn't give a slip away" with scenarios {
  at_home(() => {
    expect story_heard(9, "hints\nI love you Dad\nmouse!\nI love you Dad\n").ends_with("""
          (Hints are off.)
      Dad z.........  Once upon a time there was a small, brave moose called Mabel.
      Dad z.........  'Mm-hm.'
          (Enter lets it pass. To object, say 'no!' or the right word. Or type help.)
      Dad z.........  'Mm? Yes, mouse. That's what I said.'
      Dad z.........  Once upon a time there was a small, brave mouse called Mabel.
      Dad z.........  'Mm-hm.'
          (Enter lets it pass. To object, say 'no!' or the right word. Or type help.)
      """)
  })
}

test "a request, a set phrase and a story word each allow their own marks" with scenarios {
  says_yes = "...ok\nOK…\nwhy not?\nkeep it!\ny\n"
  says_no_such_thing = "ok?\n!\n...why not\n"
  at_home(() => {
    expect night_heard(35, says_yes + says_no_such_thing + "flagon\ndragon2\ngoodnight.\n") == """
      Dad z.........  Once upon a time there was a small, brave mouse called Mabel.
      Dad z.........  She lived at the bottom of the garden, in an old boot.
      Dad z.........  It kept out the rain, and on cold nights she did up the laces.
      Dad zz........  Every evening she looked up and said goodnight to the moon.
      Dad zz........  But one evening the moon was gone, and the moths didn't know
                      where to go.
      Dad zz........  It had been stolen by a great green wagon.
          (He said 'wagon'. It's supposed to be 'dragon'.)
      Dad zz........  'Mm-hm.'
          (Enter lets it pass. To object, say 'no!' or the right word. Or type help.)
      Dad zz........  'Mm-hm.'
          (Enter lets it pass. To object, say 'no!' or the right word. Or type help.)
      Dad zz........  'Mm? How does it go, then?'
          (Tell him, or think, or let it pass.)
      Dad zz........  'No... that's not how we tell it, either.'
      Dad z.........  'Mm? Yes, dragon. That's what I said.'
      Dad z.........  It had been stolen by a great green dragon.
      Your eyes close first. Dad tiptoes out, and treads on a brick.

      The story goes just as it did before.

      """
  })
}

test "when Dad's eye strays to the book's word, only the agreed one corrects him" with scenarios {
  saved = memory_with(nights: 2, swapped: `["hero","moose"],["gift","slug"]`, told: `["gary",true]`)
  at_home(() => {
    write_file(save_file, saved)
    tonight = run_command("--seed 16", input: "grouse\nmoose!\nexit\n")
    expect tonight.exit_code == 0
    expect tonight.stdout == """
      THAT'S NOT HOW IT GOES: night 3

      Press Enter to listen, or type help.

      Dad has been in meetings since nine, and Gary from Sales was in all of them.
      'Mabel and the Dragon, again? The one with the slug and Gary from Sales? All
      right. Budge up.'

          (Dad's eye strays to what's printed on the page.)
      Dad z.........  Once upon a time there was a small, brave mouse called Mabel.
          (He said 'mouse'. It's supposed to be 'moose'.)
      Dad z.........  'No... that's not how we tell it, either.'
      Dad z.........  'Quite right, moose. They've printed it wrong.'
      Dad z.........  Once upon a time there was a small, brave moose called Mabel.
      Your eyes close first. Dad tiptoes out, and treads on a brick.

      The story goes just as it did before.

      """
  })
}

test "with an ending heard, hints are off until I ask, and '?' brings the help" with scenarios {
  at_home(() => {
    write_file(save_file, memory_with(nights: 4, endings: `"lodger"`))
    expect night_heard(3, typing([(3, "think"), (0, "moon!"), (0, "hint"), (0, "?")])) == """
      Dad z.........  Once upon a time there was a small, brave mouse called Mabel.
      Dad z.........  She lived at the bottom of the garden, in an old boot.
      Dad z.........  It kept out the rain, and on cold nights she did up the laces.
      Dad zz........  Every evening she looked up and said goodnight to the budget.
          (It goes: Every evening she looked up and said goodnight to the moon.)
      Dad z.........  'Did I say budget? Sorry, moon. Long day.'
      Dad z.........  Every evening she looked up and said goodnight to the moon.
          (Hints are on.)
      Dad z.........  Every evening she looked up and said goodnight to the moon.
      Dad reads a line at a time, and gets sleepier as he goes. After each line:

        Enter        let it pass. If he slipped, that's how it goes from now on
        dragon!      give him the right word, which wakes him a little
        no!          object to a line that he has skipped, or made up
        whisper pug  put a slip into his head for later, three times a night
        again        have him go back a line, which makes him sleepier
        think        remember how this line is supposed to go
        hints        have his slips pointed out, or stop having them pointed out
        ours, book   read the version agreed so far, or the original
        help, quit   see this again, or stop for tonight

      At ten z's he's asleep. Get him to the end with eight or nine, and he'll stay.

      Dad z.........  Every evening she looked up and said goodnight to the moon.
      Your eyes close first. Dad tiptoes out, and treads on a brick.

      The story goes just as it did before.

      """
  })
}

test "'ours' leaves out a slip that's waiting, and Dad then reads it again" with scenarios {
  the_moose = """
    Dad z.........  Once upon a time there was a small, brave moose called Mabel.
        (He said 'moose'. It's supposed to be 'mouse'.)
    """
  at_home(() => {
    expect story_heard(9, "ours\n") == "{the_moose}\n{printed_book}\n{the_moose}"
  })
}

const every_visitor_bytes: [u8] = embed "../test/every_visitor.txt"

test "the story copes with every visitor at once" with scenarios {
  swapped = `["hoard","receipts"],["fear","audit"],["snack","stapler"],["guide","towel"]`
  told = `["linda",true],["printer",true],["gary",true],["bus",true],["mat",false],["advice",false]`
  at_home(() => {
    write_file(save_file, memory_with(9, swapped, told))
    expect run_command("ours") == CommandResult { stdout: every_visitor_bytes.utf8_lossy() }
  })
}

test "once the last ending has been heard, there's no hint of another" with scenarios {
  the_others = `"lodger","shepherd","all_clear","airmail","last_bus","downhill","refund"`
  at_home(() => {
    write_file(save_file, memory_with(nights: 4, endings: the_others))
    expect night_heard(8, up_to_goodnight + enters(1)).ends_with("""
      Dad zzzzzzz...  'Goodnight, moon,' she said. 'Goodnight, dragon.'
      Dad zzzzzzz...  The end.

      Dad shuts the book and kisses the top of your head. He's awake enough to go and
      do a few emails. If you had let him drift a little more, he might have stayed.

      The story goes just as it did before.

      Tonight's ending was 'The Night Light'. You have heard 8 of the 8.

      """)
  })
}
