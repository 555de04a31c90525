// How Dad answers a correction or a request.
import server/scenarios { run_command, write_file }
import /src/main {
  at_home, enters, memory_with, night_heard, printed_book, save_file, story_heard, typing,
}

test "a request, a set phrase and a story word each allow their own marks" with scenarios {
  says_yes = "...ok\nOK…\nwhy not?\nkeep it!\ny\n"
  says_no_such_thing = "ok?\n!\n...why not\n"
  at_home(() => {
    expect night_heard(35, says_yes + says_no_such_thing + "flagon\ndragon2\ngoodnight.\n") == """
      Dad z.........  Once upon a time there was a small, brave mouse called Mabel.
      Dad z.........  She lived at the bottom of the garden, in an old boot.
      Dad z.........  It kept out the rain, and on cold nights she did up the laces.
      Dad zz........  Every evening she looked up and said goodnight to the moon.
      Dad zz........  But one evening the moon was gone, and the moths didn't know
                      where to go.
      Dad zz........  It had been stolen by a great green wagon.
          (He said 'wagon'. It's supposed to be 'dragon'.)
      Dad zz........  'Mm-hm.'
          (Enter lets it pass. To object, say 'no!' or the right word. Or type help.)
      Dad zz........  'Mm-hm.'
          (Enter lets it pass. To object, say 'no!' or the right word. Or type help.)
      Dad zz........  'Mm? How does it go, then?'
          (Tell him, or think, or let it pass.)
      Dad zz........  'No... that's not how we tell it, either.'
      Dad z.........  'Mm? Yes, dragon. That's what I said.'
      Dad z.........  It had been stolen by a great green dragon.
      Your eyes close first. Dad tiptoes out, and treads on a brick.

      The story goes just as it did before.

      """
  })
}

test "when Dad's eye strays to the book's word, only the agreed one corrects him" with scenarios {
  saved = memory_with(nights: 2, swapped: `["hero","moose"],["gift","slug"]`, told: `["gary",true]`)
  at_home(() => {
    write_file(save_file, saved)
    tonight = run_command("--seed 16", input: "grouse\nmoose!\nexit\n")
    expect tonight.exit_code == 0
    expect tonight.stdout == """
      THAT'S NOT HOW IT GOES: night 3

      Press Enter to listen, or type help.

      Dad has been in meetings since nine, and Gary from Sales was in all of them.
      'Mabel and the Dragon, again? The one with the slug and Gary from Sales? All
      right. Budge up.'

          (Dad's eye strays to what's printed on the page.)
      Dad z.........  Once upon a time there was a small, brave mouse called Mabel.
          (He said 'mouse'. It's supposed to be 'moose'.)
      Dad z.........  'No... that's not how we tell it, either.'
      Dad z.........  'Quite right, moose. They've printed it wrong.'
      Dad z.........  Once upon a time there was a small, brave moose called Mabel.
      Your eyes close first. Dad tiptoes out, and treads on a brick.

      The story goes just as it did before.

      """
  })
}

test "once a skip is corrected, Dad may slip on the line that he had jumped to" with scenarios {
  up_to_the_stamp = """
    Dad zzz.......  She took her little lamp, to light the way.
        (He has skipped the bit about Granny's scarf.)
    Dad zz........  'Oh, the bit about Granny's scarf. I was saving it for later.'
    Dad zz........  She put on the red scarf that Granny had knitted.
    Dad zzz.......  She took her little stamp, to light the way.
        (He said 'stamp'. It's supposed to be 'lamp'.)
    """
  corrected = """
    Dad zz........  'Mm? Yes, lamp. I was just checking that you were listening.'
    Dad zz........  She took her little lamp, to light the way.
    Dad zz........  Then off she scampered, following the scorch marks.
    """
  kept = "Dad zzz.......  Then off she scampered, following the scorch marks."
  (reply, answer, light): (Text, Text, Text) =
    each(("lamp!\n{enters(1)}", corrected, "lamp"), (enters(1), kept, "stamp"))
  at_home(() => {
    tonight = run_command("--seed 25", input: "{enters(8)}no!\n{enters(1)}{reply}quit\n")
    expect tonight.exit_code == 0
    expect tonight.stdout.contains("{up_to_the_stamp}\n{answer}\nYour eyes close first.")
    expect tonight.stdout.contains("It's 'stamp' now, and not 'lamp'.") == (light == "stamp")
    expect run_command("ours").stdout.contains("had knitted.\n  She took her little {light},")
  })
}

test "after 'leave her out', I'm told that Enter would let Linda pass" with scenarios {
  at_home(() => {
    expect story_heard(3, "whisper linda\n{enters(12)}leave her out\nno!\n").ends_with("""
          (There isn't supposed to be a bit about Linda from Accounts.)
      Dad zzz.......  'Mm-hm.'
          (Enter lets it pass. To object, say 'no!' or the right word. Or type help.)
      Dad zzz.......  'What's Linda from Accounts doing here? Sorry. Go home.'
      Dad zzz.......  High up on the tallest tree sat a wise old owl.
      """)
    expect run_command("").stdout.contains("night 2\n\nPress Enter to listen, or type help.\n")
  })
}

test "with hints off, the aside after 'Mm-hm.' doesn't give a slip away" with scenarios {
  at_home(() => {
    expect story_heard(9, "hints\nI love you Dad\nmouse!\nI love you Dad\n").ends_with("""
          (Hints are off.)
      Dad z.........  Once upon a time there was a small, brave moose called Mabel.
      Dad z.........  'Mm-hm.'
          (Enter lets it pass. To object, say 'no!' or the right word. Or type help.)
      Dad z.........  'Mm? Yes, mouse. That's what I said.'
      Dad z.........  Once upon a time there was a small, brave mouse called Mabel.
      Dad z.........  'Mm-hm.'
          (Enter lets it pass. To object, say 'no!' or the right word. Or type help.)
      """)
  })
}

test "with an ending heard, hints are off until I ask, and '?' brings the help" with scenarios {
  at_home(() => {
    write_file(save_file, memory_with(nights: 4, endings: `"lodger"`))
    expect night_heard(3, typing([(3, "think"), (0, "moon!"), (0, "hint"), (0, "?")])) == """
      Dad z.........  Once upon a time there was a small, brave mouse called Mabel.
      Dad z.........  She lived at the bottom of the garden, in an old boot.
      Dad z.........  It kept out the rain, and on cold nights she did up the laces.
      Dad zz........  Every evening she looked up and said goodnight to the budget.
          (It goes: Every evening she looked up and said goodnight to the moon.)
      Dad z.........  'Did I say budget? Sorry, moon. Long day.'
      Dad z.........  Every evening she looked up and said goodnight to the moon.
          (Hints are on.)
      Dad z.........  Every evening she looked up and said goodnight to the moon.
      Dad reads a line at a time, and gets sleepier as he goes. After each line:

        Enter        let it pass. If he slipped, that's how it goes from now on
        dragon!      give him the right word, which wakes him a little
        no!          object to a line that he has skipped, or made up
        whisper pug  put a slip into his head for later, three times a night
        again        have him go back a line, which makes him sleepier
        think        remember how this line is supposed to go
        hints        have his slips pointed out, or stop having them pointed out
        ours, book   read the version agreed so far, or the original
        help, quit   see this again, or stop for tonight

      At ten z's he's asleep. Get him to the end with eight or nine, and he'll stay.

      Dad z.........  Every evening she looked up and said goodnight to the moon.
      Your eyes close first. Dad tiptoes out, and treads on a brick.

      The story goes just as it did before.

      """
  })
}

test "'ours' leaves out a slip that's waiting, and Dad then reads it again" with scenarios {
  the_moose = """
    Dad z.........  Once upon a time there was a small, brave moose called Mabel.
        (He said 'moose'. It's supposed to be 'mouse'.)
    """
  at_home(() => {
    expect story_heard(9, "ours\n") == "{the_moose}\n{printed_book}\n{the_moose}"
  })
}
