// Sending Dad back with "again", and how sleepy that makes him.
import server/scenarios { run_command, write_file }
import /src/main {
  at_home, enters, memory_with, printed_book, save_file, story_heard, typing, up_to_goodnight,
}

test "on the first line Dad only repeats himself, and 'not again!' is an objection" with scenarios {
  at_home(() => {
    expect story_heard(3, "again\nAgain.\nnot again!\n") == """
      Dad z.........  Once upon a time there was a small, brave mouse called Mabel.
      Dad z.........  Once upon a time there was a small, brave mouse called Mabel.
      Dad z.........  Once upon a time there was a small, brave mouse called Mabel.
      Dad z.........  'That IS how it goes. I could read it in my sleep.'
      """
  })
}

test "the line that Dad goes back to can be answered like any other" with scenarios {
  at_home(() => {
    expect story_heard(35, "{enters(3)}AGAIN!\nthink\nno!\n") == """
      Dad z.........  Once upon a time there was a small, brave mouse called Mabel.
      Dad z.........  She lived at the bottom of the garden, in an old boot.
      Dad z.........  It kept out the rain, and on cold nights she did up the laces.
      Dad zz........  Every evening she looked up and said goodnight to the moon.
      Dad zz........  It kept out the rain, and on cold nights she did up the laces.
          (It goes: It kept out the rain, and on cold nights she did up the laces.)
      Dad zz........  'That IS how it goes. I could read it in my sleep.'
      """
  })
}

test "Dad only goes back from a slip once it has been corrected" with scenarios {
  at_home(() => {
    expect story_heard(35, "{enters(5)}again!\ndragon!\nagain\n").ends_with("""
      Dad zz........  It had been stolen by a great green wagon.
          (He said 'wagon'. It's supposed to be 'dragon'.)
      Dad zz........  It had been stolen by a great green wagon.
          (He said 'wagon'. It's supposed to be 'dragon'.)
      Dad z.........  'Mm? Yes, dragon. That's what I said.'
      Dad z.........  It had been stolen by a great green dragon.
      Dad zz........  But one evening the moon was gone, and the moths didn't know
                      where to go.
      """)
    expect run_command("ours").stdout == printed_book
  })
}

test "with hints off, Dad repeats an added line without one" with scenarios {
  at_home(() => {
    expect story_heard(155, "{enters(13)}hints\nagain\nagain\n").ends_with("""
          (There isn't supposed to be a bit about Linda from Accounts.)
          (Hints are off.)
      Dad zzz.......  Behind a tree stood Linda from Accounts, who said she had
                      better come too.
      Dad zzz.......  Behind a tree stood Linda from Accounts, who said she had
                      better come too.
      Dad zzz.......  Behind a tree stood Linda from Accounts, who said she had
                      better come too.
      """)
    expect run_command("ours").stdout == printed_book
  })
}

test "Dad droops on the way back, with the lines to go counted from there" with scenarios {
  typed = typing([
    (7, "cake!"),
    (2, "no!"),
    (2, "forest!"),
    (2, "no!"),
    (2, "no!"),
    (2, "stream!"),
    (1, "boat!"),
    (2, "troll!"),
    (12, "again"),
    (0, "again"),
  ])
  at_home(() => {
    expect story_heard(35, typed + enters(2)).ends_with("""
      Dad zzz.......  A big, round tear rolled down the wagon's mudguard.
          (Dad yawns so widely that you can see his fillings. 17 lines to go.)
      Dad zzzz......  'Please,' said Mabel, remembering the owl, 'may we have our
                      moon back?'
      Dad zzzz......  He tried to breathe fire, but being a wagon, he could only
                      squeak one wheel.
      Dad zzzz......  'Please,' said Mabel, remembering the owl, 'may we have our
                      moon back?'
      Dad zzzz......  A big, round tear rolled down the wagon's mudguard.
      """)
  })
}

const back_and_on: Text = "again\n{enters(1)}"

test "a child who corrects everything can get Dad to stay" with scenarios {
  at_home(() => {
    tonight = run_command("--seed 8", input: up_to_goodnight + back_and_on.repeat(3) + enters(1))
    expect tonight.exit_code == 0
    expect tonight.stdout.ends_with("""
      Dad zzzzzz....  She pulled the blanket up to her chin.
      Dad zzzzzzz...  'Goodnight, moon,' she said. 'Goodnight, dragon.'
      Dad zzzzzzz...  She pulled the blanket up to her chin.
      Dad zzzzzzz...  'Goodnight, moon,' she said. 'Goodnight, dragon.'
      Dad zzzzzzz...  She pulled the blanket up to her chin.
      Dad zzzzzzz...  'Goodnight, moon,' she said. 'Goodnight, dragon.'
      Dad zzzzzzz...  She pulled the blanket up to her chin.
          (Dad lies down beside you, just to rest his back. 1 line to go.)
      Dad zzzzzzzz..  'Goodnight, moon,' she said. 'Goodnight, dragon.'
      Dad zzzzzzzz..  The end.

      Dad closes the book, and then his eyes. By the time that Mum looks in, you are
      both fast asleep, and she puts the blanket over the pair of you. That's exactly
      how it goes.

      The story goes just as it did before.

      Tonight's ending was 'The Night Light'. You have heard 1 of the 8.
      What if Mabel had brought no light at all?

      """)
  })
}

test "a child who overdoes it sends Dad to sleep" with scenarios {
  at_home(() => {
    tonight = run_command("--seed 8", input: up_to_goodnight + back_and_on.repeat(9))
    expect tonight.exit_code == 0
    expect tonight.stdout.ends_with("""
          (Dad lies down beside you, just to rest his back. 1 line to go.)
      Dad zzzzzzzz..  'Goodnight, moon,' she said. 'Goodnight, dragon.'
      Dad zzzzzzzz..  She pulled the blanket up to her chin.
      Dad zzzzzzzz..  'Goodnight, moon,' she said. 'Goodnight, dragon.'
      Dad zzzzzzzz..  She pulled the blanket up to her chin.
      Dad zzzzzzzz..  'Goodnight, moon,' she said. 'Goodnight, dragon.'
      Dad zzzzzzzz..  She pulled the blanket up to her chin.
          (The book is sinking towards Dad's face. He won't last much longer. 1 line
          to go.)
      Dad zzzzzzzzz.  'Goodnight, moon,' she said. 'Goodnight, dragon.'
      Dad zzzzzzzzz.  She pulled the blanket up to her chin.
      Dad zzzzzzzzz.  'Goodnight, moon,' she said. 'Goodnight, dragon.'
      Dad zzzzzzzzz.  She pulled the blanket up to her chin.
      Dad zzzzzzzzz.  'Goodnight, moon,' she said. 'Goodnight, dragon.'
      Dad zzzzzzzzz.  She pulled the blanket up to her chin.
      Dad zzzzzzzzzz  'And then... the... mmf.'

      The book lands on Dad's face, and he begins to snore. He never got to 'The
      end'. Tomorrow you had better not send him back so often.

      The story goes just as it did before.

      """)
  })
}

test "only a slip that was let pass tonight has me told to correct him more" with scenarios {
  (earlier_slips, first_reply, advice): (Text, Text, Text) = each(
    (`["beast","wagon"]`, "mouse!\n", "not send him back so often"),
    ("", "", "correct him a little more"),
  )
  at_home(() => {
    if earlier_slips != "" {
      write_file(save_file, memory_with(nights: 4, swapped: earlier_slips))
    }

    typed = "{first_reply}{enters(1)}boot!\n" + back_and_on.repeat(27)
    tonight = run_command("--seed 9", input: typed)
    expect tonight.exit_code == 0
    expect tonight.stdout.contains("""
      Dad zzzzzzzzzz  'And then... the... mmf.'

      The book lands on Dad's face, and he begins to snore. He never got to 'The
      end'. Tomorrow you had better {advice}.

      """)
  })
}
