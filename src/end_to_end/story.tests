// The story's wording and its endings, as the program prints them.
import server/scenarios { CommandResult, run_command, write_file }
import /src/main {
  at_home, enters, memory_with, night_heard, save_file, typing, up_to_goodnight, wagon_and_ramp,
}

test "the wagon who rutted the lawn only has to take off his brake" with scenarios {
  (more_swapped, told): (Text, Text) = each(
    ("", ""),
    (`,["hero","moose"],["prize","spoon"],["peak","fountain"],["fear","shark"]`, `["bus",true]`),
  )
  at_home(() => {
    write_file(save_file, memory_with(2, wagon_and_ramp + more_swapped, told))
    ours = run_command("ours").stdout
    expect ours.contains("he had left wheel ruts all across the lawn.")
    expect ours.contains(
      "\n  Then Mabel had an idea. She laid her ramp on the doorstep, climbed aboard,"
        + "\n  and told him to take off his brake.\n  WHEEE!"
    )
  })
}

test "posting his fear leaves the beast with one more, if he has the baboon" with scenarios {
  with_baboon = """
    It's there to this day, so he had only one thing left to be afraid of, and he
      gladly gave back the baboon.
    """
  with_spoon = """
    It's there to this day, so he had nothing left to be afraid of, and he gladly
      gave back the spoon.
    """
  (swapped, outcome): (Text, Text) = each(
    (`["prize","baboon"],["light","stamp"],["fear","shark"]`, with_baboon),
    (`["prize","spoon"],["light","stamp"]`, with_spoon),
  )
  at_home(() => {
    write_file(save_file, memory_with(2, swapped))
    expect run_command("ours").stdout.contains("posted it to Australia.\n  {outcome}\n")
  })
}

const every_visitor_bytes: [u8] = embed "../../test/every_visitor.txt"

test "the story copes with every visitor at once" with scenarios {
  swapped = `["hoard","receipts"],["fear","audit"],["snack","stapler"],["guide","towel"]`
  told = `["linda",true],["printer",true],["gary",true],["bus",true],["mat",false],["advice",false]`
  at_home(() => {
    write_file(save_file, memory_with(9, swapped, told))
    expect run_command("ours") == CommandResult { stdout: every_visitor_bytes.utf8_lossy() }
  })
}

test "a seeded night has its usual slips on the way to 'Downhill All the Way'" with scenarios {
  corrections: List<(Int, Text)> = [
    (5, "wagon!"),
    (8, "owl!"),
    (2, "no!"),
    (8, "mountain!"),
    (3, "bell!"),
    (9, "hug!"),
    (5, "song!"),
    (4, "no!"),
  ]
  typed = typing(corrections)
  at_home(() => {
    write_file(save_file, memory_with(nights: 2, swapped: wagon_and_ramp))
    tonight = run_command("--seed 1", input: typed + enters(4)).stdout
    hints = tonight.lines().filter_map(line => line.strip_prefix("    (He ")?.trim_suffix(")"))
    expect hints.join("\n") == """
      said 'dragon'. It's supposed to be 'wagon'.
      said 'towel'. It's supposed to be 'owl'.
      has skipped the bit about saying please.
      said 'fountain'. It's supposed to be 'mountain'.
      said 'shell'. It's supposed to be 'bell'.
      said 'promotion'. It's supposed to be 'hug'.
      said 'slideshow'. It's supposed to be 'song'.
      has skipped the bit about brushing teeth.
      """
    expect tonight.contains("The story goes just as it did before.")
    expect tonight.contains("Tonight's ending was 'Downhill All the Way'.")
    expect tonight.contains("""
      Dad zzzzz.....  Then Mabel had an idea. She laid her ramp on the doorstep,
                      climbed aboard, and told him to take off his brake.
      Dad zzzzz.....  WHEEE!
      """)
  })
}

test "once the last ending has been heard, there's no hint of another" with scenarios {
  the_others = `"lodger","shepherd","all_clear","airmail","last_bus","downhill","refund"`
  at_home(() => {
    write_file(save_file, memory_with(nights: 4, endings: the_others))
    expect night_heard(8, up_to_goodnight + enters(1)).ends_with("""
      Dad zzzzzzz...  'Goodnight, moon,' she said. 'Goodnight, dragon.'
      Dad zzzzzzz...  The end.

      Dad shuts the book and kisses the top of your head. He's awake enough to go and
      do a few emails. If you had let him drift a little more, he might have stayed.

      The story goes just as it did before.

      Tonight's ending was 'The Night Light'. You have heard 8 of the 8.

      """)
  })
}
