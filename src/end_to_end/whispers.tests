// Whispers, and when Dad makes the slips that they ask for.
import server/scenarios { write_file }
import /src/main { at_home, enters, memory_with, night_heard, save_file, story_heard, typing }

const home_to_lawn = """
  Dad z.........  She lived at the bottom of the garden, in an old boot.
  Dad z.........  It kept out the rain, and on cold nights she did up the laces.
  Dad zz........  Every evening she looked up and said goodnight to the moon.
  Dad zz........  But one evening the moon was gone, and the moths didn't know
                  where to go.
  Dad zz........  It had been stolen by a great green dragon.
  Dad zz........  Mabel could tell, because he had left scorch marks all across
                  the lawn.
  """

test "a whisper needs a line's own name, where an objection only has to point at it"
    with scenarios {
  typed = typing([
    (0, "whisper pug2"),
    (0, "whisper 2 pug"),
    (0, "whisper no granny"),
    (0, "the whisper: no scarf"),
    (8, "the mat"),
    (0, "Granny?!"),
    (0, "whisper"),
    (0, "q"),
  ])
  at_home(() => {
    expect night_heard(3, typed) == """
      Dad z.........  Once upon a time there was a small, brave mouse called Mabel.
          (Dad doesn't catch that. Try 'whisper pug' or 'whisper no scarf'.)
          (Dad doesn't catch that. Try 'whisper pug' or 'whisper no scarf'.)
          (Dad doesn't catch that. Try 'whisper pug' or 'whisper no scarf'.)
          (You whisper 'no scarf' in Dad's ear.)
      Dad z.........  She lived at the bottom of the garden, in an old boot.
      Dad z.........  It kept out the rain, and on cold nights she did up the laces.
      Dad zz........  Every evening she looked up and said goodnight to the budget.
          (He said 'budget'. It's supposed to be 'moon'.)
      Dad zz........  But one evening the budget was gone, and nobody could afford
                      Thursday.
      Dad zz........  It had been stolen by a great green dragon.
      Dad zz........  Mabel could tell, because he had left scorch marks all across
                      the lawn.
      Dad zz........  She packed a snake, in case she got hungry.
          (He said 'snake'. It's supposed to be 'cake'.)
      Dad zzz.......  She took her little lamp, to light the way.
          (He has skipped the bit about Granny's scarf.)
      Dad zzz.......  'Mm-hm.'
          (Enter lets it pass. To object, say 'no!' or the right word. Or type help.)
      Dad zz........  'Oh, the bit about Granny's scarf. I was saving it for later.'
      Dad zz........  She put on the red scarf that Granny had knitted.
          (There's nothing in Dad's ear.)
      Your eyes close first. Dad tiptoes out, and treads on a brick.

      This is how it goes from now on:
        - It's 'budget' now, and not 'moon'.
        - It's 'snake' now, and not 'cake'.

      """
  })
}

test "a whisper comes up tonight if its line is still to come, and otherwise tomorrow"
    with scenarios {
  at_home(() => {
    expect story_heard(1, "whisper wagon\n{enters(6)}whisper\n") == """
      Dad z.........  Once upon a time there was a small, brave mouse called Mabel.
          (You whisper 'wagon' in Dad's ear.)
      Dad z.........  She lived at the bottom of the garden, in an old boot.
      Dad z.........  It kept out the rain, and on cold nights she did up the laces.
      Dad zz........  Every evening she looked up and said goodnight to the moon.
      Dad zz........  But one evening the moon was gone, and the moths didn't know
                      where to go.
      Dad zz........  It had been stolen by a great green wagon.
          (He said 'wagon'. It's supposed to be 'dragon'.)
      Dad zz........  Mabel could tell, because he had left wheel ruts all across the
                      lawn.
          (There's nothing in Dad's ear.)
      """

    _ = story_heard(1, "Whisper: a MOOSE!\nwhisper audit\nwhisper sock\nwhisper pug\n")
    expect story_heard(1, "whisper\nwhisper mouse\nmouse!\nwhisper pug\nwhisper\n") == """
      Dad z.........  Once upon a time there was a small, brave moose called Mabel.
          (He said 'moose'. It's supposed to be 'mouse'.)
          (In Dad's ear: moose, audit, socks.)
          (That's how it goes already.)
      Dad z.........  'Mm? Yes, mouse. That's what I said.'
      Dad z.........  Once upon a time there was a small, brave mouse called Mabel.
          (You whisper 'pug' in Dad's ear.)
          (In Dad's ear: audit, socks, pug.)
      """
  })
}

test "a whispered skip is corrected, and the word that replaced another is kept" with scenarios {
  at_home(() => {
    write_file(save_file, memory_with(nights: 1))
    whispers = "whisper lamb\nwhisper no scarf\nwhisper stamp\nwhisper\n"
    expect story_heard(17, "{whispers}{enters(8)}no!\n{enters(2)}whisper\n") == """
      Dad z.........  Once upon a time there was a small, brave mouse called Mabel.
          (You whisper 'lamb' in Dad's ear.)
          (You whisper 'no scarf' in Dad's ear.)
          (You whisper 'stamp' in Dad's ear.)
          (In Dad's ear: no scarf, stamp.)
      {home_to_lawn}
      Dad zz........  She packed a cake, in case she got hungry.
      Dad zz........  She took her little lamp, to light the way.
          (He has skipped the bit about Granny's scarf.)
      Dad zz........  'Oh, the bit about Granny's scarf. I was saving it for later.'
      Dad zz........  She put on the red scarf that Granny had knitted.
      Dad zz........  She took her little stamp, to light the way.
          (He said 'stamp'. It's supposed to be 'lamp'.)
      Dad zz........  Then off she scampered, following the scorch marks.
          (There's nothing in Dad's ear.)
      """
  })
}

test "a whispered slip that's neither kept nor corrected is made again tomorrow" with scenarios {
  at_home(() => {
    write_file(save_file, memory_with(nights: 2))
    expect story_heard(187, "whisper no light\nwhisper lamb\n{enters(9)}") == """
      Dad z.........  Once upon a time there was a small, brave mouse called Mabel.
          (You whisper 'no light' in Dad's ear.)
          (You whisper 'lamb' in Dad's ear.)
      {home_to_lawn}
      Dad zz........  She packed a cake, in case she got hungry.
      Dad zz........  She put on the red scarf that Granny had knitted.
      Dad zzz.......  Then off she scampered, following the scorch marks.
          (He has skipped the bit about taking a light.)
      """

    expect story_heard(17, "whisper\n{enters(9)}no!\n{enters(1)}whisper\n") == """
      Dad z.........  Once upon a time there was a small, brave mouse called Mabel.
          (In Dad's ear: no light, lamb.)
      {home_to_lawn}
      Dad zz........  She packed a cake, in case she got hungry.
      Dad zz........  She put on the red scarf that Granny had knitted.
      Dad zzz.......  Then off she scampered, following the scorch marks.
          (He has skipped the bit about taking a light.)
      Dad zz........  'Oh, the bit about taking a light. I was saving it for later.'
      Dad zz........  She took her little lamp, to light the way.
      Dad zz........  Then off she scampered, following the scorch marks.
          (In Dad's ear: lamb.)
      """
  })
}

test "a whisper can turn a laptop into a lamb" with scenarios {
  at_home(() => {
    write_file(save_file, memory_with(nights: 3, swapped: `["light","laptop"]`))
    expect story_heard(17, "whisper lamb\n{enters(10)}") == """
      Dad z.........  Once upon a time there was a small, brave mouse called Mabel.
          (You whisper 'lamb' in Dad's ear.)
      {home_to_lawn}
      Dad zz........  She packed a cake, in case she got hungry.
      Dad zz........  She put on the red scarf that Granny had knitted.
      Dad zzz.......  She took her little lamb, to light the way.
          (He said 'lamb'. It's supposed to be 'laptop'.)
      Dad zzz.......  Then off she scampered, following the scorch marks.
      """
  })
}

test "whispers leave a skip waiting, and only bring in today's visitor" with scenarios {
  at_home(() => {
    write_file(save_file, memory_with(nights: 4))
    whispers = "whisper no linda\nwhisper Gary\nwhisper Linda\n"
    expect story_heard(1, "{enters(7)}{whispers}no!\n{enters(6)}no!\nwhisper\n") == """
      Dad z.........  Once upon a time there was a small, brave mouse called Mabel.
      {home_to_lawn}
      Dad zz........  She put on the red scarf that Granny had knitted.
          (He has skipped the bit about packing something to eat.)
          (That's how it goes already.)
          (You whisper 'gary' in Dad's ear. It may have to wait for another night.)
          (You whisper 'linda' in Dad's ear.)
      Dad zz........  'Oh, the bit about packing something to eat. I was saving it
                      for later.'
      Dad zz........  She packed a cake, in case she got hungry.
      Dad zz........  She put on the red scarf that Granny had knitted.
      Dad zz........  She took her little lamp, to light the way.
      Dad zz........  Then off she scampered, following the scorch marks.
      Dad zz........  They led her into the deep, deep forest.
      Dad zzz.......  The leaves whispered as she passed, and the path was soft with
                      moss.
      Dad zzz.......  Behind a tree stood Linda from Accounts, who said she had
                      better come too.
          (There isn't supposed to be a bit about Linda from Accounts.)
      Dad zz........  'What's Linda from Accounts doing here? Sorry. Go home.'
      Dad zz........  High up on the tallest tree sat a wise old owl.
          (In Dad's ear: gary.)
      """
  })
}
