// The first half of the story, from Mabel's home to the top of the mountain.
import ./plot { Plot }

pub fn setting_out(plot: Plot, edit lines: List<Text>) {
  Plot { hero, home, prize, beast, .. } = plot
  lines.push("Once upon a time there was a small, brave {hero} called Mabel.")
  lines.push("She lived at the bottom of the garden, in an old {home}.")
  lines.push(match home {
    _ if hero is :moose => "Only her nose fitted into the {home}, but it was a very cosy nose."
    :boot => "It kept out the rain, and on cold nights she did up the laces."
    :flute => "It was long and narrow, and on windy nights it played B flat."
    :suit => "She slept in one pocket, and kept the others for guests."
    :cubicle => "It had three walls, no ceiling and a plant that nobody watered."
  })

  lines.push("Every evening she looked up and said goodnight to the {prize}.")
  loss = match prize {
    :moon => "the moths didn't know where to go"
    :spoon => "everybody had to eat their soup with a fork"
    :baboon => "there was nobody to throw fruit at the postman"
    :budget => "nobody could afford Thursday"
  }

  lines.push("But one evening the {prize} was gone, and {loss}.")
  lines.push("It had been stolen by a great green {beast}.")
  lines.push("Mabel could tell, because he had left {beast.tracks} all across the lawn.")

  if plot.snack is some(snack) { lines.push("She packed a {snack}, in case she got hungry.") }
  if plot.has(:scarf) {
    lines.push("She put on the red scarf that Granny had knitted.")
  }

  if plot.light is some(light) { lines.push("She took her little {light}, to light the way.") }
  lines.push("Then off she {hero.went}, following the {beast.tracks}.")
}

pub fn through_the_wilds(plot: Plot, edit lines: List<Text>) {
  Plot { prize, beast, wilds, guide, .. } = plot
  tree = wilds.tree
  lines.push("They led her into the deep, deep {wilds}.")
  lines.push(match wilds {
    :forest => "The leaves whispered as she passed, and the path was soft with moss."
    :florist => "The tulips whispered as she passed, and a lady asked if it was for a wedding."
    :chorus => "The altos grew so thickly that she had to crawl between their knees."
    :warehouse => "The shelves creaked overhead, and far away a forklift called to its mate."
  })

  if plot.has(:linda) {
    lines.push("Behind a {tree} stood Linda from Accounts, who said she had better come too.")
  }

  if plot.has(:printer) {
    lines.push("The third-floor printer crept out from under a {tree} and followed her, beeping.")
  }

  if plot.has(:gary) {
    lines.push("Gary from Sales dropped off a {tree}, and said they could walk and talk.")
  }

  if plot.has(:bus) {
    lines.push("Along came the rail replacement bus, forty minutes late, and trundled after her.")
  }

  lines.push("High up on the tallest {tree} sat a wise old {guide}.")
  lines.push(match guide {
    :owl => "'Whoo,' said the owl, and pointed the way with one wing."
    :towel => "The towel wisely said nothing, and dropped down on to Mabel's shoulders."
    :vowel => "'Ooooo,' said the vowel. It was all he could say, but he said it northwards."
    :helpdesk => "'Have you tried turning the {prize} off and on again?' said the helpdesk."
  })

  if plot.has(:advice) {
    lines.push("The {guide} {guide.advised}: 'Always say please to a {beast}.'")
  }

  lines.push(
    "Night came down on the {wilds}, " + match plot.light {
      some(:lamp) => "so Mabel lit the lamp, and walked on in a pool of gold."
      some(:lamb) => "so Mabel held up the lamb. It gave no light, but it baaed before each {tree}."
      some(:ramp) => "so Mabel held up the ramp. It was still night, but now it sloped."
      some(:stamp) => "so Mabel held up the stamp. It gave no light, being only second class."
      some(:laptop) => "so Mabel opened the laptop, which lit the way and asked to restart."
      none => "and Mabel, who had brought no light, walked into every {tree} in it."
    }
  )
}

pub fn across_the_river(plot: Plot, edit lines: List<Text>) {
  Plot { hero, river, ferry, guard, .. } = plot
  lines.push("On the far side she came to the wide, cold {river}.")
  lines.push("Tied up at the edge was a little blue {ferry}.")
  lines.push(match ferry {
    _ if hero is :moose => "Being a moose, she waded the {river}, and kindly carried the {ferry}."
    :boat => "She rowed the boat across the {river}, {river.scenery}."
    :goat => "She rowed the goat, who had not been asked, across the {river}, {river.scenery}."
    :coat => "She paddled the coat across the {river} by its sleeves, {river.scenery}."
    :spreadsheet => "She crossed the {river} by adding rows to the spreadsheet, {river.scenery}."
  })

  if plot.sinks() {
    lines.push("But the {river} came in through the buttonholes, and she had to swim the rest.")
  }

  lines.push("'STOP!' roared a hungry {guard}. 'Nobody passes without giving me supper!'")
  lines.push("And the {guard} {guard.came}.")
  lines.push(match plot.toll() {
    :linda => "Linda asked if he had been declaring these suppers, and he quietly let them by."
    :snack(:cake) => "So Mabel gave him half of her cake, and he let her by with his mouth full."
    :snack(:rake) => "So Mabel gave him the rake. He couldn't eat it, but it reached an old itch."
    :snack(:snake) => "So Mabel unpacked the snake, who also wanted supper. The {guard} left."
    :snack(:stapler) => "So Mabel gave him the stapler. He bit it once, and had no more to say."
    :scarf => "Mabel had packed nothing to eat, so he sucked up Granny's scarf like spaghetti."
    :chores => "Mabel had packed nothing to eat, so she had to do eleven years of his washing-up."
  })
}

pub fn up_the_peak(plot: Plot, edit lines: List<Text>) {
  lines.push("Then up she went, up and up, to the very top of the {plot.peak}.")
  lines.push(match plot.peak {
    _ if plot.has(:bus) => "She rode there in the bus, which went by way of Swindon."
    :mountain => "It took hours and hours, and her {plot.hero.feet} ached."
    :fountain => "It was like climbing a bath, and she was soaked to the skin."
    :escalator => "It was a long, hard climb, and she stood on the right the whole way."
  })

  lines.push(
    "The wind up there was bitter, " + match plot.warmth() {
      :towel => "but she wrapped up in the wise old towel, and was warm and dry."
      :scarf => "but Granny's scarf kept her as warm as toast."
      :wet => "and Mabel was so wet that her {plot.hero.nose} began to tickle."
      :bare => "and with nothing round her neck, her {plot.hero.nose} began to tickle."
    }
  )
}
