// The second half of the story, from the beast's front door to Mabel's bed.
import /src/words { capitalized }
import ./plot { Plot }

pub fn at_the_door(plot: Plot, edit lines: List<Text>) {
  Plot { hero, prize, beast, doorbell, hoard, .. } = plot
  lines.push("There she found a cave with a door, and by the door a big brass {doorbell}.")
  lines.push(match doorbell {
    _ if plot.sneezes() => "But before she could try the {doorbell}, she sneezed the door down."
    :bell => "She rang it, ding dong, and the door swung open."
    :shell => "She put it to her ear, and the sea told her to go on in."
    :smell => "She couldn't see how to ring a smell, so she held her {hero.nose} and went in."
    :turnstile => "It beeped at her crossly, and let her in on the third try."
  })

  if plot.has(:mat) {
    lines.push("She wiped her {hero.feet} carefully on the mat.")
  }

  lines.push("Inside lay the {beast}, on an enormous heap of {hoard}, holding the {prize} tight.")
  if not plot.has(:mat) {
    lines.push("Mabel's {hero.feet} were so muddy that she skidded, and sent the {hoard} flying.")
  }
}

pub fn facing_the_beast(plot: Plot, edit lines: List<Text>) {
  Plot { prize, beast, guide, fear, .. } = plot
  lines.push(match beast {
    :dragon => "He spread his wings, and breathed a long, hot flame."
    :wagon => "He tried to breathe fire, but being a wagon, he could only squeak one wheel."
    :flagon => "He flipped back his lid, and frothed terribly."
    :manager => "He rose to his full height, and asked if she had an appointment."
  })

  if plot.has(:printer) {
    lines.push("The printer, which had never helped anyone, leapt in front of Mabel and jammed.")
  }

  if plot.has(:advice) {
    lines.push("'Please,' said Mabel, remembering the {guide}, 'may we have our {prize} back?'")
  } else {
    lines.push("'Hand it over,' said Mabel, for nobody had told her how to talk to a {beast}.")
  }

  lines.push("A big, round tear rolled down the {beast}'s {beast.face}.")
  lines.push("'I only borrowed it,' he whispered. 'You see, I'm afraid of the {fear}.'")
  if plot.has(:gary) {
    lines.push("Gary said that this was really an opportunity, and was asked to wait outside.")
  }

  answer = match (prize, fear) {
    (:baboon, _) => "Now I'm afraid of two things"
    (:moon, :dark) => "It's the only thing that does"
    (:budget, :audit) => "Only if they never find it"
    (_, :dark) => "Not much. I can't find the switch"
    (_, :shark) => "I was going to hit it on the nose"
    (_, :park) => "It keeps the geese off"
    (_, :audit) => "I was going to put it down as an asset"
  }

  lines.push("'And does a {prize} help?' asked Mabel. '{answer},' said the {beast}.")
}

pub fn cheering_him_up(plot: Plot, edit lines: List<Text>) {
  // They don't share a snack that she never packed, or that the guard has kept.
  claim if plot.snack is none or plot.toll() is :snack(:rake | :stapler) {
    every line in lines[old lines.size..] { not line.contains("share") }
  }

  Plot { beast, gift, .. } = plot
  lines.push("So Mabel gave him a great big {gift}.")
  lines.push(match gift {
    :hug => "It's hard to get all the way round a {beast}, but she did her best."
    :mug => "It said WORLD'S BEST {beast.name.upper_ascii()} on the side."
    :pug => "It licked his {beast.face}, and wheezed at him encouragingly."
    :slug => "Nobody had ever given him a slug before. He called it Colin."
    :promotion => "The money was the same, but he was now Senior {capitalized(beast.name)}."
  })

  // She still has her snack, unless the guard took all of it.
  if plot.toll() is :snack(:rake | :stapler) { return }
  snack = plot.snack else return
  lines.push(match snack {
    :cake if plot.toll() is :linda => "Thanks to Linda, there was a whole cake to share as well."
    :cake => "Then they shared the other half of the cake."
    :rake => "Then they shared the rake, which was very high in iron."
    :snake => "The snake said that everybody is afraid of something, and usually it's him."
    :stapler => "Then they shared the stapler, and became very attached to each other."
  })
}

pub fn curing_his_fear(plot: Plot, edit lines: List<Text>) {
  Plot { home, prize, peak, hoard, fear, .. } = plot
  light = if plot.light is some(:laptop) { "laptop" } else { "lamp" }
  fears_left = if prize is :baboon { "only one thing" } else { "nothing" }
  (idea, outcome) = match plot.ending() {
    :night_light => (
      "She set her {light} on top of the {hoard}, where it would glow all night.",
      "With a light of his own, he didn't mind the dark at all",
    )
    :all_clear => (
      "She shone her {light} into every corner, and right under the {hoard}.",
      "There was no {fear} anywhere, not even a small one",
    )
    :shepherd => (
      "She gave him her lamb, who was too young to be afraid of anything.",
      "With somebody small to look after, he had no time to think about the {fear}",
    )
    :airmail => (
      "She licked her stamp, stuck it on the {fear}, and posted it to Australia.",
      "It's there to this day, so he had {fears_left} left to be afraid of",
    )
    :downhill => (
      "She laid her ramp on the doorstep, climbed aboard, and told him to take off his brake.",
      "WHEEE! They rolled down the {peak} to her garden, faster than any {fear} could follow",
    )
    :refund => (
      "She asked Linda to go through his {hoard}, one by one.",
      "It turned out that he was owed four pounds twenty",
    )
    :last_bus => (
      "She put him on the rail replacement bus.",
      "Nobody knew where it was going, so the {fear} could never find him",
    )
    :lodger => (
      "She had nothing that was any use against the {fear}, so she took him home to her {home}.",
      "It was such a squash that there was no room to be frightened",
    )
  }

  lines.push("Then Mabel had an idea. {idea}")
  lines.push("{outcome}, and he gladly gave back the {prize}.")
}

pub fn settling_him_down(plot: Plot, edit lines: List<Text>) {
  lines.push("She settled him down with a soft, sleepy {plot.lullaby}.")
  lines.push("{plot.lullaby.took} the {plot.beast} was {plot.beast.asleep}.")
}

pub fn putting_things_back(plot: Plot, edit lines: List<Text>) {
  Plot { home, prize, wilds, ferry, guard, sky, .. } = plot
  lines.push("Mabel hung the {prize} back where it belonged, up among the {sky}.")
  lines.push("The {sky} {sky.rejoiced} for joy, and the {prize} {prize.rejoiced}.")

  if plot.has(:linda) {
    lines.push("Linda said it had been lovely, and claimed for the {ferry}.")
  }

  if plot.has(:printer) {
    lines.push("The printer curled up outside the {home}, and printed something from last March.")
  }

  if plot.has(:gary) {
    lines.push("Gary was last seen selling the {wilds} to the {guard}.")
  }
}

pub fn going_to_bed(plot: Plot, edit lines: List<Text>) {
  Plot { hero, home, prize, beast, bed, .. } = plot
  if plot.has(:teeth) {
    lines.push(match hero {
      :mouse | :moose | :intern => "She brushed her teeth, even the back ones."
      :grouse => "She brushed her teeth, which was quick, for a grouse hasn't any."
    })
  }

  at_home = match hero {
    :mouse | :grouse | :intern => "safe in her own old {home}, she"
    :moose => "with her nose safe in her own old {home}, the rest of her"
  }

  lines.push("Then, {at_home} climbed into her own warm {bed}.")
  if not plot.has(:teeth) {
    lines.push("She hadn't brushed her teeth, and nothing bad happened at all.")
  }

  lines.push("She pulled {bed.blanket} up to her {hero.chin}.")
  colin = if plot.gift is :slug { " Goodnight, Colin." } else { "" }
  lines.push("'Goodnight, {prize},' she said. 'Goodnight, {beast}.{colin}'")
  lines.push("The end.")
}
