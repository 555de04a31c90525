// Who and what is in one version of the story, and what follows from that.
import /src/version { Passage, Version }
import /src/words

pub data Plot {
  hero: words.Hero,
  home: words.Home,
  prize: words.Prize,
  beast: words.Beast,
  snack: words.Snack?,  // This is none if the line where she takes it was skipped.
  light: words.Light?,  // This is none if the line where she takes it was skipped.
  wilds: words.Wilds,
  guide: words.Guide,
  river: words.River,
  ferry: words.Ferry,
  guard: words.Guard,
  peak: words.Peak,
  doorbell: words.Doorbell,
  hoard: words.Hoard,
  fear: words.Fear,
  gift: words.Gift,
  lullaby: words.Lullaby,
  sky: words.Sky,
  bed: words.Bed,
  passages: List<Passage>,
}

fn known<T>(take word: T?) -> T { word else panic("a version only has its roles' own words") }

spec fn Plot.word(self, role: words.Role) -> Str? {
  match role {
    :hero => @hero.name
    :home => @home.name
    :prize => @prize.name
    :beast => @beast.name
    :snack => @snack?.name
    :light => @light?.name
    :wilds => @wilds.name
    :guide => @guide.name
    :river => @river.name
    :ferry => @ferry.name
    :guard => @guard.name
    :peak => @peak.name
    :doorbell => @doorbell.name
    :hoard => @hoard.name
    :fear => @fear.name
    :gift => @gift.name
    :lullaby => @lullaby.name
    :sky => @sky.name
    :bed => @bed.name
  }
}

pub fn Plot.new(version: Version) -> Plot {
  // The scenes are given every agreed word, apart from a snack or a light that she never took.
  claim every role: words.Role {
    if (role is :snack and not version.tells(:packing))
        or (role is :light and not version.tells(:lighting)) {
      result.word(role) is none
    } else {
      result.word(role) == version.word(role)
    }
  }

  // They're given just the lines that are agreed.
  claim every passage: Passage { result.has(passage) == version.tells(passage) }

  snack = known(words.Snack.from_name(version.word(:snack)))
  light = known(words.Light.from_name(version.word(:light)))
  Plot {
    hero: known(words.Hero.from_name(version.word(:hero))),
    home: known(words.Home.from_name(version.word(:home))),
    prize: known(words.Prize.from_name(version.word(:prize))),
    beast: known(words.Beast.from_name(version.word(:beast))),
    snack: if version.tells(:packing) { snack } else { none },
    light: if version.tells(:lighting) { light } else { none },
    wilds: known(words.Wilds.from_name(version.word(:wilds))),
    guide: known(words.Guide.from_name(version.word(:guide))),
    river: known(words.River.from_name(version.word(:river))),
    ferry: known(words.Ferry.from_name(version.word(:ferry))),
    guard: known(words.Guard.from_name(version.word(:guard))),
    peak: known(words.Peak.from_name(version.word(:peak))),
    doorbell: known(words.Doorbell.from_name(version.word(:doorbell))),
    hoard: known(words.Hoard.from_name(version.word(:hoard))),
    fear: known(words.Fear.from_name(version.word(:fear))),
    gift: known(words.Gift.from_name(version.word(:gift))),
    lullaby: known(words.Lullaby.from_name(version.word(:lullaby))),
    sky: known(words.Sky.from_name(version.word(:sky))),
    bed: known(words.Bed.from_name(version.word(:bed))),
    passages: Passage.all.filter(passage => version.tells(passage)),
  }
}

pub fn Plot.has(self, passage: Passage) -> Bool { @passages.has(passage) }

pub fn Plot.sinks(self) -> Bool { @ferry is :coat and @hero is not :moose }

// What gets Mabel past the hungry guard.
pub type Toll = linda | snack(words.Snack) | scarf | chores

pub fn Plot.toll(self) -> Toll {
  // She only pays with what she has, and only as a last resort with her scarf or with chores.
  claim match result {
    :linda => @has(:linda)
    :snack(given) => @snack == given and not @has(:linda)
    :scarf => @has(:scarf) and @snack is none and not @has(:linda)
    :chores => not @has(:scarf) and @snack is none and not @has(:linda)
  }

  if @has(:linda) { return :linda }
  if @snack is some(snack) { return :snack(snack) }
  if @has(:scarf) { :scarf } else { :chores }
}

// How Mabel fares in the wind at the top.
pub type Warmth = towel | scarf | wet | bare

pub fn Plot.warmth(self) -> Warmth {
  // The towel always warms her. Otherwise she's wet just if she had to swim or to climb a fountain.
  claim (result is :towel) == (@guide is :towel)
  claim (result is :wet)
    == (@guide is not :towel
      and ((@ferry is :coat and @hero is not :moose) or (@peak is :fountain and not @has(:bus))))

  // A scarf can't warm her if she never put it on, or if the guard ate it.
  claim if result is :scarf | :bare {
    (result is :scarf) == (@has(:scarf) and (@snack is not none or @has(:linda)))
  }

  if @guide is :towel { return :towel }
  if @sinks() or (@peak is :fountain and not @has(:bus)) { return :wet }
  if @has(:scarf) and @toll() is not :scarf { :scarf } else { :bare }
}

pub fn Plot.sneezes(self) -> Bool { @warmth() is :wet | :bare }

// How Mabel cures the beast's fear. A hint is shown for an ending that hasn't been heard.
pub table Ending | title: Str             | hint: Str {
  night_light    | "The Night Light"      | "The book has a good use for a lamp."
  lodger         | "The Lodger"           | "What if Mabel had brought no light at all?"
  shepherd       | "The Shepherd"         | "What if her light were woollier?"
  all_clear      | "All Clear"            | "What if she had a light, and he were afraid of something else?"
  airmail        | "Airmail"              | "What if she had something that you could stick on a parcel?"
  last_bus       | "The Last Bus"         | "What if she had no light, and Dad's journey home came along?"
  downhill       | "Downhill All the Way" | "What would somebody with wheels want most?"
  refund         | "The Refund"           | "What if he were afraid of something that Linda could fix?"
}

pub fn Plot.ending(self) -> Ending {
  // The cure only uses what she has brought, and suits the beast and his fear.
  claim match result {
    :night_light => @light is some(:lamp | :laptop) and @fear is :dark
    :all_clear => @light is some(:lamp | :laptop) and @fear is not :dark
    :shepherd => @light is some(:lamb)
    :airmail => @light is some(:stamp)
    :downhill => @light is some(:ramp) and @beast is :wagon
    :refund => @has(:linda) and @fear is :audit
    :last_bus => @has(:bus)
    :lodger => not @has(:bus)
  }

  // She isn't left with nothing to use while she has something that would work.
  claim if result is :last_bus | :lodger {
    @light is none or (@light is some(:ramp) and @beast is not :wagon)
  }

  claim if @has(:linda) and @fear is :audit { result is :refund }

  if @fear is :audit and @has(:linda) { return :refund }
  match @light {
    some(:lamp) | some(:laptop) => if @fear is :dark { :night_light } else { :all_clear }
    some(:lamb) => :shepherd
    some(:stamp) => :airmail
    some(:ramp) if @beast is :wagon => :downhill
    some(:ramp) | none => if @has(:bus) { :last_bus } else { :lodger }
  }
}
