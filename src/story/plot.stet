// Who and what is in one version of the story, and what follows from that.
import /src/version { Passage, Version }
import /src/words

pub data Plot {
  hero: words.Hero,
  home: words.Home,
  prize: words.Prize,
  beast: words.Beast,
  snack: words.Snack?,  // This is none if the line where she takes it was skipped.
  light: words.Light?,  // This is none if the line where she takes it was skipped.
  wilds: words.Wilds,
  guide: words.Guide,
  river: words.River,
  ferry: words.Ferry,
  guard: words.Guard,
  peak: words.Peak,
  doorbell: words.Doorbell,
  hoard: words.Hoard,
  fear: words.Fear,
  gift: words.Gift,
  lullaby: words.Lullaby,
  sky: words.Sky,
  bed: words.Bed,
  passages: List<Passage>,
}

fn known<T>(take word: T?) -> T { word else panic("a version only has its roles' own words") }

pub fn Plot.new(version: Version) -> Plot {
  snack = known(words.Snack.from_name(version.word(:snack)))
  light = known(words.Light.from_name(version.word(:light)))
  Plot {
    hero: known(words.Hero.from_name(version.word(:hero))),
    home: known(words.Home.from_name(version.word(:home))),
    prize: known(words.Prize.from_name(version.word(:prize))),
    beast: known(words.Beast.from_name(version.word(:beast))),
    snack: if version.tells(:packing) { snack } else { none },
    light: if version.tells(:lighting) { light } else { none },
    wilds: known(words.Wilds.from_name(version.word(:wilds))),
    guide: known(words.Guide.from_name(version.word(:guide))),
    river: known(words.River.from_name(version.word(:river))),
    ferry: known(words.Ferry.from_name(version.word(:ferry))),
    guard: known(words.Guard.from_name(version.word(:guard))),
    peak: known(words.Peak.from_name(version.word(:peak))),
    doorbell: known(words.Doorbell.from_name(version.word(:doorbell))),
    hoard: known(words.Hoard.from_name(version.word(:hoard))),
    fear: known(words.Fear.from_name(version.word(:fear))),
    gift: known(words.Gift.from_name(version.word(:gift))),
    lullaby: known(words.Lullaby.from_name(version.word(:lullaby))),
    sky: known(words.Sky.from_name(version.word(:sky))),
    bed: known(words.Bed.from_name(version.word(:bed))),
    passages: Passage.all.filter(passage => version.tells(passage)),
  }
}

pub fn Plot.has(self, passage: Passage) -> Bool { @passages.has(passage) }

pub fn Plot.sinks(self) -> Bool { @ferry is :coat and @hero is not :moose }

// What gets Mabel past the hungry guard.
pub type Toll = linda | snack(words.Snack) | scarf | chores

pub fn Plot.toll(self) -> Toll {
  if @has(:linda) { return :linda }
  if @snack is some(snack) { return :snack(snack) }
  if @has(:scarf) { :scarf } else { :chores }
}

// How Mabel fares in the wind at the top.
pub type Warmth = towel | scarf | wet | bare

pub fn Plot.warmth(self) -> Warmth {
  if @guide is :towel { return :towel }
  if @sinks() or (@peak is :fountain and not @has(:bus)) { return :wet }
  if @has(:scarf) and @toll() is not :scarf { :scarf } else { :bare }
}

pub fn Plot.sneezes(self) -> Bool { @warmth() is :wet | :bare }

// How Mabel cures the beast's fear. A hint is shown for an ending that hasn't been heard.
pub table Ending | title: Str             | hint: Str {
  night_light    | "The Night Light"      | "The book has a good use for a lamp."
  lodger         | "The Lodger"           | "What if Mabel had brought no light at all?"
  shepherd       | "The Shepherd"         | "What if her light were woollier?"
  all_clear      | "All Clear"            | "What if she had a light, and he were afraid of something else?"
  airmail        | "Airmail"              | "What if she had something that you could stick on a parcel?"
  last_bus       | "The Last Bus"         | "What if she had no light, and Dad's journey home came along?"
  downhill       | "Downhill All the Way" | "What would somebody with wheels want most?"
  refund         | "The Refund"           | "What if he were afraid of something that Linda could fix?"
}

pub fn Plot.ending(self) -> Ending {
  if @fear is :audit and @has(:linda) { return :refund }
  match @light {
    some(:lamp) | some(:laptop) => if @fear is :dark { :night_light } else { :all_clear }
    some(:lamb) => :shepherd
    some(:stamp) => :airmail
    some(:ramp) if @beast is :wagon => :downhill
    some(:ramp) | none => if @has(:bus) { :last_bus } else { :lodger }
  }
}
