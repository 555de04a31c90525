// Every word that Dad can get wrong, and what he may say in its place.
//
// Each role has a variant of its own, so that a scene has to cope with every word that can fill it.
// A case's name is the word itself, and no word belongs to two roles.

// What Dad has been dealing with all day.
pub type Workday = accounts | printing | meetings | commuting

// How a word or a line gets into the story.
pub type Origin = book | sound | work(Workday)

pub table Hero | origin: Origin   | nose: Str | chin: Str | feet: Str         | went: Str {
  mouse        | :book            | "nose"    | "chin"    | "paws"            | "scampered"
  moose        | :sound           | "nose"    | "chin"    | "hooves"          | "galumphed"
  grouse       | :sound           | "beak"    | "beak"    | "claws"           | "flapped"
  intern       | :work(:meetings) | "nose"    | "chin"    | "interview shoes" | "went, unpaid"
}

pub table Home | origin: Origin {
  boot         | :book
  flute        | :sound
  suit         | :sound
  cubicle      | :work(:printing)
}

pub table Prize | origin: Origin   | rejoiced: Str {
  moon          | :book            | "shone on the whole garden"
  spoon         | :sound           | "stirred the clouds"
  baboon        | :sound           | "showed everyone his bottom"
  budget        | :work(:accounts) | "very nearly balanced"
}

pub table Beast | origin: Origin   | tracks: Str        | face: Str  | asleep: Str {
  dragon        | :book            | "scorch marks"     | "snout"    | "snoring smoke rings"
  wagon         | :sound           | "wheel ruts"       | "mudguard" | "fast asleep with his brake on"
  flagon        | :sound           | "puddles of cider" | "spout"    | "gently fermenting"
  manager       | :work(:meetings) | "sticky notes"     | "lanyard"  | "out of office"
}

pub table Snack | origin: Origin {
  cake          | :book
  rake          | :sound
  snake         | :sound
  stapler       | :work(:printing)
}

pub table Light | origin: Origin {
  lamp          | :book
  lamb          | :sound
  ramp          | :sound
  stamp         | :sound
  laptop        | :work(:meetings)
}

pub table Wilds | origin: Origin   | tree: Str {
  forest        | :book            | "tree"
  florist       | :sound           | "sunflower"
  chorus        | :sound           | "tenor"
  warehouse     | :work(:printing) | "stack of boxes"
}

pub table Guide | origin: Origin   | advised: Str {
  owl           | :book            | "called after her"
  towel         | :sound           | "had some advice on its label"
  vowel         | :sound           | "borrowed some consonants and added"
  helpdesk      | :work(:printing) | "sent a follow-up email"
}

pub table River | origin: Origin    | scenery: Str {
  stream        | :book             | "past the sleeping ducks"
  cream         | :sound            | "steering round the strawberries"
  dream         | :sound            | "past her old teacher, who was a penguin"
  traffic       | :work(:commuting) | "while everybody honked"
}

pub table Ferry | origin: Origin {
  boat          | :book
  goat          | :sound
  coat          | :sound
  spreadsheet   | :work(:accounts)
}

pub table Guard | origin: Origin    | came: Str {
  troll         | :book             | "stamped his great flat feet"
  mole          | :sound            | "glared fiercely in the wrong direction"
  foal          | :sound            | "wobbled on his terrible new legs"
  inspector     | :work(:commuting) | "said her ticket was only good off-peak"
}

pub table Peak | origin: Origin {
  mountain     | :book
  fountain     | :sound
  escalator    | :work(:commuting)
}

pub table Doorbell | origin: Origin {
  bell             | :book
  shell            | :sound
  smell            | :sound
  turnstile        | :work(:commuting)
}

pub table Hoard | origin: Origin {
  rocks         | :book
  socks         | :sound
  clocks        | :sound
  receipts      | :work(:accounts)
}

pub table Fear | origin: Origin {
  dark         | :book
  shark        | :sound
  park         | :sound
  audit        | :work(:accounts)
}

pub table Gift | origin: Origin {
  hug          | :book
  mug          | :sound
  pug          | :sound
  slug         | :sound
  promotion    | :work(:meetings)
}

pub table Lullaby | origin: Origin   | took: Str {
  song            | :book            | "By the second verse"
  gong            | :sound           | "BONNNG. It took another three hours, but at last"
  slideshow       | :work(:meetings) | "By slide two of ninety"
}

pub table Sky | origin: Origin   | rejoiced: Str {
  stars       | :book            | "twinkled"
  jars        | :sound           | "clinked"
  guitars     | :sound           | "twanged"
  paperclips  | :work(:printing) | "linked arms"
}

pub table Bed | origin: Origin    | blanket: Str {
  bed         | :book             | "the blanket"
  shed        | :sound            | "the lawnmower"
  bread       | :sound            | "the crust"
  sled        | :sound            | "six huskies"
  depot       | :work(:commuting) | "the lost property"
}

// A part in the story, and the word that the book prints for it.
pub table Role | printed: Str {
  hero         | "mouse"
  home         | "boot"
  prize        | "moon"
  beast        | "dragon"
  snack        | "cake"
  light        | "lamp"
  wilds        | "forest"
  guide        | "owl"
  river        | "stream"
  ferry        | "boat"
  guard        | "troll"
  peak         | "mountain"
  doorbell     | "bell"
  hoard        | "rocks"
  fear         | "dark"
  gift         | "hug"
  lullaby      | "song"
  sky          | "stars"
  bed          | "bed"
}

pub data Word { role: Role, text: Text, origin: Origin }

fn Role.word(self, text: Str, origin: Origin) -> Word { Word { role: self, text, origin } }

fn Role.words(self) -> List<Word> {
  match self {
    :hero => Hero.all.map(row => @word(row.name, row.origin))
    :home => Home.all.map(row => @word(row.name, row.origin))
    :prize => Prize.all.map(row => @word(row.name, row.origin))
    :beast => Beast.all.map(row => @word(row.name, row.origin))
    :snack => Snack.all.map(row => @word(row.name, row.origin))
    :light => Light.all.map(row => @word(row.name, row.origin))
    :wilds => Wilds.all.map(row => @word(row.name, row.origin))
    :guide => Guide.all.map(row => @word(row.name, row.origin))
    :river => River.all.map(row => @word(row.name, row.origin))
    :ferry => Ferry.all.map(row => @word(row.name, row.origin))
    :guard => Guard.all.map(row => @word(row.name, row.origin))
    :peak => Peak.all.map(row => @word(row.name, row.origin))
    :doorbell => Doorbell.all.map(row => @word(row.name, row.origin))
    :hoard => Hoard.all.map(row => @word(row.name, row.origin))
    :fear => Fear.all.map(row => @word(row.name, row.origin))
    :gift => Gift.all.map(row => @word(row.name, row.origin))
    :lullaby => Lullaby.all.map(row => @word(row.name, row.origin))
    :sky => Sky.all.map(row => @word(row.name, row.origin))
    :bed => Bed.all.map(row => @word(row.name, row.origin))
  }
}

pub const vocabulary: List<Word> = Role.all.flat_map(role => role.words())

fn look_up(text: Str) -> read Word? { vocabulary.first_where(word => word.text == text) }

pub fn role_of(text: Str) -> Role? { look_up(text)?.role }

pub fn origin_of(text: Str) -> Origin { look_up(text)?.origin else panic("not one of Dad's words") }

// The word that the child means, who may add an "s" to it or drop one.
pub fn story_word(text: Str) -> Word? {
  vocabulary.first_where(word => word.text.trim_suffix("s") == text.trim_suffix("s"))
}

pub fn capitalized(word: Str) -> Text { word[..1].upper_ascii() + word[1..] }

test "no word belongs to two roles" {
  for word in vocabulary { expect role_of(word.text) == word.role }
  expect role_of("aardvark") is none
}

test "the book prints exactly one word for each role" {
  role = each(Role.all)
  expect role.words().filter(word => word.origin is :book).map(word => word.text) == [role.printed]
}
