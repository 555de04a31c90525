# What each word and line of the story brings with it. src/story/continuity.tests reads this.
#
# Each phrase after a colon is in the story exactly when everything before the colon holds. There,
# "a/b" means either, and "-a" means not. A role in capitals stands for its agreed word. Capitals and
# punctuation in the story are ignored. Give a telltale word a phrase of its own, as "snout" has, so
# that no new scene can use it wrongly.

# Mabel and her home
mouse: paws, scampered
moose: hooves, galumphed, only her nose fitted into the HOME, the rest of her
moose: waded the RIVER, carried the FERRY
-moose: HOME she climbed
grouse: beak, claws, flapped
-grouse: chin
intern: interview shoes, unpaid
boot -moose: laces
flute -moose: played b flat
suit -moose: pocket
cubicle -moose: three walls

# The theft
moon: moths, PRIZE shone
spoon: soup, PRIZE stirred
baboon: postman, PRIZE showed everyone
budget: afford, PRIZE very nearly balanced
dragon: scorch, following the scorch marks, snout, wings, flame, smoke
wagon: ruts, following the wheel ruts, mudguard, wheel, being a BEAST, brake
flagon: cider, following the puddles, spout, lid, frothed, fermenting
manager: sticky, following the sticky notes, lanyard, appointment, out of office

# What she takes
packing: packed a SNACK
scarf: scarf, granny, put on the red scarf
lighting: LIGHT, took her little LIGHT
-lighting: brought no light
lamp: lit the LIGHT
lamb: held up the LIGHT it gave no light but, baaed
ramp: held up the LIGHT it was still night, sloped
stamp: held up the LIGHT it gave no light being, second class
laptop: opened the LIGHT, restart

# The wilds, and who she meets there
forest: tree, leaves, moss
florist: sunflower, tulips
chorus: tenor, altos
warehouse: stack of boxes, shelves, forklift
linda: linda, stood linda, claimed for the FERRY
printer: printer, printer crept out, jammed, outside the HOME
gary: gary, gary from sales, opportunity, selling the WILDS to the GUARD
bus: bus, trundled, swindon
chorus linda: behind a tenor
chorus printer: under a tenor
chorus gary: off a tenor
chorus lamb: each tenor
chorus -lighting: every tenor
owl: whoo said the GUIDE, wing
towel: GUIDE wisely said nothing
vowel: ooooo said the GUIDE
helpdesk: turning the PRIZE off and on again said the GUIDE
advice: please, please to a BEAST, remembering the GUIDE
-advice: hand it over, talk to a BEAST
advice owl: called after her
advice towel: label
advice vowel: consonants
advice helpdesk: email

# The crossing
boat -moose: rowed the FERRY across the RIVER
goat -moose: rowed the FERRY who had not been asked across the RIVER
coat -moose: sleeves, paddled the FERRY across the RIVER, RIVER came in, buttonholes, swim
spreadsheet -moose: crossed the RIVER by adding rows to the FERRY
stream -moose: ducks
cream -moose: strawberries
dream -moose: penguin
traffic -moose: honked
troll: great flat feet
mole: glared
foal: wobbled
inspector: ticket

# The guard's supper, and what's left to share
linda: declaring these suppers
cake -linda: half of her SNACK, other half of the SNACK
cake linda: whole SNACK
rake -linda: gave him the SNACK he couldn't eat it
rake linda: shared the SNACK which was very high in iron
snake -linda: unpacked the SNACK, GUARD left
snake: SNACK said
stapler -linda: gave him the SNACK he bit it
stapler linda: shared the SNACK and became very attached
rake/stapler -linda: gave him the SNACK
rake/stapler linda: shared the SNACK
-packing -linda: nothing to eat
-packing -linda scarf: spaghetti
-packing -linda -scarf: washing up

# The climb, and the door
mountain -bus: ached
fountain -bus: soaked
escalator -bus: stood on the right
towel: wrapped up in the wise old GUIDE
wet: wet
-wet cold: nothing round her neck
-towel -cold: warm as toast
cold: tickle, sneezed, try the DOORBELL
bell -cold: ding dong
shell -cold: the sea
smell -cold: ring a DOORBELL
turnstile -cold: beeped
mat: mat, wiped
-mat: muddy, sent the HOARD flying

# The beast's fear
baboon: afraid of two things
moon dark: the only thing that does
budget audit: never find it
spoon/budget dark: switch
-baboon shark: hit it on the nose
-baboon park: geese
moon/spoon audit: asset
hug: all the way round a BEAST
mug: world's best BEAST
pug: licked his, wheezed
pug flagon: licked his spout
slug: colin, given him a GIFT, goodnight colin
promotion: senior BEAST

# The cure
refund: go through his HOARD, four pounds twenty
-refund lamp/laptop dark: set her LIGHT on top of the HOARD, didn't mind the FEAR
-refund lamp/laptop -dark: shone her LIGHT, under the HOARD, no FEAR anywhere
-refund lamb: gave him her LIGHT, think about the FEAR
-refund stamp: licked her LIGHT, stuck it on the FEAR, australia, there to this day
-refund stamp baboon: only one thing left to be afraid of
-refund stamp -baboon: nothing left to be afraid of
-refund ramp wagon: laid her LIGHT, rolled down the PEAK, any FEAR could follow
helpless bus: put him on the rail replacement bus, FEAR could never find him
helpless -bus: against the FEAR, home to her HOME, squash

# Bedtime
song: verse
gong: bonnng
slideshow: slide two
stars: twinkled
jars: clinked
guitars: twanged
paperclips: linked arms
teeth -grouse: back ones
teeth grouse: a HERO hasn't any
-teeth: hadn't brushed
bed: blanket
shed: lawnmower
bread: crust
sled: huskies
depot: lost property

# In every version, though a slug adds to the line
: goodnight PRIZE she said goodnight BEAST
