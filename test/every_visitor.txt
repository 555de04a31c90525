Mabel and the Dragon

  Once upon a time there was a small, brave mouse called Mabel.
  She lived at the bottom of the garden, in an old boot.
  It kept out the rain, and on cold nights she did up the laces.
  Every evening she looked up and said goodnight to the moon.
  But one evening the moon was gone, and the moths didn't know where to go.
  It had been stolen by a great green dragon.
  Mabel could tell, because he had left scorch marks all across the lawn.
  She packed a stapler, in case she got hungry.
  She put on the red scarf that Granny had knitted.
  She took her little lamp, to light the way.
  Then off she scampered, following the scorch marks.
  They led her into the deep, deep forest.
  The leaves whispered as she passed, and the path was soft with moss.
  Behind a tree stood Linda from Accounts, who said she had better come too.
  The third-floor printer crept out from under a tree and followed her,
  beeping.
  Gary from Sales dropped off a tree, and said they could walk and talk.
  Along came the rail replacement bus, forty minutes late, and trundled after
  her.
  High up on the tallest tree sat a wise old towel.
  The towel wisely said nothing, and dropped down on to Mabel's shoulders.
  Night came down on the forest, so Mabel lit the lamp, and walked on in a pool
  of gold.
  On the far side she came to the wide, cold stream.
  Tied up at the edge was a little blue boat.
  She rowed the boat across the stream, past the sleeping ducks.
  'STOP!' roared a hungry troll. 'Nobody passes without giving me supper!'
  And the troll stamped his great flat feet.
  Linda asked if he had been declaring these suppers, and he quietly let them
  by.
  Then up she went, up and up, to the very top of the mountain.
  She rode there in the bus, which went by way of Swindon.
  The wind up there was bitter, but she wrapped up in the wise old towel, and
  was warm and dry.
  There she found a cave with a door, and by the door a big brass bell.
  She rang it, ding dong, and the door swung open.
  Inside lay the dragon, on an enormous heap of receipts, holding the moon
  tight.
  Mabel's paws were so muddy that she skidded, and sent the receipts flying.
  He spread his wings, and breathed a long, hot flame.
  The printer, which had never helped anyone, leapt in front of Mabel and
  jammed.
  'Hand it over,' said Mabel, for nobody had told her how to talk to a dragon.
  A big, round tear rolled down the dragon's snout.
  'I only borrowed it,' he whispered. 'You see, I'm afraid of the audit.'
  Gary said that this was really an opportunity, and was asked to wait outside.
  'And does a moon help?' asked Mabel. 'I was going to put it down as an
  asset,' said the dragon.
  So Mabel gave him a great big hug.
  It's hard to get all the way round a dragon, but she did her best.
  Then they shared the stapler, and became very attached to each other.
  Then Mabel had an idea. She asked Linda to go through his receipts, one by
  one.
  It turned out that he was owed four pounds twenty, and he gladly gave back
  the moon.
  She settled him down with a soft, sleepy song.
  By the second verse the dragon was snoring smoke rings.
  Mabel hung the moon back where it belonged, up among the stars.
  The stars twinkled for joy, and the moon shone on the whole garden.
  Linda said it had been lovely, and claimed for the boat.
  The printer curled up outside the boot, and printed something from last
  March.
  Gary was last seen selling the forest to the troll.
  She brushed her teeth, even the back ones.
  Then, safe in her own old boot, she climbed into her own warm bed.
  She pulled the blanket up to her chin.
  'Goodnight, moon,' she said. 'Goodnight, dragon.'
  The end.
