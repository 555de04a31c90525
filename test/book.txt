Mabel and the Dragon

  Once upon a time there was a small, brave mouse called Mabel.
  She lived at the bottom of the garden, in an old boot.
  It kept out the rain, and on cold nights she did up the laces.
  Every evening she looked up and said goodnight to the moon.
  But one evening the moon was gone, and the moths didn't know where to go.
  It had been stolen by a great green dragon.
  Mabel could tell, because he had left scorch marks all across the lawn.
  She packed a cake, in case she got hungry.
  She put on the red scarf that Granny had knitted.
  She took her little lamp, to light the way.
  Then off she scampered, following the scorch marks.
  They led her into the deep, deep forest.
  The leaves whispered as she passed, and the path was soft with moss.
  High up on the tallest tree sat a wise old owl.
  'Whoo,' said the owl, and pointed the way with one wing.
  The owl called after her: 'Always say please to a dragon.'
  Night came down on the forest, so Mabel lit the lamp, and walked on in a pool
  of gold.
  On the far side she came to the wide, cold stream.
  Tied up at the edge was a little blue boat.
  She rowed the boat across the stream, past the sleeping ducks.
  'STOP!' roared a hungry troll. 'Nobody passes without giving me supper!'
  And the troll stamped his great flat feet.
  So Mabel gave him half of her cake, and he let her by with his mouth full.
  Then up she went, up and up, to the very top of the mountain.
  It took hours and hours, and her paws ached.
  The wind up there was bitter, but Granny's scarf kept her as warm as toast.
  There she found a cave with a door, and by the door a big brass bell.
  She rang it, ding dong, and the door swung open.
  She wiped her paws carefully on the mat.
  Inside lay the dragon, on an enormous heap of rocks, holding the moon tight.
  He spread his wings, and breathed a long, hot flame.
  'Please,' said Mabel, remembering the owl, 'may we have our moon back?'
  A big, round tear rolled down the dragon's snout.
  'I only borrowed it,' he whispered. 'You see, I'm afraid of the dark.'
  'And does a moon help?' asked Mabel. 'It's the only thing that does,' said
  the dragon.
  So Mabel gave him a great big hug.
  It's hard to get all the way round a dragon, but she did her best.
  Then they shared the other half of the cake.
  Then Mabel had an idea. She set her lamp on top of the rocks, where it would
  glow all night.
  With a light of his own, he didn't mind the dark at all, and he gladly gave
  back the moon.
  She settled him down with a soft, sleepy song.
  By the second verse the dragon was snoring smoke rings.
  Mabel hung the moon back where it belonged, up among the stars.
  The stars twinkled for joy, and the moon shone on the whole garden.
  She brushed her teeth, even the back ones.
  Then, safe in her own old boot, she climbed into her own warm bed.
  She pulled the blanket up to her chin.
  'Goodnight, moon,' she said. 'Goodnight, dragon.'
  The end.
