# Notes

## Rules that must always hold
1. My line is accepted only if its stored stresses fill the pattern exactly, its last word rhymes,
   and it's a sentence by the game's grammar.
2. A refused catch costs exactly one heart or one license. A word that could have led to a finished
   line costs neither.
3. While I have a license, I lose no heart for a catch that fits the beat and, if it fills the last
   beat, rhymes.
4. A license never lets a word into my line, and my line can always still be finished.
5. While I'm playing, a word that leads to a finished line, and keeps my stars within reach, is
   always in the air, and it comes down. So steering alone can earn them with no heart or license
   lost.
6. I can reach any word, and I can dodge any word.
7. A longer word always scores more, and is wider.
8. A limerick that I finish goes into my collection, and nothing that's there is ever lost.
9. The stars that I'm shown as within reach are exactly the most that my line could still earn.
10. Stars never change which lines are accepted, or what a catch costs.
11. Tossing a word never changes which lines are accepted, or what a catch costs.
12. A word is held back only if I tossed it in this poem.
13. A word that I've tossed isn't dropped again in this poem, unless rule 5 needs it: nothing in the
    air keeps my stars within reach, and I've tossed every word that would.
14. My keys work the same with Caps Lock on or off, and whichever byte my Backspace sends.
15. The folder that I start the game from never decides which collection I see or save to.
16. Within a sitting, I never get the same poem twice running, whether I won or lost.

## Other rules
- A word is caught if any of its letters touches the basket.
- A word has one stored stress, even one such as "old" that could be said either way.
  "camemBERT" and "labraDOOdle" keep theirs, though they're usually stressed first.
- The words that end a poem's first two lines don't fall in it, and only its hero's pronouns do.
- "a" becomes "an" by itself, and scores as "a".
- A refused catch bounces out. If it's too long, is off the beat, or fills the last beat without the
  rhyme, it costs a heart even if its grammar is wrong too, and the message gives the first of those
  reasons that applies. Any other costs a license, or a heart if no license is left.
- A word that the grammar refuses gets `The game can't use "inSANE" there.` When a license pays for
  a catch, the message says so, isn't red, and still fits under the sky.
- Tossing a word takes back its points. It costs no heart, and neither costs nor returns a license.
  If nothing in the air would then keep my stars within reach, a word that does is put in the top
  row, in place of any that's there.
- A toss never costs a star that's within reach, so a tossed word still comes back when I need it.
  If I toss "she" from "so she", only "she" keeps three stars, and it falls again.
- Any number of words can be tossed, and other words fall in their place, so the sky is no emptier
  while any word is left. Until I toss one, the sky's odds are unchanged.
- A copy of a tossed word that's already in the air comes down as usual, though one in the top row
  may give way to a word that keeps my stars within reach. One that's earlier in my line stays
  there. Catching a tossed word is like any catch, and it still counts as tossed.
- Only Backspace tosses a word, and not while my line is empty or the game is paused. My tosses last
  until the next poem, whether I win or lose, and aren't saved.
- The stars within reach, the row that names the next parts of speech, and the ending that's shown
  after a loss take no account of my tosses.
- Each poem begins with three hearts and two licenses. Licenses don't carry over or score. Losing
  the hearts ends the game, and that line scores nothing.
- The grammar isn't to be widened, though it refuses some good English.
- The thing that somebody "seemed" or "looked" must begin with "a" or "an". An adjective alone will
  do, as will "looked under" and "looked away". "Became", "turned" and "felt" take any thing.
  What "and" adds needn't have an "a", so "seemed a pig and the prune" is accepted.
- Each poem has at least eight story words, which are nouns, verbs and adjectives, and three or more
  are from its four lines. Each can stand in some three-star line. A word that came with the stories
  falls only where it's a story word. An older one is at most one poem's, and is plain elsewhere.
- A finished line earns a star, another if "he" or "she" is its first or second word, and another if
  it has any story word. Each after the first adds 100 to the game's score once the line is
  finished, and nothing to the line's own points.
- A word that puts a star out of reach is a good catch, and its message says what it did. If it
  finishes the line, the result shows that star as not earned instead. After a loss, the ending
  that's shown has as many stars as were within reach.
- At the first poem's pace, a player who takes every word that fits gets three stars in a third to
  two thirds of their lines. At most a tenth of those lines have "most" or "quite", and at most a
  fifth "seemed", "looked", "turned", "felt" or "became". A player who holds out for three stars
  needs a median of 40 rows at most. There are about as many hazards as before there were stars.
- Words take 0.8 s to fall a row at first. Each limerick takes 0.05 s off that, down to 0.3 s.
  Each of the first nine also makes the sky more crowded, and then it stays that way.
- Each run of 18 poems, counted from a sitting's first, has every poem once, in a random order.
- Opening the collection, or making the terminal too small, pauses the game. Ctrl-Z suspends the
  program, and a game that was running comes back paused. Any other screen comes back as it was.
- The collection holds the same limerick only once. A game in progress isn't saved.
- A limerick's stars aren't saved. They go by its text, in whole words and ignoring capitals and
  punctuation, in all five lines. One whose first four lines match no poem has none. In those lines
  ' and ’ are dropped, so "hadnt" matches "hadn't".
- In the last line, a word with an apostrophe inside it is one word, and is never a story word, "he"
  or "she". So "owl's" and "she'd" earn no star. An apostrophe at either end is just punctuation, so
  "owls'" does earn one. Straight and curly ones (', ’ and ‘) are alike. Any other punctuation
  separates words, so "llama-like" earns one too.
- My best ending for a poem has the most stars, then the most points, and then is the oldest.
- A collection of 100,000 limericks causes no wait over stars or best endings that I'd notice.
- A limerick that's deleted or reworded by hand during a game comes back at the next save, since a
  spare copy is better than a lost one.
- If a save fails, the game says so, and tries again at the next limerick and on leaving. What still
  can't be saved is printed, even after a signal. The exit code is then 1, or the signal's.
- If the collection's file can't be read, the game doesn't start, and leaves the file alone. That
  includes a file that's a link out of its folder, though the folder itself may be a link.
