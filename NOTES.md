# Notes

## Rules that must always hold
1. My line is accepted only if its stored stresses fill the pattern exactly, its last word rhymes,
   and it's a sentence by the game's grammar.
2. A catch that could lead to a finished line costs nothing. Any other stays out of my line, which
   can therefore always be finished, and costs exactly one heart or one license. While I have a
   license, I lose no heart for a catch that fits the beat and, if it fills the last beat, rhymes.
3. While I'm playing, a word that leads to a finished line, and keeps my stars within reach, is
   always in the air, and it comes down. So steering alone can earn them with no heart or license
   lost.
4. I can reach any word, and I can dodge any word.
5. A longer word always scores more, and is wider.
6. A limerick that I finish goes into my collection, and nothing that's there is ever lost.
7. The stars that I'm shown as within reach are exactly the most that my line could still earn.
8. Neither stars nor tosses ever change which lines are accepted, or what a catch costs.
9. The sky holds back just the words that I've tossed in this poem. It drops one again only when
   rule 3 needs it: nothing in the air keeps my stars within reach, and I've tossed every word that
   would. So a toss never costs a star that's within reach.
10. My keys work the same with Caps Lock on or off, and whichever byte my Backspace sends.
11. The folder that I start the game from never decides which collection I see or save to.
12. Within a sitting, I never get the same poem twice running, whether I won or lost.

## Other rules

### Words and grammar
- A word has one stored stress, even one such as "old" that could be said either way.
  "camemBERT" and "labraDOOdle" are stored that way, though they're usually stressed first.
- The words that end a poem's first two lines don't fall in it, and only its hero's pronouns do.
- "a" becomes "an" by itself, and scores as "a".
- The grammar isn't to be widened to the good English that it refuses.
- "Seemed" and "looked" can take an adjective alone, and "looked under" and "looked away" are
  accepted. "Became", "turned" and "felt" take any thing. What "and" adds needn't have an "a", so
  "seemed a pig and the prune" is accepted.
- Each poem has at least eight story words, which are nouns, verbs and adjectives, and three or more
  are from its four lines. Each can stand in some three-star line, and belongs to just one poem. A
  reserved one falls only in that poem, and a common one falls in the others as a plain word.

### Catches and tosses
- A catch that's too long, is off the beat, or fills the last beat without the rhyme costs a heart
  even if its grammar is wrong too. Its message gives the first of those reasons that applies.
- A word that the grammar refuses gets `The game can't use "inSANE" there.` When a license pays for
  a catch, the message says so, isn't red, and still fits under the sky.
- Licenses that are left over score nothing.
- A word that puts a star out of reach is a good catch, and its message says what it did. If it
  finishes the line, the result shows that star as not earned instead.
- I can toss any number of words, and the sky is no emptier while any word is left. A copy of a
  tossed word that's earlier in my line stays there. The stars within reach, the row that names the
  next parts of speech, and the ending that's shown after a loss take no account of my tosses.

### The sky and the clock
- At the first poem's pace, a player who takes every word that fits gets three stars in a third to
  two thirds of their lines. At most a tenth of those lines have "most" or "quite", and at most a
  fifth "seemed", "looked", "turned", "felt" or "became". In 100 rows, that player meets 21 to 25
  hazards, which are words that don't fit when they land. A player who holds out for three stars
  needs a median of 40 rows at most.
- After the ninth limerick, the sky gets no more crowded.
- The runs of 18 poems are counted from a sitting's first poem, and a loss doesn't start a new one.
- Opening the collection, or making the terminal too small, pauses the game. After Ctrl-Z, a game
  that was running comes back paused, and any other screen comes back as it was.

### The collection
- A game in progress isn't saved, and nor are its tosses. A limerick is saved with its line's own
  points, which don't include the bonus for its stars.
- A limerick's stars aren't saved. They go by its text, in whole words and ignoring capitals and
  punctuation, in all five lines. One whose first four lines match no poem has none. In those lines
  ' and ’ are dropped, so "hadnt" matches "hadn't", but ‘ separates words, so "hadn‘t" doesn't.
- In the last line, a word with an apostrophe inside it is one word, and is never a story word, "he"
  or "she". So "owl's" and "she'd" earn no star. An apostrophe at either end is just punctuation, so
  "owls'" does earn one. Straight and curly ones (', ’ and ‘) are alike. Any other punctuation
  separates words, so "llama-like" earns one too.
- My best ending for a poem has the most stars, then the most points, and then is the oldest.
- A collection of 100,000 limericks causes no wait over stars or best endings that I'd notice.
- A limerick that's deleted or reworded by hand during a game comes back at the next save, since a
  spare copy is better than a lost one.
- If a save fails, the game says so, and tries again at the next limerick and on leaving. What still
  can't be saved is printed, even after a signal. The exit code is then 1, or the signal's.
- If the collection's file can't be read, the game doesn't start, exits with 1, and leaves the file
  alone. That includes a file that's a link out of its folder, though the folder itself may be a
  link.
