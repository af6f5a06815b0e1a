# Catch the Last Line

Catch the Last Line is a word game that you play in a terminal. Four lines of a limerick are
written, and the fifth is a row of empty beats. Words fall, and you run a basket beneath them to
catch the ones that finish it. The limericks that you finish are saved in your collection.

## Building and starting it
You need the Stet toolchain, and a terminal of at least 80 columns by 24 rows. In this folder, run:

    stet build
    tmp/main

Press Space to leave the title, read the poem, and press Space again to make the words fall. Press
`q` to quit. The only option is `--help`, which prints the usage.

| Key | What it does |
|-|-|
| Left and Right, or `a` and `d` | run |
| Down or `s` | hurry the words down a row |
| Backspace | toss out your last word, which then stops falling in this poem unless you need it |
| Space or Enter | start, pause, or go on |
| `c` | open or close the collection, which the arrows scroll |
| Ctrl-Z | pause, and suspend until `fg` |
| `q` | quit |

Capitals work as small letters do, so Caps Lock makes no difference. Backspace works whether your
terminal sends byte 127 or byte 8 (Ctrl-H) for it.

## How to play
The poems come in a random order. Here is one of them, with five words caught and two beats to go:

    A keeper who worked at the zoo
    Gave a llama a bubbly shampoo.
      She slipped on the soap,
      Shot away down a slope,
    so she TICKled the LLAma  da   DUM

Capitals are strong syllables, and a word's color is its part of speech. A catch has to fit the
grammar and the beat, and leave room for the rhyme. Here, catching "with" and then "GLUE" finishes
the line, for 128 points, three stars and a bonus of 200. The game knows only simple sentences, so
the row under the sky names the parts of speech that could come next.

Any other catch bounces out. If it's too long, is off the beat or ends the line without the rhyme,
it costs one of your three hearts. Otherwise it costs one of the poem's two poetic licenses, or a
heart once they're gone. Losing your last heart ends the game, and that line scores nothing.

A word scores its length squared, but a long one is harder to get around. Each limerick that you
finish brings a faster one.

A finished line earns a star. It earns another if "he" or "she" is its first or second word, and
another if it has one of the poem's *story words*, such as the keeper's "LLAma". Those are shown in
reverse video. Each star after the first adds 100 to your score. The roof of the sky shows how many
stars are still within reach, and a word that keeps them so is always in the air. The collection
shows each limerick's stars, and before a poem starts you see your best ending for it.

## The fine print
### Tossing a word
Backspace tosses out your last word, and the sky drops other words in its place for the rest of that
poem. A copy that's already in the air still comes down, and you can catch it, though one in the top
row may give way to a word that keeps your stars within reach. A tossed word is dropped again only
when you need it: nothing in the air keeps those stars within reach, and you've tossed every word
that would. So if you toss "she" from "so she", it comes back.

### English that the game refuses
Some good English is refused, since no grammar knows all of it. This one leaves out:
- a word's other uses, since each has one stored kind: "went insane", "flew a plane", "so big",
  "seemed like"
- a thing after "seemed" or "looked" that doesn't begin with "a" or "an": "looked the part"
- "away", "instead" and their like anywhere but straight after the verb: "took the goat home",
  "waddled serenely away"
- a noun as a new subject straight after an object and "and": "tickled a goat and the walrus fled"
- other uses of "and": "a goat and a walrus fled", "big and wet", "a goat and then a walrus"
- rarer orders: "with a spoon he fled", "very very big", "a pudding spoon", "bought a goat a hat"

### Where the collection is kept
The collection is `collection.json` in `$XDG_DATA_HOME/lastline`, or else in
`$HOME/.local/share/lastline`. A variable that doesn't begin with `/`, such as `data` or a quoted
`~/.local/share`, counts as not set. If neither can be used, the game says what's wrong with `HOME`
and exits with 2. A collection that was saved under a relative path isn't read, moved or changed.

## What's proved
A *finished line* is one whose stored stresses fill the pattern exactly, whose last word has the
poem's stored rhyme, and which is a sentence by the game's grammar (see src/rules.stet). Nothing
proves that this grammar is English. A *round* is the play for one poem, and a *tick* is one step of
the falling words.

`stet prove --thorough` checks the proofs. They're about the game's rules, and not about its keys,
its timer or its screen.

**The line**
- You win a round exactly when your line is a finished line.
- A word that you catch joins the line, at no cost, if the poem's vocabulary could then finish it.
- Any other catch stays out of the line, and costs exactly one heart or one license. It's a license
  if you have one, and the word fits the beat and, if it fills the last beat, rhymes.
- A word that misses the basket costs nothing.
- Your line can always still be finished.
- A toss takes back just the last word and its points. It leaves the hearts and licenses alone.
- A line scores the sum of its words' lengths squared. A longer word scores more, and is wider.

**Stars**
- The stars within reach are exactly the most that your line could still earn, with any words of the
  poem's vocabulary.
- A line's bonus is 100 for each star after the first, and nothing until it's finished.
- Stars change neither which lines win nor what a catch costs.
- The ending that's suggested after a loss is a finished line, with no fewer stars than were in
  reach.

**The sky and the basket**
- Until the line is finished, a word that leads to a finished line and keeps its stars within reach
  is always in the air.
- While you play, each tick brings every word down one row, in its own columns, until it lands. A
  tick replaces no word.
- A toss may replace the word in the top row, even a copy of the one that you tossed, but only if
  nothing in the air keeps the stars within reach.
- A word is caught exactly when one of its letters is over the basket as it lands.
- From anywhere, it takes at most 15 presses to get the basket under a word, and at most 5 to get it
  clear. Standing under one word never catches a word in the row just above or below it.
- From any point in a round that isn't over, steering alone can win it with all the stars that are
  within reach, and no heart or license lost (src/fair_play.stet). That assumes that you can press
  as often as you like between ticks.
- Moving the words, judging a catch and tossing a word never crash.

**Tossed words**
- A word counts as tossed once you toss it, and until the next poem. Catching, missing, pausing and
  opening the collection don't change that. You can't toss while the game is paused.
- A tossed word is dropped again only when you need it: it keeps your stars within reach, nothing
  else in the air does, and you've tossed every word that would.
- While you play, a tick never leaves the top two rows both empty, unless you've tossed every word.
- All the rules above hold whatever you've tossed. So tosses change neither which lines win nor what
  a catch costs, and can't leave you with a line that you can't finish.

**The game**
- Each poem begins with an empty line, three hearts, two licenses and no tossed words.
- Within a sitting, the next poem always differs from the last, after a win or a loss.
- Going on after a win keeps the score, and after a loss resets it.
- A row's time is 0.8 s, less 0.05 s for each limerick, down to 0.3 s.
- The setting that crowds the sky rises with each of the first nine limericks, and never falls
  during a game.

**The collection**
- A win adds one limerick to the collection, unless one with the same text and points is there
  already.
- While the game runs, nothing leaves the collection. Only a win or a save adds to it, since a save
  brings in what's new in the file.
- A limerick stops waiting to be saved only after a save that included it has succeeded.
- What a save writes has the new limericks and all that the file had. A file that can't be
  understood is never replaced, and nothing but a save writes a file. The reading and writing
  themselves are left to Stet's `io.update`, which is trusted.
- The collection's folder is always a full path, which begins with `/`.

## What's checked as it runs
As each round starts, the game checks that the vocabulary can finish its poem. A test checks that
for every poem too.

## What's only tested
`stet test --thorough --scripts` runs the tests. Nothing in this section is proved.

**The words and the poems**
- The words' stresses are compared with a second list in src/ear.tests, their kinds with another in
  src/usage.tests, and their rhymes with their spelling.
- Each poem's stored rhyme and hero are compared with its text, and its puzzle with a limerick's
  beat and the vocabulary.
- Tests check which words are story words, where they fall, and that each can stand in a three-star
  line.
- The grammar's tables are tested by examples, and against the same grammar written as rules. That
  includes what can follow "seemed" and "looked".

**The sky and the game**
- The sky's odds are measured over 360 rounds each for a player who takes every word that fits and
  one who holds out for three stars. The first gets three stars in about half of their lines, and
  the second needs a median of about 34 rows from an empty sky.
- More words fall as the sky's setting rises.
- The words that you haven't tossed still fall, and about as many fall as without the tosses.
- The pace can be kept up. A player who presses one key a row, which is one every 0.3 s at the
  fastest, wins each poem under the most crowded sky with no heart lost, and can do so with three
  stars.
- Each run of 18 poems has every poem once, in a random order.
- The score is the sum of your lines' points and bonuses.
- The ending that's suggested after a loss begins with your words.

**The keys and the screen**
- Your keys and the timer reach the game's rules, and the screen shows what those decide. That
  covers all that's drawn, including the text of a finished line. One test reads from the screen
  which words should be caught.
- A refused catch is given the right reason, and its message fits under the sky. So does the message
  that a star is out of reach.
- On every screen, each capital does what its small letter does, Backspace's two bytes do the same,
  and no other ASCII byte tosses a word.
- Ctrl-Z pauses the game. That's tried from every screen, and from a real shell.
- `--help` prints the usage, and an unknown option or an operand is refused.

**The collection**
- A new limerick has the poem's four lines, your words and their points.
- Tests check the stars of a limerick in the collection, your best endings, and the count of
  three-star poems.
- The collection's folder comes from the right variable, and its file is the same from any starting
  folder.
- A save is tried when it should be, the next run loads what was saved, and what can't be saved is
  printed. Saving is tested through crashes, a full disk, signals, a damaged or missing file, links
  and two games at once, and beside 100,000 limericks.

Most test players choose their words by test/referee.stet, a plain search that doesn't use the
game's look-ahead. Those that measure the odds or hold out for stars use the look-ahead, for speed,
and the referee counts their stars. Nothing checks that the poems' four lines scan. The lists of
stresses and kinds were only read through, and not compared with a dictionary. Their story words
were copied from the stored ones, so they only catch later edits.

## Adding to it
Words are in src/vocabulary.stet, and poems are in src/poems.stet. List a new word in
src/usage.tests too, and in src/ear.tests unless it's one strong syllable. A poem's `story` names
its story words, and those that fall nowhere else go under `reserved_for_stories`. To change the
grammar, change the book in src/grammar.tests, and then make src/grammar.stet agree with it.
