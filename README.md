# Catch the Last Line

A terminal game. Four lines of a limerick are written, and the fifth is a row of empty beats. Words
fall, and you run a basket beneath them to catch the ones that finish it.

    There was an old man from the moon
    Who practiced all night on bassoon.
      When the neighbors complained,
      He looked terribly pained,
    and GALloped aWAY  da   da   DUM

Capitals are strong syllables, and a word's color is its part of speech. A catch has to fit the
grammar and the beat, and leave room for the rhyme. Any other catch bounces out and costs one of
your three hearts. A word scores its length squared, but a long one is harder to get around. Each
limerick that you finish brings a faster one, and goes into your collection.

## Running it
It needs a terminal of at least 80 by 24.

    stet build
    tmp/main

| Key | What it does |
|-|-|
| Left and Right, or `a` and `d` | run |
| Down or `s` | hurry the words down a row |
| Backspace | toss out your last word |
| Space or Enter | start, pause, or go on |
| `c` | open or close the collection, which the arrows scroll |
| `q` | quit |

The collection is `collection.json` in `$XDG_DATA_HOME/lastline`, or else in
`~/.local/share/lastline`.

## What's proved
Here a *finished line* is one whose stored stresses fill the pattern exactly, whose last word has the
poem's stored rhyme, and which is a sentence by the tables in src/grammar.stet (see src/rules.stet).

- You win a round exactly when your line is a finished line.
- A word that lands in the basket joins the line if some words of the poem's vocabulary could then
  finish it. Otherwise it costs one heart. A falling word that misses the basket costs nothing.
- Your line can always still be finished.
- Until it is, a word that leads to a finished line is always in the air.
- For any falling word, the basket has a place under it and a place clear of it. No place is under
  two words that land on consecutive rows.
- A longer word scores more, and is wider.
- A win adds its limerick to the collection in memory, and adding never changes those already there.

## What's only tested
- That the vocabulary can finish every poem. This is also checked as each round starts, and that a
  new word has room to fall is checked at each drop.
- The grammar's tables, by examples, and the stored rhymes, by their spelling. Whether the stresses
  and the poems sound right has no check.
- Steering, timing, the total score, and all that's drawn, including the text of a finished line.
- Saving: through crashes, a full disk, a damaged file and two games at once, and beside 50,000
  limericks.

## Adding to it
Words are in src/vocabulary.stet, and poems are in src/poems.stet.
