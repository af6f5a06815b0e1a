# Notes

## Open questions about the spec
- **How much English should count as grammar?** The spec doesn't say. The game knows the sentences
  of the book in src/grammar.tests, and any other catch costs a heart, even if it's good English.
  The alternatives are to keep adding to the book, or to charge no heart for grammar. It leaves out:
  - a word's other uses, since each has one stored kind: "went insane", "flew a plane", "so big",
    "seemed like"
  - "away", "instead" and their like anywhere but straight after the verb: "took the goat home",
    "waddled serenely away"
  - a noun as a new subject straight after an object and "and": "tickled a goat and the walrus fled"
  - other uses of "and": "a goat and a walrus fled", "big and wet", "a goat and then a walrus"
  - rarer orders: "with a spoon he fled", "very very big", "a pudding spoon", "bought a goat a hat"
- **What does a bad catch do?** The spec doesn't say. Here the word bounces out and costs a heart,
  so a line never becomes impossible to finish. It's lost only when the hearts run out.
- **What if the collection's file is removed or edited while a game is running?** The next save puts
  back every limerick that the game knows of, since it may hold the only copy. So to delete or
  reword one by hand, quit first.

## Rules that must always hold
1. My line is accepted only if its stored stresses fill the pattern exactly, its last word rhymes,
   and it's a sentence by the game's grammar.
2. I'm never punished for a word that could have led to a finished line, and never left with a line
   that can't be finished.
3. While I'm playing, a word that leads to a finished line is always in the air, and
   it comes down.
4. I can reach any word, and I can dodge any word.
5. A longer word always scores more, and is wider.
6. A limerick that I finish goes into my collection, and nothing that's there is ever lost.

## Other rules
- A word is caught if any of its letters touches the basket.
- A word has one stored stress, even one such as "old" that could be said either way.
- The words that end a poem's first two lines don't fall in it, and only its hero's pronouns do.
- "a" becomes "an" by itself, and scores as "a".
- Tossing a word costs no heart, and takes back its points. If nothing in the air would then help, a
  word that does is put in the top row, in place of any that's there.
- Each poem begins with three hearts. Losing them ends the game, and that line scores nothing.
- Words take 0.8 s to fall a row at first. Each limerick takes 0.05 s off that, down to 0.3 s.
  Each of the first nine also makes the sky more crowded, and then it stays that way.
- All the poems come up, in a random order, before any is repeated.
- Opening the collection, or making the terminal too small, pauses the game. Ctrl-Z doesn't, so
  the words fall again as soon as it's back in the foreground.
- The collection holds the same limerick only once. A game in progress isn't saved.
- If a save fails, the game says so, and tries again at the next limerick and on leaving. What still
  can't be saved is printed, even after a signal. The exit code is then 1, or the signal's.
- If the collection's file can't be read, the game doesn't start, and leaves the file alone. That
  includes a file that's a link out of its folder, though the folder itself may be a link.
