# Reviews

## 2027-01-09, at b0ffe55
One small bug, and three things for the owner to decide.

### Bugs
1. **Backspace does nothing on a terminal whose Backspace key sends Ctrl-H.**
   - Input: on a terminal whose erase key is byte 8 (`stty erase ^H`, with `TERM` set to `vt100` or
     `xterm`), start a poem, catch a word such as "so", and press Backspace, which sends that byte.
   - Right answer: "Out goes so.", and an empty line. README.md and the title screen say that
     Backspace tosses the last word, and no other key does.
   - What it did: nothing, and "so" stayed in the line. Such a player can never toss a word. Byte
     127, which most terminals send, works.

### For the owner to decide
1. **Tossed words do come back, and not rarely.** This is the open question in NOTES.md. For a
   player who tossed at random, one came back in 154 of the 811 poems that had a toss. It was mostly
   "he" or "she", but story words come back too, though the ticket names them. In the bishop's poem
   I tossed "TADpoles". It fell again after "he BOUNCED so took", where 41 words led to a finished
   line but only it kept the story's star. Every return was one that rule 13 allows. Some can't be
   avoided: after "till he TIED the big STRUdel for", only "STRUdel" finishes the artist's line.
   Should a toss cost the star, where another word could finish the line?
2. **A toss can make a copy of the tossed word vanish.** In the mayor's poem I had "so a", with
   a second "a" in the top row and no "she" in the air. I tossed "a", and "she" replaced the copy.
   The ticket and NOTES.md say that a copy in the air comes down as usual, but NOTES.md also lets a
   toss replace any word in the top row. It happened in 6 of 90 tosses with a copy there. Should the
   copy be spared?
3. **Some possessives earn the story's star.** In the witch's poem, a last line reworded by hand to
   "So she took the owl's chair!" shows three stars, since "owl's" is read as the story word "owls".
   "So she took the witch's chair!" shows two. That follows NOTES.md, but the ticket says that
   "llama's" earns no star. Should "owl's"?

### What I tried
All of it was on the built program, through a terminal.
- About 3,000 poems, with random tosses and bad catches. At each row I compared the screen with a
  search of my own over the game's words and grammar: the line, hearts, licenses, score, stars in
  reach, next parts of speech, the word that has to be in the air, and tossed words. The saved file
  matched the lines that were won, and a line that was won twice was kept once.
- Collection files that were empty, cut short, doubled, not UTF-8, or had repeated or unknown
  fields. Each was refused. Links to the file and to its folder, a folder that was removed or
  replaced during a game, and an empty or new `XDG_DATA_HOME`. Nothing was lost.
- A failed save, followed by `q`, Ctrl-C or one of four signals, each of which printed the limerick.
  Closing the terminal once the fault was mended saved it.
- Four games at once beside 100,000 limericks. All 16 new ones were saved. A game starts in 0.1 s.
- Held keys, resizing down to 1 by 1, and reworded lines with control characters, wide letters or no
  text. One that's too long is cut off on the screen.
- A named pipe in place of the collection's file makes the game wait with a blank screen. I don't
  count that, since no player would have one.
