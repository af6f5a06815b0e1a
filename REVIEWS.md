# Reviews

## 2027-01-09, at 4e7071c
A second review, which looked where the one below didn't. It found no new bug, and has two more
things for the owner to decide. The code hasn't changed since, so all that's listed below is still
open.

### For the owner to decide
1. **With a relative `XDG_DATA_HOME`, the collection seems to vanish.** I set it to `data`, won a
   limerick, and started the game again from another folder, where it showed "0 limericks". With
   `"~/.local/share"` in quotes, an easy slip, it did the same, and made a folder named `~` in the
   current one. Nothing is erased, and it follows README.md to the letter. But the XDG convention
   is to ignore a relative path. Should the game use `~/.local/share/lastline` then?
2. **Caps Lock turns off the letter keys.** `A`, `D`, `S`, `C` and `Q` do nothing, though the words
   keep falling. The arrows still steer and Ctrl-C still quits, but no other key opens the
   collection. README.md lists only the small letters. Should capitals work too?

### What I tried
All of it was on the built program, through a terminal.
- One sitting of 150 poems, 29 of them lost. I checked every word's color and reverse video, the
  underlined rhymes, the total score, the order of the poems, the best endings and the count of
  three-star poems. Each ending that was suggested after a loss began with my words, and had the
  stars that were in reach.
- The real clock. With keys going all the time, a row took 0.8 s down to 0.3 s, as NOTES.md says.
  At the fastest pace, a player with a key-repeat's 30 presses a second won 20 poems of 20, with
  three stars and no heart lost.
- The sky's odds, over 1,500 first poems for each player. One who takes every word that fits got
  three stars in 48% of lines, with "most" or "quite" in 4% and a linking verb in 14%. One who holds
  out needed a median of 29 rows. With over 100 words tossed, 58 fell in 100 rows, against 59.
- Scrolling the collection by row and by page, at three terminal sizes, and with an entry taller
  than the screen. Nothing was skipped. With 100,000 limericks, a key takes under 10 ms.
- Ctrl-Z followed by `bg`, `kill`, `exit`, a resize or a closed terminal, with and without a
  limerick waiting to be saved. Quitting or suspending straight after the winning key. Each
  limerick was saved, or printed if it couldn't be.
- 24 signals within 0.25 s of a win, beside 100,000 limericks. The file stayed whole, and only
  SIGKILL could cost the new limerick. With one game frozen in mid-save, a second said "it's busy",
  and saved on leaving. A limit on file size left the old file as it was.
- Odd values of `HOME`, `XDG_DATA_HOME` and `TERM`, dangling links, a private file (which stayed
  private), a byte-order mark, odd numbers for the points, and redirected input and output.
- The arrows' other encoding, keypad Enter, pasted text, broken escape sequences, and tmux.
- The words. By a search of my own, every rhyme can be used, every story word can stand in a
  three-star line, and the widest line fits. Reading the vocabulary turned up no unlisted rhyme and
  no wrong "a" or "an".

## 2027-01-09, at b0ffe55
One small bug, and three things for the owner to decide.

### Bugs
1. **Backspace does nothing on a terminal whose Backspace key sends Ctrl-H.**
   - Input: on a terminal whose erase key is byte 8 (`stty erase ^H`, with `TERM` set to `vt100` or
     `xterm`), start a poem, catch a word such as "so", and press Backspace, which sends that byte.
   - Right answer: "Out goes so.", and an empty line. README.md and the title screen say that
     Backspace tosses the last word, and no other key does.
   - What it did: nothing, and "so" stayed in the line. Such a player can never toss a word. Byte
     127, which most terminals send, works.

### For the owner to decide
1. **Tossed words do come back, and not rarely.** This is the open question in NOTES.md. For a
   player who tossed at random, one came back in 154 of the 811 poems that had a toss. It was mostly
   "he" or "she", but story words come back too, though the ticket names them. In the bishop's poem
   I tossed "TADpoles". It fell again after "he BOUNCED so took", where 41 words led to a finished
   line but only it kept the story's star. Every return was one that rule 13 allows. Some can't be
   avoided: after "till he TIED the big STRUdel for", only "STRUdel" finishes the artist's line.
   Should a toss cost the star, where another word could finish the line?
2. **A toss can make a copy of the tossed word vanish.** In the mayor's poem I had "so a", with
   a second "a" in the top row and no "she" in the air. I tossed "a", and "she" replaced the copy.
   The ticket and NOTES.md say that a copy in the air comes down as usual, but NOTES.md also lets a
   toss replace any word in the top row. It happened in 6 of 90 tosses with a copy there. Should the
   copy be spared?
3. **Some possessives earn the story's star.** In the witch's poem, a last line reworded by hand to
   "So she took the owl's chair!" shows three stars, since "owl's" is read as the story word "owls".
   "So she took the witch's chair!" shows two. That follows NOTES.md, but the ticket says that
   "llama's" earns no star. Should "owl's"?

### What I tried
All of it was on the built program, through a terminal.
- About 3,000 poems, with random tosses and bad catches. At each row I compared the screen with a
  search of my own over the game's words and grammar: the line, hearts, licenses, score, stars in
  reach, next parts of speech, the word that has to be in the air, and tossed words. The saved file
  matched the lines that were won, and a line that was won twice was kept once.
- Collection files that were empty, cut short, doubled, not UTF-8, or had repeated or unknown
  fields. Each was refused. Links to the file and to its folder, a folder that was removed or
  replaced during a game, and an empty or new `XDG_DATA_HOME`. Nothing was lost.
- A failed save, followed by `q`, Ctrl-C or one of four signals, each of which printed the limerick.
  Closing the terminal once the fault was mended saved it.
- Four games at once beside 100,000 limericks. All 16 new ones were saved. A game starts in 0.1 s.
- Held keys, resizing down to 1 by 1, and reworded lines with control characters, wide letters or no
  text. One that's too long is cut off on the screen.
- A named pipe in place of the collection's file makes the game wait with a blank screen. I don't
  count that, since no player would have one.
