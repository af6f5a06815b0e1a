# Notes

## Open questions about the spec
- **What does a bad catch do?** The spec doesn't say. Here the word bounces out and costs a heart,
  so a line never becomes impossible to finish. It's lost only when the hearts run out.

## Rules that must always hold
1. My line is accepted only if its stored stresses fill the pattern exactly, its last word rhymes,
   and it's a sentence.
2. I'm never punished for a word that could have led to a finished line, and never left with a line
   that can't be finished.
3. While I'm playing, a word that leads to a finished line is always in the air.
4. I can reach any word, and I can dodge any word.
5. A longer word always scores more, and is wider.
6. A limerick that I finish goes into my collection, and nothing that's there is ever lost.
