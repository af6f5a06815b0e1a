// What a finished line is, in the spec's terms. These definitions are for claims: they look at
// whole lines, and know nothing of how the game keeps track.
import ./grammar { Phrase }
import ./puzzle { Goal }
import ./words { Stress, Word }

pub spec fn beats(line: [Word]) -> [Stress] { line.flat_map(word => word.stresses) }

pub spec fn parse(line: [Word]) -> Phrase? {
  last = line.last() else return Phrase {}
  (try parse(line[..line.size - 1])).after(last.kind)
}

// The stored stresses fill the pattern exactly, the last word rhymes, and it's a sentence.
pub spec fn is_last_line(goal: Goal, line: [Word]) -> Bool {
  beats(line) == goal.pattern
    and (line.last() is some(last) and last.rhyme == goal.rhyme)
    and (parse(line) is some(phrase) and phrase.is_sentence())
}

// The words fit the beat as far as they go, and if they fill the last beat, they rhyme.
pub spec fn keeps_the_verse(goal: Goal, line: [Word]) -> Bool {
  beats(line).size <= goal.pattern.size
    and beats(line) == goal.pattern[..beats(line).size]
    and (beats(line).size < goal.pattern.size
      or (line.last() is some(last) and last.rhyme == goal.rhyme))
}

pub spec fn completes(goal: Goal, vocabulary: [Word], line: [Word], rest: [Word]) -> Bool {
  (every word in rest { vocabulary.has(word) }) and is_last_line(goal, line + rest)
}

// A claim about any list covers only those that fit in memory, so the list is wrapped.
pub spec data Ending { words: List<Word> }

// Some words from the vocabulary, or none at all, would finish the line.
pub spec fn can_be_completed(goal: Goal, vocabulary: [Word], line: [Word]) -> Bool {
  any rest: Ending { completes(goal, vocabulary, line, rest.words) }
}

// "He" or "she" is the first or the second word.
pub spec fn opens_with_hero(line: [Word]) -> Bool {
  any at in 0..2 {
    at < line.size and (line[at].shown == "he" or line[at].shown == "she")
  }
}

pub spec fn has_story_word(line: [Word]) -> Bool {
  any word in line { word.is_story }
}

// What a finished line earns.
pub spec fn stars_of(line: [Word]) -> Int {
  1 + (if opens_with_hero(line) { 1 } else { 0 }) + (if has_story_word(line) { 1 } else { 0 })
}

// Some words from the vocabulary, or none at all, would finish the line with at least these stars.
pub spec fn can_earn(goal: Goal, vocabulary: [Word], line: [Word], stars: Int) -> Bool {
  any rest: Ending {
    completes(goal, vocabulary, line, rest.words) and stars_of(line + rest.words) >= stars
  }
}

// Whatever the line could earn, it still could after this word.
pub spec fn keeps_stars(goal: Goal, vocabulary: [Word], line: [Word], word: Word) -> Bool {
  every stars in 1..=3 {
    if can_earn(goal, vocabulary, line, stars) { can_earn(goal, vocabulary, line + [word], stars) }
  }
}
