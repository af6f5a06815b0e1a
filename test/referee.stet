// Judges lines for the test players, by a plain search and without the game's look-ahead. It shares
// only the words and the grammar's tables with the game, and those have tests of their own.
import /src/grammar { Phrase }
import /src/words { Rhyme, Stress, Word }

pub data Referee { pattern: List<Stress>, rhyme: Rhyme, vocabulary: List<Word> }

pub fn Referee.accepts(self, line: [Word]) -> Bool {
  beats(line) == @pattern
    and line.last()?.rhyme == @rhyme
    and (parse(line) is some(phrase) and phrase.is_sentence())
}

// Whether the word, if it came next, would lead to a line that's accepted.
pub fn Referee.helps(self, line: [Word], word: Word) -> Bool {
  var longer = line + [word], tried = Set<(Int, Phrase)>()
  @can_finish(edit longer, edit tried)
}

// Whether the words fit the beat as far as they go, and rhyme if they fill the last beat.
pub fn Referee.hears_no_fault(self, line: [Word]) -> Bool {
  filled = beats(line)
  filled == @pattern.first_items(filled.size)
    and (filled != @pattern or line.last()?.rhyme == @rhyme)
}

// What a finished line earns.
pub fn stars(line: [Word]) -> Int {
  1 + [has_hero(line), has_story(line)].count(is_earned => is_earned)
}

fn has_hero(line: [Word]) -> Bool { line.first_items(2).any(word => word.kind is :pronoun) }

fn has_story(line: [Word]) -> Bool { line.any(word => word.is_story) }

// The most stars that the line could be finished with, or 0 if it can't be.
pub fn Referee.most_stars(self, line: [Word]) -> Int {
  var longer = copy line, tried = Set<Beginning>()
  @best_ending(edit longer, edit tried)
}

// Two lines that agree in these have the same endings, with the same stars.
data Beginning { beats: Int, phrase: Phrase, is_one_word: Bool, has_hero: Bool, has_story: Bool }

// It skips the beginnings in `tried`, whose endings have been counted already.
fn Referee.best_ending(self, edit line: List<Word>, edit tried: Set<Beginning>) -> Int {
  filled = beats(line)
  if filled.size >= @pattern.size {
    return if @accepts(line) { stars(line) } else { 0 }
  }

  phrase = parse(line) else return 0
  if filled != @pattern[..filled.size] { return 0 }
  beginning = Beginning {
    beats: filled.size,
    phrase,
    is_one_word: line.size == 1,
    has_hero: has_hero(line),
    has_story: has_story(line),
  }

  if not tried.add(beginning) { return 0 }

  var most = 0
  for word in @vocabulary {
    if most == 3 or phrase.after(word.kind) is none { continue }  // This only saves time.
    line.push(word)
    most = max(most, @best_ending(edit line, edit tried))
    _ = line.pop()
  }

  most
}

// `tried` has the number of beats and the phrase of each beginning that has led nowhere.
fn Referee.can_finish(self, edit line: List<Word>, edit tried: Set<(Int, Phrase)>) -> Bool {
  filled = beats(line)
  if filled.size >= @pattern.size { return @accepts(line) }
  phrase = parse(line) else return false
  if filled != @pattern[..filled.size] or not tried.add((filled.size, phrase)) { return false }

  for word in @vocabulary {
    if phrase.after(word.kind) is none { continue }  // This only saves time.
    line.push(word)
    if @can_finish(edit line, edit tried) { return true }
    _ = line.pop()
  }

  false
}

fn beats(line: [Word]) -> List<Stress> { line.flat_map(word => word.stresses) }

fn parse(line: [Word]) -> Phrase? {
  var phrase = Phrase {}
  for word in line { phrase = try phrase.after(word.kind) }
  phrase
}
