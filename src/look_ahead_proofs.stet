// Proofs that judging a word by the line's position gives the same answers as rules.stet, which
// looks at the whole line.
import ./outlook { Standing, move_of, reaches_stars }
import ./puzzle { Goal, Position, reaches_end }
import ./rules {
  Ending, beats, can_be_completed, can_earn, completes, is_last_line, parse, stars_of,
}
import ./stars { Tally, merit_of }
import ./words { Word }

// The position describes these words, and they only fill the pattern if they finish the line.
pub spec fn stands_at(goal: Goal, line: [Word], position: Position) -> Bool {
  position.beat <= goal.pattern.size
    and beats(line) == goal.pattern[..position.beat]
    and parse(line) == position.phrase
    and (position.beat == goal.pattern.size) == is_last_line(goal, line)
}

// The tally describes these words.
pub spec fn tallies(line: [Word], tally: Tally) -> Bool {
  tally.opening_words == min(line.size, 2)
    and tally.has_hero == rules.opens_with_hero(line)
    and tally.has_story == rules.has_story_word(line)
}

// The look-ahead never accepts a word that leads nowhere.
pub proof fn reaching_the_end_completes(
  goal: Goal,
  vocabulary: [Word],
  line: [Word],
  from: Position,
) {
  require stands_at(goal, line, from), reaches_end(goal, vocabulary, from)
  claim can_be_completed(goal, vocabulary, line)
  decreases goal.pattern.size - from.beat

  if from.beat == goal.pattern.size {
    prove completes(goal, vocabulary, line, Ending { words: [] }.words)
  } else {
    word = vocabulary.first_where(
      each => goal.step(from, each) is :fits(next) and reaches_end(goal, vocabulary, next)
    ) else return
    :fits(to) = goal.step(from, word) else return
    reaching_the_end_completes(goal, vocabulary, line + [word], to)
    prove every rest: Ending {
      if completes(goal, vocabulary, line + [word], rest.words) {
        completes(goal, vocabulary, line, Ending { words: [word] + rest.words }.words)
      }
    }
  }
}

proof fn beginning_parses(line: [Word], rest: [Word]) {
  claim if parse(line + rest) is not none { parse(line) is not none }
  decreases rest.size

  if rest.size > 0 { beginning_parses(line, rest[..rest.size - 1]) }
}

// A word of a finished line fits where it stands.
pub proof fn used_word_fits(goal: Goal, line: [Word], from: Position, word: Word, rest: [Word]) {
  require stands_at(goal, line, from), is_last_line(goal, line + [word] + rest)
  claim goal.step(from, word) is :fits(_)

  beginning_parses(line + [word], rest)
}

// The look-ahead never refuses a word that leads somewhere.
pub proof fn completing_reaches_the_end(
  goal: Goal,
  vocabulary: [Word],
  line: [Word],
  from: Position,
  rest: [Word],
) {
  require stands_at(goal, line, from), completes(goal, vocabulary, line, rest)
  claim reaches_end(goal, vocabulary, from)
  decreases rest.size

  word = rest.first() else return
  used_word_fits(goal, line, from, word, rest[1..])
  :fits(to) = goal.step(from, word) else return
  completing_reaches_the_end(goal, vocabulary, line + [word], to, rest[1..])
}

// So the look-ahead reaches the end exactly when the line can be finished.
pub proof fn reaching_the_end_is_exact(
  goal: Goal,
  vocabulary: [Word],
  line: [Word],
  from: Position,
) {
  require stands_at(goal, line, from)
  claim reaches_end(goal, vocabulary, from) == can_be_completed(goal, vocabulary, line)

  if reaches_end(goal, vocabulary, from) {
    reaching_the_end_completes(goal, vocabulary, line, from)
  }

  prove every rest: Ending {
    if completes(goal, vocabulary, line, rest.words) { reaches_end(goal, vocabulary, from) }
  } by {
    completing_reaches_the_end(goal, vocabulary, line, from, rest.words)
  }
}

// And the words that the look-ahead accepts are exactly those that lead to a finished line.
pub proof fn look_ahead_is_exact(
  goal: Goal,
  vocabulary: [Word],
  line: [Word],
  from: Position,
  word: Word,
) {
  require stands_at(goal, line, from)
  claim (goal.step(from, word) is :fits(to) and reaches_end(goal, vocabulary, to))
    == can_be_completed(goal, vocabulary, line + [word])

  prove every rest: Ending {
    if completes(goal, vocabulary, line + [word], rest.words) { goal.step(from, word) is :fits(_) }
  } by {
    used_word_fits(goal, line, from, word, rest.words)
  }

  if goal.step(from, word) is :fits(next) {
    reaching_the_end_is_exact(goal, vocabulary, line + [word], next)
  }
}

// If a line can be finished, so can any beginning of it.
pub proof fn beginning_can_be_completed(goal: Goal, vocabulary: [Word], line: [Word], size: Size) {
  require size <= line.size, can_be_completed(goal, vocabulary, line)
  require every word in line { vocabulary.has(word) }
  claim can_be_completed(goal, vocabulary, line[..size])

  prove every rest: Ending {
    if completes(goal, vocabulary, line, rest.words) {
      completes(goal, vocabulary, line[..size], Ending { words: line[size..] + rest.words }.words)
    }
  }
}

// Whatever the tally, reaching the end is reaching one star. So one table serves for both.
pub proof fn reaching_the_end_earns_a_star(goal: Goal, vocabulary: [Word], from: Standing) {
  claim reaches_end(goal, vocabulary, from.position) == reaches_stars(goal, vocabulary, from, 1)
  decreases goal.pattern.size - from.position.beat

  prove every word in vocabulary {
    if move_of(goal, from.position, word) is some(move) {
      reaches_end(goal, vocabulary, move.to) == reaches_stars(goal, vocabulary, from.after(move), 1)
    }
  } by {
    if move_of(goal, from.position, word) is some(next) {
      reaching_the_end_earns_a_star(goal, vocabulary, from.after(next))
    }
  }
}

pub spec fn describes(goal: Goal, line: [Word], standing: Standing) -> Bool {
  stands_at(goal, line, standing.position) and tallies(line, standing.tally)
}

pub proof fn tally_follows(line: [Word], tally: Tally, word: Word) {
  require tallies(line, tally)
  claim tallies(line + [word], tally.after(merit_of(word)))
}

// The outlook never promises a star that can't be earned.
proof fn reached_stars_are_earned(
  goal: Goal,
  vocabulary: [Word],
  line: [Word],
  from: Standing,
  stars: Int,
) {
  require describes(goal, line, from), reaches_stars(goal, vocabulary, from, stars)
  claim can_earn(goal, vocabulary, line, stars)
  decreases goal.pattern.size - from.position.beat

  if from.position.beat == goal.pattern.size {
    prove completes(goal, vocabulary, line, Ending { words: [] }.words)
  } else {
    word = vocabulary.first_where(
      each => move_of(goal, from.position, each) is some(next)
        and reaches_stars(goal, vocabulary, from.after(next), stars)
    ) else return
    move = move_of(goal, from.position, word) else return
    reached_stars_are_earned(goal, vocabulary, line + [word], from.after(move), stars)
    prove every rest: Ending {
      if completes(goal, vocabulary, line + [word], rest.words) {
        longer = Ending { words: [word] + rest.words }
        completes(goal, vocabulary, line, longer.words)
          and line + longer.words == line + [word] + rest.words
      }
    }
  }
}

// The outlook never misses a star that can be earned.
proof fn earned_stars_are_reached(
  goal: Goal,
  vocabulary: [Word],
  line: [Word],
  from: Standing,
  rest: [Word],
  stars: Int,
) {
  require describes(goal, line, from),
    completes(goal, vocabulary, line, rest),
    stars_of(line + rest) >= stars
  claim reaches_stars(goal, vocabulary, from, stars)
  decreases rest.size

  word = rest.first() else return
  used_word_fits(goal, line, from.position, word, rest[1..])
  move = move_of(goal, from.position, word) else return
  tally_follows(line, from.tally, word)
  earned_stars_are_reached(goal, vocabulary, line + [word], from.after(move), rest[1..], stars)
}

// So the outlook reaches just the stars that the line could earn.
pub proof fn reaching_stars_is_exact(
  goal: Goal,
  vocabulary: [Word],
  line: [Word],
  from: Standing,
  stars: Int,
) {
  require describes(goal, line, from)
  claim reaches_stars(goal, vocabulary, from, stars) == can_earn(goal, vocabulary, line, stars)

  if reaches_stars(goal, vocabulary, from, stars) {
    reached_stars_are_earned(goal, vocabulary, line, from, stars)
  }

  prove every rest: Ending {
    if completes(goal, vocabulary, line, rest.words) and stars_of(line + rest.words) >= stars {
      reaches_stars(goal, vocabulary, from, stars)
    }
  } by {
    earned_stars_are_reached(goal, vocabulary, line, from, rest.words, stars)
  }
}

// And after any word, it reaches just the stars that the longer line could earn.
pub proof fn stars_ahead_are_exact(
  goal: Goal,
  vocabulary: [Word],
  line: [Word],
  from: Standing,
  word: Word,
  stars: Int,
) {
  require describes(goal, line, from)
  claim (move_of(goal, from.position, word) is some(move)
      and reaches_stars(goal, vocabulary, from.after(move), stars))
    == can_earn(goal, vocabulary, line + [word], stars)

  move = move_of(goal, from.position, word) else return
  reaching_stars_is_exact(goal, vocabulary, line + [word], from.after(move), stars)
}
