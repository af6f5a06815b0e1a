import ./puzzle { Position }

test "a poem's words suit its hero, and leave out the rhymes that it has used" {
  spellings = all[0].words().map(word => word.spelling())
  expect all[0].rhyme_words() == ["moon", "bassoon"]
  expect ["he", "his", "spoon"].all(word => spellings.has(word))
  expect not ["she", "her", "moon", "bassoon"].any(word => spellings.has(word))
}

test "punctuation isn't part of a rhyme" { expect last_word(`It said "Drat!"`) == "Drat" }

test "a poem's rhyme is the one that its first two lines end with" {
  for poem in all {
    known = vocabulary.all.filter(word => poem.rhyme_words().has(word.spelling()))
    expect known.all(word => word.rhyme == poem.rhyme)
  }
}

test "every poem leaves several rhymes to choose from" {
  for poem in all {
    expect poem.words().count(word => word.rhyme == poem.rhyme) >= 5
  }
}

test "every poem can be finished, with a choice of first words" {
  for poem in all { expect poem.puzzle().helpful_words(Position {}).size >= 5 }
}
