import ./poems

fn empty_line() -> Line {
  Line.start(poems.all[0].puzzle()) else panic("it can't be finished")
}

test "the five linking verbs get two shares between them, as each other kind of verb gets one" {
  line = empty_line()
  verbs = line.puzzle.words.filter(word => word.kind.part is :verb)
  var rng = random.new(1), linking = 0
  for _ in 0..1000 {
    word = pick(verbs, line, [], edit rng) else panic("there are no verbs")
    if "became felt looked seemed turned".words().has(word.spelling()) { linking += 1 }
  }

  expect 350 <= linking <= 450
}

test "a near miss is the right kind of word" {
  spellings = near_misses(empty_line()).map(word => word.spelling())

  // Both are off the beat, but only an adjective can begin a line.
  expect spellings.has("purple") and not spellings.has("tickled")
}
