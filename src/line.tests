import random
import ./player { referee_of }
import ./poems
import ./puzzle { Goal }
import ./samples { empty_line, line_for, word_for }

// Its last line goes da DUM da da DUM da da DUM.
fn moon_line(spellings: Str) -> Line { line_for("There was an old man from the moon", spellings) }

test "a line is accepted at its last beat" {
  expect not moon_line("and galloped away with a").is_accepted()
  line = moon_line("and galloped away with a spoon")
  expect line.is_accepted() and line.written() == "And galloped away with a spoon!"
  expect line.points() == 9 + 64 + 16 + 16 + 1 + 25
}

test "plain English that scans and rhymes is accepted" {
  (opening, spellings) = each(
    ("A duchess", "and then galloped away with a spoon"),
    ("A duchess", "and so galloped away with a spoon"),
    ("A duchess", "she then galloped away with a spoon"),
    ("A duchess", "she turned into a hairy baboon"),
    ("A duchess", "she looked under a hairy baboon"),
    ("A duchess", "she became a enormous baboon"),
    ("There was", "he tickled a very big prune"),
    ("There was", "till sausages tickled a prune"),
    ("A sleepwalking", "he very discreetly ate thread"),
    ("A sleepwalking", "a bucket of custard turned red"),
  )

  expect line_for(opening, spellings).is_accepted()
}

// Whether the game takes each of these words in turn, and they finish the line.
fn wins(opening: Str, spellings: Str) -> Bool {
  var line = line_for(opening)
  spellings.words().all(spelling => line.add(word_for(line, spelling)) is none)
    and line.is_accepted()
}

test "nobody seemed or looked a thing that doesn't begin with a" {
  lines = [
    ("A vicar", "most ridiculous trousers seemed steak"),
    ("A lady", "she very serenely looked brie"),
    ("A daring", "the very old walrus seemed jelly"),
    ("A daring", "the very old goat seemed old jelly"),
    ("There was", "the very old goat seemed the prune"),
    ("A vicar", "and a very old goat looked his rake"),
  ]

  expect lines.filter(((opening, spellings)) => wins(opening, spellings)) == []
}

test "the other uses of such verbs win" {
  (opening, spellings, points) = each(
    ("A vicar", "most ridiculous trousers seemed fake", 232),
    ("A vicar", "most ridiculous trousers looked fake", 232),
    ("A vicar", "most ridiculous trousers turned steak", 241),
    ("A vicar", "most ridiculous trousers felt steak", 221),
    ("A keeper", "and a very old goat seemed a shoe", 104),
    ("A keeper", "and a very old goat looked a shoe", 104),
    ("A duchess", "she looked under a hairy baboon", 132),
    ("There was", "the goat looked away with a spoon", 119),
    ("A duchess", "she became the enormous baboon", 154),
  )

  expect wins(opening, spellings) and line_for(opening, spellings).points() == points
}

test "a verb takes its object, and a noun doesn't pass for an adjective" {
  borrowed = moon_line("he borrowed a goat with a spoon")
  expect borrowed.is_accepted() and borrowed.points() == 127

  // Only as an adjective could it lead on, to "old spoon".
  var tickled = moon_line("he tickled a")
  expect tickled.add(word_for(tickled, "penguin")) == :dead_end
}

test "a word that's refused leaves the line as it was" {
  var line = moon_line("and galloped away with a")
  expect line.add(word_for(line, "goat")) == :no_rhyme
  expect line.written() == "And galloped away with a!" and line.position.beat == 7
}

test "a becomes an before a vowel" {
  expect moon_line("a elephant tickled a").shown_words() == ["an", "ELephant", "TICKled", "a"]
}

test "only a becomes an, before each vowel and nothing else, and it still scores 1" {
  (spelling, article) = each(
    ("absurd", "an"),
    ("enormous", "an"),
    ("immense", "an"),
    ("opaque", "an"),
    ("urbane", "an"),
    ("bizarre", "a"),
  )

  line = moon_line("he bought a {spelling}")
  expect line.written() == "He bought {article} {spelling}!"
  expect line.points() == 4 + 36 + 1 + spelling.size * spelling.size
  expect moon_line("he bought the {spelling}").written() == "He bought the {spelling}!"
}

test "taking a word back takes back its beats and its points" {
  var line = moon_line("and galloped away")
  expect line.take_back()?.shown == "aWAY"
  expect line.position == moon_line("and galloped").position and line.points() == 9 + 64

  var empty = moon_line("")
  expect empty.take_back() is none and empty.position == Position {}
}

test "a puzzle that can't be finished has no line" {
  expect Line.start(Puzzle(Goal { pattern: [:strong], rhyme: :moon }, [])) is none
}

test "any run of helpful words ends in a line that scans and rhymes" (
  number: u8,
  choices: [u16; 10],
) {
  poem = poems.all[number % poems.all.size]
  var line = empty_line(poem)
  for choice in choices {
    if line.is_accepted() { break }
    helpful = line.puzzle.helpful_words(line.position)
    expect line.add(helpful[choice % helpful.size]) is none
  }

  beats = line.words
    .flat_map(word => word.stresses)
    .map(stress => if stress is :weak { "da" } else { "DUM" })
  expect line.is_accepted() and beats.join("-") == poem.meter.beats
  expect line.words.last()?.rhyme == poem.rhyme
}

test "the game and the referee agree on every word, at each step of a line" {
  var line = empty_line(each(poems.all))
  referee = referee_of(line)
  var rng = random.new(1)
  while not referee.accepts(line.words) {
    helpful = line.puzzle.words.filter(word => referee.helps(line.words, word))
    expect not line.is_accepted() and line.puzzle.helpful_words(line.position) == helpful
    expect line.add(rng.choice(helpful) else panic("it can't be finished")) is none
  }

  expect line.is_accepted()
}

test "the game and the referee agree on the stars within reach, at each step of a line" {
  var line = empty_line(each(poems.all))
  referee = referee_of(line)
  var rng = random.new(each(0..3))
  expect line.stars_in_reach() == 3
  while not line.is_accepted() {
    helpful = line.puzzle.helpful_words(line.position)
    expect line.add(rng.choice(helpful) else panic("it can't be finished")) is none
    expect line.stars_in_reach() == referee.most_stars(line.words)
  }
}

// Whether the word can stand in a three-star line that begins with this one.
fn fits_three_star_line(line: Line, word: Word, edit tried: Set<Standing>) -> Bool {
  if line.stars_in_reach() < 3 { return false }
  if line.words.has(word) { return referee_of(line).most_stars(line.words) == 3 }
  if not tried.add(line.standing()) { return false }
  for next in [word] + line.puzzle.helpful_words(line.position) {
    var longer = copy line
    if longer.add(next) is none and fits_three_star_line(longer, word, edit tried) { return true }
  }

  false
}

// The story words that can't.
fn misfits(line: Line) -> List<Text> {
  line.puzzle.words.filter_map(word => {
    var tried = Set<Standing>()
    if word.is_story and not fits_three_star_line(line, word, edit tried) {
      Text(word.shown)
    } else {
      none
    }
  })
}

test "every story word can stand in a three-star line" {
  line = empty_line(each(poems.all))
  expect misfits(line) == []
}
