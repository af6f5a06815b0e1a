import random
import /test/referee
import ./dropper
import ./samples { empty_line, limerick_for, poem_for }

// The lines are written out, as they are in a player's file, so this fails if the poem is reworded.
test "a saved limerick is matched to its poem" {
  limerick = Limerick {
    lines: [
      "A keeper who worked at the zoo",
      "Gave a llama a bubbly shampoo.",
      "She slipped on the soap,",
      "Shot away down a slope,",
      "So she tickled the llama with glue!",
    ],
    points: 128,
  }

  expect poem_of(limerick) == poem_for("A keeper") and stars_of(limerick) == 3
}

fn stars_for(ending: Str) -> Int { stars_of(limerick_for("A keeper", ending)) }

test stars_for {
  "She politely adopted a gnu!"            => 2
  "So a penguin adopted a gnu!"            => 1
  "So the bubbles collapsed and she flew!" => 2
  "And then she adopted a gnu!"            => 1
  "SHE hugged the Llama, too!"             => 3
  "Sheep soaped his llamas!"               => 1
  "So he hugged a vicar!"                  => 2
  "... “So,she—LLAMA!”"                    => 3
  "'She' was\tllama-like"                  => 3
  "'She tickled the llama with glue!'"     => 3
  "So she tickled a llama-like gnu!"       => 3
  "She'd tickled the llama with glue!"     => 2
  "She'd got the llama’s shoe"             => 1
  "Sheé met llama2"                        => 1
  ""                                       => 1
}

fn witchs_stars(ending: Str) -> Int { stars_of(limerick_for("A witch", ending)) }

test witchs_stars {
  "So she took the owl's chair!"       => 2
  "So she took the owl’s chair!"       => 2
  "So she took the witch's chair!"     => 2
  "So she took the witch‘s chair!"     => 2
  "So she took the owls' chair!"       => 3
  "So she took the 'owls' to a chair!" => 3
}

test "a straight or closing apostrophe makes no difference in the first four lines" {
  var limerick = limerick_for("A pirate", "So he sat on a shoe!")
  limerick.lines[0] = "A pirate who {each("hadnt", "hadn’t", "had'n't")} a crew"
  expect stars_of(limerick) == 2
}

test "in the first four lines, the opening curly mark splits a word" {
  (first_line, expected) =
    each(("‘A pirate who hadn't a crew’", 2), ("A pirate who hadn‘t a crew", 0))
  var limerick = limerick_for("A pirate", "So he sat!")
  limerick.lines[0] = first_line
  expect stars_of(limerick) == expected
}

test "a limerick has no stars if any of its first four lines is reworded" {
  var limerick = limerick_for("A keeper", "So she tickled the llama with glue!")
  at = each(0..4)
  limerick.lines[at] = each("", "{limerick.lines[at]} again", poems.all[0].lines[at])
  expect stars_of(limerick) == 0
}

test "capitals and punctuation don't matter in the first four lines either" {
  var limerick = limerick_for("A keeper", "So she tickled the llama with glue!")
  at = each(0..4)
  limerick.lines[at] = "  {limerick.lines[at].upper_ascii().replace(",", "")}!"
  expect stars_of(limerick) == 3
}

test "a line's text has the stars that it earned in play" {
  poem = each(poems.all)
  start = empty_line(poem)
  var rng = random.new(1)
  for _ in 0..20 {
    var line = copy start
    while not line.is_accepted() {
      _ = line.add(dropper.mixed(line, [], Set(), edit rng) else panic("there are no words"))
    }

    expect stars_of(limerick_for(poem.lines[0], line.written())) == referee.stars(line.words)
  }
}

test "any last line has a star or more" (ending: Text) { expect stars_for(ending) >= 1 }

type Spelling = so | he | she | story(u8)

table Apostrophe | mark: Str {
  straight       | "'"
  closing        | "’"
  opening        | "‘"
}

table Spacing | text: Str {
  space       | " "
  comma       | ", "
  dash        | "—"
  quote       | " ' "
}

// A word of a reworded line. It's spelled as "so", "he", "she" or one of the story words, and may
// have an apostrophe at either end or inside it.
type Reworded {
  spelling: Spelling,
  is_in_capitals: Bool,
  before: Apostrophe?,
  inside: (Apostrophe, u8)?,
  after: Apostrophe?,
  spacing: Spacing,
}

fn Reworded.written(self, poem: Poem) -> Text {
  story = poem.story.words().list()
  var word: Text = match @spelling {
    :so => "so"
    :he => "he"
    :she => "she"
    :story(choice) => story[choice % story.size]
  }

  if @is_in_capitals { word = word.upper_ascii() }
  if @inside is some((apostrophe, choice)) {
    word.insert(1 + choice % (word.size - 1), apostrophe.mark)
  }

  "{@before?.mark else ""}{word}{@after?.mark else ""}{@spacing.text}"
}

test "a word counts toward a star unless there's an apostrophe inside it" (
  choice: u8,
  words: List<Reworded>,
) {
  poem = poems.all[choice % poems.all.size]
  has_hero = words.first_items(2).any(word => word.spelling is :he | :she and word.inside is none)
  has_story = words.any(word => word.spelling is :story(_) and word.inside is none)
  ending = words.map(word => word.written(poem)).join("")
  expect stars_of(limerick_for(poem.lines[0], ending)) == 1 + Int(has_hero) + Int(has_story)
}
