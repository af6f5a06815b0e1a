import random
import /test/referee
import ./dropper
import ./line { Line }
import ./samples { limerick_for }

fn keepers(ending: Str) -> Limerick {
  Limerick {
    lines: [
      "A keeper who worked at the zoo",
      "Gave a llama a bubbly shampoo.",
      "She slipped on the soap,",
      "Shot away down a slope,",
      ending,
    ],
    points: 7,
  }
}

fn stars_for(ending: Str) -> Int { stars_of(keepers(ending)) }

test stars_for {
  "She politely adopted a gnu!"            => 2
  "So a penguin adopted a gnu!"            => 1
  "So the bubbles collapsed and she flew!" => 2
  "And then she adopted a gnu!"            => 1
  "SHE hugged the Llama, too!"             => 3
  "Sheep soaped his llamas!"               => 1
  "So he hugged a vicar!"                  => 2
  "... “So,she—LLAMA!”"                    => 3
  "'She' was\tllama-like"                  => 3
  "'She tickled the llama with glue!'"     => 3
  "So she tickled a llama-like gnu!"       => 3
  "She'd tickled the llama with glue!"     => 2
  "She'd got the llama’s shoe"             => 1
  "Sheé met llama2"                        => 1
  ""                                       => 1
}

fn witchs_stars(ending: Str) -> Int { stars_of(limerick_for("A witch", ending)) }

test witchs_stars {
  "So she took the owl's chair!"       => 2
  "So she took the owl’s chair!"       => 2
  "So she took the witch's chair!"     => 2
  "So she took the owls' chair!"       => 3
  "So she took the 'owls' to a chair!" => 3
}

test "an apostrophe makes no difference in the first four lines" {
  var limerick = limerick_for("A pirate", "So he sat on a shoe!")
  limerick.lines[0] = "A pirate who {each("hadnt", "hadn’t", "had'n't")} a crew"
  expect stars_of(limerick) == 2
}

test "a limerick has no stars if any of its first four lines is reworded" {
  var limerick = keepers("So she tickled the llama with glue!")
  at = each(0..4)
  limerick.lines[at] = each("", "{limerick.lines[at]} again", poems.all[0].lines[at])
  expect stars_of(limerick) == 0
}

test "capitals and punctuation don't matter in the first four lines either" {
  var limerick = keepers("So she tickled the llama with glue!")
  at = each(0..4)
  limerick.lines[at] = "  {limerick.lines[at].upper_ascii().replace(",", "")}!"
  expect stars_of(limerick) == 3
}

test "a line's text has the stars that it earned in play" {
  poem = each(poems.all)
  start = Line.start(poem.puzzle()) else panic("it can't be finished")
  var rng = random.new(1)
  for _ in 0..20 {
    var line = copy start
    while not line.is_accepted() {
      _ = line.add(dropper.mixed(line, [], Set(), edit rng) else panic("there are no words"))
    }

    [first, second, third, fourth] = poem.lines
    limerick = Limerick { lines: [first, second, third, fourth, line.written()], points: 0 }
    expect stars_of(limerick) == referee.stars(line.words)
  }
}

test "any last line has a star or more" (ending: Text) { expect stars_for(ending) >= 1 }
