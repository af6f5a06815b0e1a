// The limericks that need a last line.
import ./puzzle { Goal, Puzzle }
import ./vocabulary
import ./words { Rhyme, Word, stresses_of }

// Whom a poem is about.
pub table Hero | pronoun: Str | possessive: Str {
  man          | "he"         | "his"
  woman        | "she"        | "her"
}

// The beat of a last line.
pub table Meter  | beats: Str {
  short          | "da-DUM-da-da-DUM-da-da-DUM"
  long           | "da-da-DUM-da-da-DUM-da-da-DUM"
  short_trailing | "da-DUM-da-da-DUM-da-da-DUM-da"
  long_trailing  | "da-da-DUM-da-da-DUM-da-da-DUM-da"
}

pub data Poem { hero: Hero, meter: Meter, rhyme: Rhyme, lines: [Text; 4] }

pub fn Poem.puzzle(self) -> Puzzle {
  Puzzle(Goal { pattern: stresses_of(@meter.beats), rhyme: @rhyme }, @words())
}

// The words that end the first two lines.
pub fn Poem.rhyme_words(self) -> [Text; 2] { [last_word(@lines[0]), last_word(@lines[1])] }

fn last_word(line: Str) -> Text {
  line.words().last()?.trim_chars(punctuation) else panic("a line is blank")
}

const punctuation = ascii_set(".,!\"")

// The words that fall for this poem. The rhymes that it has already used are left out.
pub fn Poem.words(self) -> List<Word> {
  used = @rhyme_words().map(word => word.lower_ascii())
  var found = vocabulary.all.filter(word => not used.has(word.spelling()))
  found.push(Word(@hero.pronoun, :pronoun))
  found.push(Word(@hero.possessive, :definite))
  found
}

pub const all: List<Poem> = [
  Poem {
    hero: :man,
    meter: :short,
    rhyme: :moon,
    lines: [
      "There was an old man from the moon",
      "Who practiced all night on bassoon.",
      "When the neighbors complained,",
      "He looked terribly pained,",
    ],
  },
  Poem {
    hero: :woman,
    meter: :long,
    rhyme: :moon,
    lines: [
      "A duchess got stranded in June",
      "At the top of a very tall dune.",
      "She sat there a week",
      "With some sand on her cheek,",
    ],
  },
  Poem {
    hero: :man,
    meter: :short,
    rhyme: :boat,
    lines: [
      "A bishop who lived on a boat",
      "Had a frog that was stuck in his throat.",
      "It sang bass in the choir",
      "And refused to retire,",
    ],
  },
  Poem {
    hero: :woman,
    meter: :long,
    rhyme: :boat,
    lines: [
      "A mayor, to capture the vote,",
      "Did a backflip right over the moat.",
      "As the crowd gave a cheer,",
      "She slid by on her ear,",
    ],
  },
  Poem {
    hero: :woman,
    meter: :short,
    rhyme: :sea,
    lines: [
      "A lady who lived by the sea",
      "Invited a squid round for tea.",
      "It poured with one arm",
      "And had buckets of charm,",
    ],
  },
  Poem {
    hero: :man,
    meter: :long,
    rhyme: :sea,
    lines: [
      "A knight with a squeak in his knee",
      "Was pursued round the yard by a bee.",
      "He clanked through the gate",
      "At a worrying rate,",
    ],
  },
  Poem {
    hero: :man,
    meter: :short,
    rhyme: :hat,
    lines: [
      "A wizard sat down on his hat,",
      `And the rabbit inside it said "Drat!"`,
      "He mumbled a spell,",
      "But it didn't go well,",
    ],
  },
  Poem {
    hero: :woman,
    meter: :long,
    rhyme: :hat,
    lines: [
      "A countess who talked to her cat",
      "Found it rather too eager to chat.",
      "When it lectured till four,",
      "She could stand it no more,",
    ],
  },
  Poem {
    hero: :man,
    meter: :short,
    rhyme: :bread,
    lines: [
      "A sleepwalking baker named Fred",
      "Once kneaded his pillow for bread.",
      "He woke with a cough,",
      "Shook the feathers all off,",
    ],
  },
  Poem {
    hero: :woman,
    meter: :long,
    rhyme: :zoo,
    lines: [
      "A keeper who worked at the zoo",
      "Gave a llama a bubbly shampoo.",
      "She slipped on the soap,",
      "Shot away down a slope,",
    ],
  },
  Poem {
    hero: :man,
    meter: :short,
    rhyme: :zoo,
    lines: [
      "A pirate who hadn't a crew",
      "Set sail in a secondhand shoe.",
      "It leaked at the toe,",
      "So he hurried below,",
    ],
  },
  Poem {
    hero: :man,
    meter: :long,
    rhyme: :train,
    lines: [
      "A dentist who traveled to Spain",
      "Left his very best teeth on the train.",
      "He whistled all day",
      "In a sorrowful way,",
    ],
  },
  Poem {
    hero: :woman,
    meter: :short,
    rhyme: :queen,
    lines: [
      "A highly inventive old queen",
      "Built a marmalade-powered machine.",
      "It went off with a bang,",
      "All the palace bells rang,",
    ],
  },
  Poem {
    hero: :man,
    meter: :long,
    rhyme: :peas,
    lines: [
      "A dragon allergic to peas",
      "Was seized by a thunderous sneeze.",
      "He toasted the town",
      "Till the steeple turned brown,",
    ],
  },
  Poem {
    hero: :woman,
    meter: :short,
    rhyme: :hair,
    lines: [
      "A witch with remarkable hair",
      "Found a dozen young owls living there.",
      "She charged them some rent,",
      "Which was very soon spent,",
    ],
  },
  Poem {
    hero: :man,
    meter: :long,
    rhyme: :lake,
    lines: [
      "A vicar who rowed on the lake",
      "Had a paddle made wholly of cake.",
      "When the ducks came to call,",
      "They demolished it all,",
    ],
  },
  Poem {
    hero: :woman,
    meter: :short_trailing,
    rhyme: :belly,
    lines: [
      "A daring young diver named Nelly",
      "Came down with a smack on her belly.",
      "She emptied the pool,",
      "But she played it quite cool,",
    ],
  },
  Poem {
    hero: :man,
    meter: :long_trailing,
    rhyme: :noodle,
    lines: [
      "An artist who stopped for a doodle",
      "Got hopelessly tied in a noodle.",
      "He wriggled about",
      "Till he found his way out,",
    ],
  },
]
