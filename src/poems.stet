// The limericks that need a last line.
import ./puzzle { Goal, Puzzle }
import ./vocabulary
import ./words { Rhyme, Word, stresses_of }

// Whom a poem is about.
pub table Hero | pronoun: Str | possessive: Str {
  man          | "he"         | "his"
  woman        | "she"        | "her"
}

// The beat of a last line.
pub table Meter  | beats: Str {
  short          | "da-DUM-da-da-DUM-da-da-DUM"
  long           | "da-da-DUM-da-da-DUM-da-da-DUM"
  short_trailing | "da-DUM-da-da-DUM-da-da-DUM-da"
  long_trailing  | "da-da-DUM-da-da-DUM-da-da-DUM-da"
}

pub data Poem {
  hero: Hero,
  meter: Meter,
  rhyme: Rhyme,
  lines: [Text; 4],
  // The spellings of the words that belong to its scene, with spaces between them.
  story: Text,
}

// A poem is known by this everywhere, and no two have the same.
pub fn Poem.first_line(self) -> Str { @lines[0] }

pub fn Poem.puzzle(self) -> Puzzle {
  Puzzle(Goal { pattern: stresses_of(@meter.beats), rhyme: @rhyme }, @words())
}

// The last word of a line, without its punctuation, and how far along the line it begins.
pub data EndWord { text: Text, column: Size }

// The words that end the first two lines.
pub fn Poem.rhyme_words(self) -> [EndWord; 2] { [last_word(@lines[0]), last_word(@lines[1])] }

fn last_word(line: Str) -> EndWord {
  start = if line.find_last(' ') is some(space) { space + 1 } else { 0 }
  column = line.bytes.skip(start, punctuation)
  EndWord { text: line[column..].trim_chars(punctuation), column }
}

const punctuation = ascii_set(".,!\"")

// The words that fall for this poem. The rhymes that it has already used are left out.
pub fn Poem.words(self) -> List<Word> {
  used = @rhyme_words().map(word => word.text.lower_ascii())
  story = @story.words().list()
  var found = vocabulary.common.filter(word => not used.has(word.spelling()))
    + vocabulary.reserved.filter(word => story.has(word.spelling()))
  for edit word in found { word.is_story = story.has(word.spelling()) }
  found.push(Word(@hero.pronoun, :pronoun))
  found.push(Word(@hero.possessive, :definite))
  found
}

pub const all: List<Poem> = [
  Poem {
    hero: :man,
    meter: :short,
    rhyme: :moon,
    lines: [
      "There was an old man from the moon",
      "Who practiced all night on bassoon.",
      "When the neighbors complained,",
      "He looked terribly pained,",
    ],
    story: "practiced night complained pained lunar tooted din musical stars",
  },
  Poem {
    hero: :woman,
    meter: :long,
    rhyme: :moon,
    lines: [
      "A duchess got stranded in June",
      "At the top of a very tall dune.",
      "She sat there a week",
      "With some sand on her cheek,",
    ],
    story: "stranded week sand cheek palm sizzled sunburned thirsty mirage",
  },
  Poem {
    hero: :man,
    meter: :short,
    rhyme: :boat,
    lines: [
      "A bishop who lived on a boat",
      "Had a frog that was stuck in his throat.",
      "It sang bass in the choir",
      "And refused to retire,",
    ],
    story: "bishop frog choir croaked hymn hoarse preached tadpoles gargled",
  },
  Poem {
    hero: :woman,
    meter: :long,
    rhyme: :boat,
    lines: [
      "A mayor, to capture the vote,",
      "Did a backflip right over the moat.",
      "As the crowd gave a cheer,",
      "She slid by on her ear,",
    ],
    story: "mayor backflip crowd cheer voters drawbridge skidded muddy elected",
  },
  Poem {
    hero: :woman,
    meter: :short,
    rhyme: :sea,
    lines: [
      "A lady who lived by the sea",
      "Invited a squid round for tea.",
      "It poured with one arm",
      "And had buckets of charm,",
    ],
    story: "lady invited squid arm teapot inky crumpets charming sipped",
  },
  Poem {
    hero: :man,
    meter: :long,
    rhyme: :sea,
    lines: [
      "A knight with a squeak in his knee",
      "Was pursued round the yard by a bee.",
      "He clanked through the gate",
      "At a worrying rate,",
    ],
    story: "knight squeak pursued clanked gate helmet armor rusty swatted",
  },
  Poem {
    hero: :man,
    meter: :short,
    rhyme: :hat,
    lines: [
      "A wizard sat down on his hat,",
      `And the rabbit inside it said "Drat!"`,
      "He mumbled a spell,",
      "But it didn't go well,",
    ],
    story: "wizard rabbit mumbled spell wand carrots magical vanished crumpled",
  },
  Poem {
    hero: :woman,
    meter: :long,
    rhyme: :hat,
    lines: [
      "A countess who talked to her cat",
      "Found it rather too eager to chat.",
      "When it lectured till four,",
      "She could stand it no more,",
    ],
    story: "countess talked eager lectured whiskers kitten meowed talkative cream",
  },
  Poem {
    hero: :man,
    meter: :short,
    rhyme: :bread,
    lines: [
      "A sleepwalking baker named Fred",
      "Once kneaded his pillow for bread.",
      "He woke with a cough,",
      "Shook the feathers all off,",
    ],
    story: "baker kneaded pillow cough feathers dough crusty snored pajamas",
  },
  Poem {
    hero: :woman,
    meter: :long,
    rhyme: :zoo,
    lines: [
      "A keeper who worked at the zoo",
      "Gave a llama a bubbly shampoo.",
      "She slipped on the soap,",
      "Shot away down a slope,",
    ],
    story: "keeper llama soap slope bubbles bubbly slipped lathered",
  },
  Poem {
    hero: :man,
    meter: :short,
    rhyme: :zoo,
    lines: [
      "A pirate who hadn't a crew",
      "Set sail in a secondhand shoe.",
      "It leaked at the toe,",
      "So he hurried below,",
    ],
    story: "pirate sail secondhand leaked hurried parrot shoelaces seasick treasure",
  },
  Poem {
    hero: :man,
    meter: :long,
    rhyme: :train,
    lines: [
      "A dentist who traveled to Spain",
      "Left his very best teeth on the train.",
      "He whistled all day",
      "In a sorrowful way,",
    ],
    story: "dentist traveled teeth whistled sorrowful dentures gums toothless flossed",
  },
  Poem {
    hero: :woman,
    meter: :short,
    rhyme: :queen,
    lines: [
      "A highly inventive old queen",
      "Built a marmalade-powered machine.",
      "It went off with a bang,",
      "All the palace bells rang,",
    ],
    story: "inventive bang palace bells gears crown throne sticky exploded",
  },
  Poem {
    hero: :man,
    meter: :long,
    rhyme: :peas,
    lines: [
      "A dragon allergic to peas",
      "Was seized by a thunderous sneeze.",
      "He toasted the town",
      "Till the steeple turned brown,",
    ],
    story: "dragon allergic thunderous toasted town steeple scorched sparks hanky",
  },
  Poem {
    hero: :woman,
    meter: :short,
    rhyme: :hair,
    lines: [
      "A witch with remarkable hair",
      "Found a dozen young owls living there.",
      "She charged them some rent,",
      "Which was very soon spent,",
    ],
    story: "witch owls charged rent broom cauldron tangled cackled evicted",
  },
  Poem {
    hero: :man,
    meter: :long,
    rhyme: :lake,
    lines: [
      "A vicar who rowed on the lake",
      "Had a paddle made wholly of cake.",
      "When the ducks came to call,",
      "They demolished it all,",
    ],
    story: "vicar rowed paddle ducks demolished crumbs icing prayed soggy",
  },
  Poem {
    hero: :woman,
    meter: :short_trailing,
    rhyme: :belly,
    lines: [
      "A daring young diver named Nelly",
      "Came down with a smack on her belly.",
      "She emptied the pool,",
      "But she played it quite cool,",
    ],
    story: "daring diver smack emptied pool goggles lifeguard splash plunged",
  },
  Poem {
    hero: :man,
    meter: :long_trailing,
    rhyme: :noodle,
    lines: [
      "An artist who stopped for a doodle",
      "Got hopelessly tied in a noodle.",
      "He wriggled about",
      "Till he found his way out,",
    ],
    story: "artist stopped tied wriggled easel crayons knotted painted spaghetti",
  },
]
