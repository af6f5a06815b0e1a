// How words sound, set down apart from the stored data, for tests to compare that with.
import ./words { Rhyme }

// The spellings of each sound. The first row that matches wins, so "boat" isn't heard as "hat".
pub table endings(rhyme: Rhyme) -> Str {
  :moon   => "OON UNE"
  :boat   => "OAT OTE"
  :sea    => "EE EA KEY BRIE BRIS"
  :hat    => "AT"
  :bread  => "BED SHED LED RED FED SPED EAD"
  :zoo    => "OO OE EW LUE DUE GNU"
  :train  => "AIN ANE AGNE"
  :queen  => "EEN EAN ENE INE"
  :peas   => "EEZE EZE EESE EAS EES KEYS SKIS"
  :hair   => "AIR AIRE ARE BEAR PEAR BERT THERE"
  :lake   => "AKE AQUE STEAK"
  :belly  => "ELly ELi ELli"
  :noodle => "OOdle Udel EUdal"
}

// The rhyme that a word's spelling suggests, whichever of its letters are capitals.
pub fn rhyme_of(word: Str) -> Rhyme? {
  Rhyme.all.first_where(
    rhyme => endings(rhyme)
      .words()
      .any(ending => word.lower_ascii().ends_with(ending.lower_ascii()))
  )
}

// How each word is said, in a form that's easy to check by reading a list aloud. A word that isn't
// here is one strong syllable.
const sayings = """
  da: a and at ate big but fell felt for found from got had in like looked met most of old on poor
  da: quite ran sang seemed small so the then till took turned wee went wet with
  DUM da: backward badger bagpipes belly bishop bonnet borrowed bucket buttered cabbage cuddled
  DUM da: custard deli doodle dumplings eyebrows feudal flattened fluffy frightened galloped giggled
  DUM da: glumly gravy grumpy hairy hiccuped into jelly juggled knitted nibbled noodle over painted
  DUM da: penguin pickles polished poodle proudly pudding purple rather sideways sleepy slippers
  DUM da: slithered smelly softly soggy spotted sticky strudel teapot telly tickled tiny tiptoed
  DUM da: trousers trumpet tumbled turnip under very waddled walrus welly whiskers whistled wildly
  DUM da: wobbly yodeled
  da DUM: about absurd admired affair afloat ahead alarmed annoyed around away baboon balloon bamboo
  da DUM: bassoon became behind beside bizarre canoe champagne collapsed confused cravat cuisine
  da DUM: debris despair devoured disdain eclair eloped embraced escaped fondue gazelle giraffe
  da DUM: goatee immense immune insane instead kazoo lagoon machine maroon marquee mistake mustache
  da DUM: opaque outside polite puree raccoon ravine refrain remote sardine serene settee settees
  da DUM: shampoo tattoo trapeze trombone tureen typhoon until urbane withdrew without
  DUM da da: bicycle broccoli chocolate crocodile elegant elephant furious gracefully hypnotized
  DUM da da: marmalade marvelous merrily musical noisily octopus pelican pitiful porcupine
  DUM da da: pulverized sausages sheepishly slippery solemnly terribly underpants utterly visited
  da DUM da: adopted bamboozled banana bewildered caboodle cavorted confetti discovered discreetly
  da DUM da: enormous erupted exploded extremely flamingo galoshes gigantic gorilla indignant
  da DUM da: insulted invented majestic meandered pajamas piano politely potatoes salami saluted
  da DUM da: serenely skedaddled spaghetti suspicious umbrella volcano
  da da DUM: afternoon camembert chimpanzee chimpanzees clarinet cockatoo debonair disappeared
  da da DUM: dungarees gasoline impolite kangaroo lemonade macaroon millionaire overcooked overdue
  da da DUM: overfed overhead overturned referee submarine tambourine tangerine trampoline underfed
  da da DUM: underneath violin
  DUM da da DUM: didgeridoo hullabaloo
  da DUM da da: accordion apologized asparagus barometer inflatable invisible librarian magnificent
  da DUM da da: preposterous remarkably rhinoceros ridiculous triumphantly
  da da DUM da: apoplectic armadillo ballerina gorgonzola labradoodle macaroni pirouetted ravioli
  da da DUM da: serenaded tapioca unexpected vermicelli
  da da DUM da da: hippopotamus unbelievable
  """

// Returns the word's beats, such as "da DUM da".
pub fn chant_of(spelling: Str) -> Text {
  for line in sayings.lines() {
    (chant, some(spellings)) = line.cut(':') else panic("a line has no colon")
    if spellings.words().has(spelling) { return chant }
  }

  "DUM"
}
