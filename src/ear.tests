// How words sound, set down apart from the stored data, for tests to compare that with.
import ./words { Rhyme }

// The spellings of each sound. The first row that matches wins, so "boat" isn't heard as "hat".
pub table endings(rhyme: Rhyme) -> Str {
  :moon   => "OON UNE"
  :boat   => "OAT OTE"
  :sea    => "EE EA KEY BRIE BRIS"
  :hat    => "AT"
  :bread  => "BED SHED LED RED FED SPED EAD"
  :zoo    => "OO OE EW LUE DUE GNU"
  :train  => "AIN ANE AGNE"
  :queen  => "EEN EAN ENE INE"
  :peas   => "EEZE EZE EESE EAS EES KEYS SKIS"
  :hair   => "AIR AIRE ARE BEAR PEAR BERT THERE"
  :lake   => "AKE AQUE STEAK"
  :belly  => "ELly ELi ELli"
  :noodle => "OOdle Udel EUdal"
}

// The rhyme that a word's spelling suggests, whichever of its letters are capitals.
pub fn rhyme_of(word: Str) -> Rhyme? {
  Rhyme.all.first_where(
    rhyme => endings(rhyme)
      .words()
      .any(ending => word.lower_ascii().ends_with(ending.lower_ascii()))
  )
}

// How each word is said, in a form that's easy to check by reading a list aloud. A word that isn't
// here is one strong syllable.
const sayings = """
  da: a and at ate big but fell felt for found from got had in like looked met most of old on poor
  da: quite ran sang seemed small so the then till took turned wee went wet with
  DUM da: armor artist backflip backward badger bagpipes baker belly bishop bonnet borrowed bubbles
  DUM da: bubbly bucket buttered cabbage cackled carrots cauldron charming countess crayons crumpets
  DUM da: crumpled crusty cuddled custard daring deli dentist dentures diver doodle dragon
  DUM da: drawbridge dumplings eager easel emptied eyebrows feathers feudal flattened fluffy
  DUM da: frightened galloped gargled giggled glumly goggles gravy grumpy hairy hanky helmet
  DUM da: hiccuped hurried icing inky into jelly juggled keeper kitten kneaded knitted knotted lady
  DUM da: lathered lectured lifeguard llama lunar mayor muddy mumbled nibbled noodle over paddle
  DUM da: painted palace parrot penguin pickles pillow pirate polished poodle practiced proudly
  DUM da: pudding purple rabbit rather rusty seasick sideways sizzled skidded sleepy slippers
  DUM da: slithered smelly softly soggy spotted steeple sticky stranded strudel sunburned swatted
  DUM da: tadpoles tangled teapot telly thirsty tickled tiny tiptoed toasted tooted toothless
  DUM da: traveled treasure trousers trumpet tumbled turnip under vanished very vicar voters waddled
  DUM da: walrus welly whiskers whistled wildly wizard wobbly wriggled yodeled
  da DUM: about absurd admired affair afloat ahead alarmed annoyed around away baboon balloon bamboo
  da DUM: bassoon became behind beside bizarre canoe champagne collapsed complained confused cravat
  da DUM: cuisine debris despair devoured disdain eclair eloped embraced escaped fondue gazelle
  da DUM: giraffe goatee immense immune insane instead kazoo lagoon machine maroon marquee meowed
  da DUM: mirage mistake mustache opaque outside polite puree pursued raccoon ravine refrain remote
  da DUM: sardine serene settee settees shampoo tattoo trapeze trombone tureen typhoon until urbane
  da DUM: withdrew without
  DUM da da: bicycle broccoli chocolate crocodile elegant elephant furious gracefully hypnotized
  DUM da da: magical marmalade marvelous merrily musical noisily octopus pelican pitiful porcupine
  DUM da da: pulverized sausages secondhand sheepishly shoelaces slippery solemnly sorrowful
  DUM da da: talkative terribly thunderous underpants utterly visited
  da DUM da: adopted allergic bamboozled banana bewildered caboodle cavorted confetti demolished
  da DUM da: discovered discreetly elected enormous erupted evicted exploded extremely flamingo
  da DUM da: galoshes gigantic gorilla indignant insulted invented inventive invited majestic
  da DUM da: meandered pajamas piano politely potatoes salami saluted serenely skedaddled spaghetti
  da DUM da: suspicious umbrella volcano
  da da DUM: afternoon camembert chimpanzee chimpanzees clarinet cockatoo debonair disappeared
  da da DUM: dungarees gasoline impolite kangaroo lemonade macaroon millionaire overcooked overdue
  da da DUM: overfed overhead overturned referee submarine tambourine tangerine trampoline underfed
  da da DUM: underneath violin
  DUM da da DUM: didgeridoo hullabaloo
  da DUM da da: accordion apologized asparagus barometer inflatable invisible librarian magnificent
  da DUM da da: preposterous remarkably rhinoceros ridiculous triumphantly
  da da DUM da: apoplectic armadillo ballerina gorgonzola labradoodle macaroni pirouetted ravioli
  da da DUM da: serenaded tapioca unexpected vermicelli
  da da DUM da da: hippopotamus unbelievable
  """

// Returns the word's beats, such as "da DUM da".
pub fn chant_of(spelling: Str) -> Text {
  for line in sayings.lines() {
    (chant, some(spellings)) = line.cut(':') else panic("a line has no colon")
    if spellings.words().has(spelling) { return chant }
  }

  "DUM"
}
