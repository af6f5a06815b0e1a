// How words are used, set down apart from the stored data, for tests to compare that with.
import ./grammar { Kind }

// To check a list, read each of its words aloud in the gap.
fn words_used_as(kind: Kind) -> Str {
  match kind {
    :opener => "till until"
    :joiner => "but"
    :adder => "and"
    :upshot => "so"
    :sequel => "then"
    :pronoun => "he she"
    :indefinite => "a"
    :definite => "her his the"
    // "a very _ goat"
    :adjective => """
      absurd alarmed allergic apoplectic bald bare bewildered big bizarre blue bubbly charming clean
      confused crumpled crusty damp daring dead debonair eager elegant enormous fake fat feudal flat
      fluffy free furious gigantic green grumpy hairy hoarse huge immense immune impolite indignant
      inflatable inky insane inventive invisible knotted lunar magical magnificent majestic maroon
      marvelous mean muddy musical new old opaque overcooked overdue overfed pained pink pitiful
      plain plump polite poor preposterous purple red remote ridiculous rusty seasick secondhand
      serene sleepy slippery small smelly soggy sorrowful spotted square sticky stranded sunburned
      suspicious talkative tangled thirsty thunderous tiny toothless unbelievable underfed
      unexpected urbane vain wee wet wobbly
      """
    // "He found a _", but not "He found _"
    :singular => """
      accordion affair afternoon arm armadillo artist baboon backflip badger baker ballerina balloon
      banana bang barometer bassoon bat bean bear bed bee belly bicycle bishop boat bonnet brain
      breeze broom bucket caboodle cane canoe cat cauldron chain chair cheek cheer chimpanzee choir
      clarinet coat cockatoo cough countess crane cravat crocodile crowd crown deli dentist
      didgeridoo din diver doodle dragon drain drake drawbridge duck easel eclair elephant flake
      flamingo flea frog gate gazelle giraffe gnat gnu goat goatee gorilla hanky hare hat head
      helmet hippopotamus hullabaloo hymn kangaroo kazoo keeper key kitten knee knight labradoodle
      lady lagoon lake librarian lifeguard llama macaroon machine mare marquee mat mayor millionaire
      mirage mistake moat moon mustache night noodle note nun oat octopus owl paddle palace palm
      parrot pea pear pelican penguin piano pig pillow pirate plane poodle pool porcupine prune
      queen rabbit raccoon rake rat ravine referee refrain rhinoceros sail sardine sea settee shed
      shoe shrew sled slope smack snake sneeze sock spell splash spoon squeak squid steeple stoat
      submarine tambourine tangerine tattoo teapot telly throat throne town train trampoline trapeze
      tree trombone trumpet tune tureen turnip typhoon umbrella vat vicar violin volcano walrus wand
      week welly wheeze wig witch wizard yak zoo
      """
    // "He found _", but not "He found a _"
    :plural => """
      armor asparagus bagpipes bamboo beans bees bells broccoli bubbles camembert carrots
      chimpanzees confetti crayons cream crumbs crumpets debris dentures despair disdain ducks
      dumplings dungarees eels eyebrows feathers flair fleas galoshes gasoline gears glee glue
      goggles goo gums icing keys knees macaroni owls pajamas peas pickles potatoes rain ravioli
      rent sand sausages settees shoelaces skis slippers socks spaghetti sparks stars tadpoles teeth
      trees trousers underpants vermicelli voters whiskers
      """
    // Both "He found a _" and "He found _"
    :substance => """
      bread brie cabbage cake champagne cheese chocolate cuisine custard dough fondue gorgonzola
      grain gravy hair jam jelly lemonade marmalade pudding puree salami shampoo soap soup steak
      stew strudel tapioca tea thread treasure
      """
    // "He _ a goat", but not just "He _"
    :transitive => """
      admired adopted annoyed bamboozled borrowed bought buttered cuddled demolished devoured
      discovered elected embraced emptied evicted flattened found frightened got had hugged
      hypnotized insulted invented invited kneaded licked met overturned polished pulverized pursued
      scorched serenaded squashed swatted tickled tied toasted took visited
      """
    // "He _", but not "He _ a goat"
    :intransitive => """
      apologized burped cackled cavorted clanked collapsed complained danced disappeared eloped
      erupted escaped fell fled flew galloped giggled hiccuped hurried leaked meandered meowed
      pirouetted plunged prayed sat sizzled skedaddled skidded slept slipped slithered snored spat
      sped talked tiptoed traveled tumbled vanished waddled waltzed went withdrew wriggled yodeled
      """
    // Both "He _" and "He _ the spoon"
    :flexible => """
      ate bounced charged croaked exploded flossed gargled juggled knitted lathered lectured mumbled
      nibbled painted practiced preached ran rowed saluted sang sipped sniffed stopped tooted
      whistled wrote
      """
    // "He _ old" and "He _ jelly", but not just "He _"
    :linking => "became"
    // "He _ old", "He _ jelly" and "He _ under a goat"
    :half_linking => "felt turned"
    // "He _ old", but not "He _ jelly" or just "He _"
    :seeming => "seemed"
    // "He _ old" and "He _ under a goat", but not "He _ jelly"
    :half_seeming => "looked"
    // Both "He _ fled" and "He fled _"
    :manner => """
      discreetly glumly gracefully merrily noisily politely proudly serenely sheepishly softly
      solemnly triumphantly wildly
      """
    // "He went _", but not "He _ went"
    :direction => """
      about afloat ahead around away backward home instead off outside overhead sideways
      """
    // "a _ old goat"
    :degree => "extremely most quite rather remarkably terribly utterly very"
    // "He fled _ a goat"
    :preposition => "at behind beside for from in into like on over under underneath with without"
    :partitive => "of"
  }
}

// Every kind that the word is listed under.
pub fn kinds_of(spelling: Str) -> List<Kind> {
  Kind.all.filter(kind => words_used_as(kind).words().has(spelling))
}
