// How words are used, set down apart from the stored data, for tests to compare that with.
import ./grammar { Kind }

// To check a list, read each of its words aloud in the gap.
fn words_used_as(kind: Kind) -> Str {
  match kind {
    :opener => "till until"
    :joiner => "but"
    :adder => "and"
    :upshot => "so"
    :sequel => "then"
    :pronoun => "he she"
    :indefinite => "a"
    :definite => "her his the"
    // "a very _ goat"
    :adjective => """
      absurd alarmed apoplectic bald bare bewildered big bizarre blue clean confused damp dead
      debonair elegant enormous fake fat feudal flat fluffy free furious gigantic green grumpy hairy
      huge immense immune impolite indignant inflatable insane invisible magnificent majestic maroon
      marvelous mean musical new old opaque overcooked overdue overfed pink pitiful plain plump
      polite poor preposterous purple red remote ridiculous serene sleepy slippery small smelly
      soggy spotted square sticky suspicious tiny unbelievable underfed unexpected urbane vain wee
      wet wobbly
      """
    // "He found a _", but not "He found _"
    :singular => """
      accordion affair afternoon armadillo baboon badger ballerina balloon banana barometer bassoon
      bat bean bear bed bee belly bicycle bishop boat bonnet brain breeze bucket caboodle cane canoe
      cat chain chair chimpanzee clarinet coat cockatoo crane cravat crocodile deli didgeridoo
      doodle drain drake duck eclair elephant flake flamingo flea frog gazelle giraffe gnat gnu goat
      goatee gorilla hare hat head hippopotamus hullabaloo kangaroo kazoo key knee labradoodle
      lagoon lake librarian macaroon machine mare marquee mat millionaire mistake moat moon mustache
      noodle note nun oat octopus owl pea pear pelican penguin piano pig plane poodle porcupine
      prune queen raccoon rake rat ravine referee refrain rhinoceros sardine sea settee shed shoe
      shrew sled snake sneeze sock spoon stoat submarine tambourine tangerine tattoo teapot telly
      throat train trampoline trapeze tree trombone trumpet tune tureen turnip typhoon umbrella vat
      violin volcano walrus welly wheeze wig yak zoo
      """
    // "He found _", but not "He found a _"
    :plural => """
      asparagus bagpipes bamboo beans bees broccoli camembert chimpanzees confetti debris despair
      disdain dumplings dungarees eels eyebrows flair fleas galoshes gasoline glee glue goo keys
      knees macaroni pajamas peas pickles potatoes rain ravioli sausages settees skis slippers socks
      spaghetti trees trousers underpants vermicelli whiskers
      """
    // Both "He found a _" and "He found _"
    :substance => """
      bread brie cabbage cake champagne cheese chocolate cuisine custard fondue gorgonzola grain
      gravy hair jam jelly lemonade marmalade pudding puree salami shampoo soup steak stew strudel
      tapioca tea thread
      """
    // "He _ a goat", but not just "He _"
    :transitive => """
      admired adopted annoyed bamboozled borrowed bought buttered cuddled devoured discovered
      embraced flattened found frightened got had hugged hypnotized insulted invented licked met
      overturned polished pulverized serenaded squashed tickled took visited
      """
    // "He _", but not "He _ a goat"
    :intransitive => """
      apologized burped cavorted collapsed danced disappeared eloped erupted escaped fell fled flew
      galloped giggled hiccuped meandered pirouetted sat skedaddled slept slithered snored spat sped
      tiptoed tumbled waddled waltzed went withdrew yodeled
      """
    // Both "He _" and "He _ the spoon"
    :flexible => """
      ate bounced exploded juggled knitted nibbled painted ran saluted sang sniffed whistled wrote
      """
    // "He _ old" and "He _ jelly", but not just "He _"
    :linking => "became"
    // "He _ old", "He _ jelly" and "He _ under a goat"
    :half_linking => "felt turned"
    // "He _ old", but not "He _ jelly" or just "He _"
    :seeming => "seemed"
    // "He _ old" and "He _ under a goat", but not "He _ jelly"
    :half_seeming => "looked"
    // Both "He _ fled" and "He fled _"
    :manner => """
      discreetly glumly gracefully merrily noisily politely proudly serenely sheepishly softly
      solemnly triumphantly wildly
      """
    // "He went _", but not "He _ went"
    :direction => """
      about afloat ahead around away backward home instead off outside overhead sideways
      """
    // "a _ old goat"
    :degree => "extremely most quite rather remarkably terribly utterly very"
    // "He fled _ a goat"
    :preposition => "at behind beside for from in into like on over under underneath with without"
    :partitive => "of"
  }
}

// Every kind that the word is listed under.
pub fn kinds_of(spelling: Str) -> List<Kind> {
  Kind.all.filter(kind => words_used_as(kind).words().has(spelling))
}
