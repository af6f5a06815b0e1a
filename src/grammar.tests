import ./samples { word_spelled }
import ./vocabulary

fn parse(kinds: [Kind]) -> Phrase? {
  var phrase = Phrase {}
  for kind in kinds { phrase = try phrase.after(kind) }
  phrase
}

fn is_sentence(kinds: [Kind]) -> Bool { parse(kinds) is some(phrase) and phrase.is_sentence() }

test "sentences" {
  // She tickled a purple goat.
  expect is_sentence([:pronoun, :transitive, :indefinite, :adjective, :singular])

  // And galloped away with the pickles.
  expect is_sentence([:adder, :intransitive, :direction, :preposition, :definite, :plural])

  // Till her whiskers became terribly green.
  expect is_sentence([:opener, :definite, :plural, :linking, :degree, :adjective])

  // Then politely juggled a bucket of cheese.
  expect is_sentence([:sequel, :manner, :flexible, :indefinite, :singular, :partitive, :substance])

  // She tickled a goat and a walrus.
  expect is_sentence([
    :pronoun,
    :transitive,
    :indefinite,
    :singular,
    :adder,
    :indefinite,
    :singular,
  ])
}

test "a beginning isn't a sentence" {
  expect parse([]) == Phrase {} and not is_sentence([])
  expect parse([:pronoun, :transitive])?.stage == :needs_object
    and not Stage.needs_object.is_sentence
}

test "a noun agrees with its article" {
  expect parse([:indefinite, :adjective, :plural]) is none
  expect parse([:pronoun, :transitive, :indefinite, :plural]) is none
  expect parse([:pronoun, :transitive, :singular]) is none
  expect parse([:pronoun, :transitive, :adjective, :singular]) is none
}

test "words out of place" {
  expect parse([:opener, :intransitive]) is none                     // till galloped
  expect parse([:pronoun, :intransitive, :indefinite]) is none       // she galloped a
  expect parse([:pronoun, :intransitive, :partitive]) is none        // she galloped of
  expect parse([:pronoun, :intransitive, :manner, :manner]) is none  // she went glumly proudly
  expect parse([:adder, :sequel, :sequel]) is none                   // and then then
  expect parse([:pronoun, :upshot]) is none                          // she so
  expect parse([:pronoun, :partitive]) is none                       // she of
  expect parse([:plural, :partitive, :pronoun]) is none              // socks of she
  expect parse([:pronoun, :linking, :preposition]) is none           // she became into
  expect parse([:indefinite, :degree, :singular]) is none            // a very goat
  expect parse([:pronoun, :degree, :intransitive]) is none           // she very galloped
}

test "a sentence has a verb, and doesn't end on a word that needs another" (choices: List<u8>) {
  var phrase = Phrase {}, has_verb = false
  for choice in choices {
    allowed = Kind.all.filter(kind => phrase.after(kind) is not none)
    chosen = allowed[choice % allowed.size]
    phrase = phrase.after(chosen) else panic("it was allowed")
    if chosen.part is :verb { has_verb = true }
    if phrase.is_sentence() {
      expect has_verb and chosen.part is :noun | :verb | :adjective | :adverb
      expect chosen is not :transitive | :linking | :seeming | :degree
    }
  }
}

// These phrases, and all that any run of adjectives and adverbs leads to from them.
fn with_modifiers(phrases: [Phrase]) -> Set<Phrase> {
  var found = Set.of(phrases)
  for _ in Phrase.all() {
    for phrase in found.keys() {
      for kind in Kind.all.filter(each => each.part is :adjective | :adverb) {
        if phrase.after(kind) is some(next) { found.add(next) }
      }
    }
  }

  found
}

// This goes by the verb itself, so it holds whatever kind the verb is stored as.
test "which nouns and articles can follow a linking verb, wherever it is in a line" {
  any_thing: List<Kind> = [:indefinite, :definite, :plural, :substance]
  (spelling, expected) = each(
    ("seemed", List.filled(1, Kind.indefinite)),
    ("looked", List.filled(1, Kind.indefinite)),
    ("became", any_thing),
    ("turned", any_thing),
    ("felt", any_thing),
  )

  word = word_spelled(spelling, vocabulary.all)
  reached = with_modifiers(Phrase.all().filter_map(phrase => phrase.after(word.kind)))
  allowed = Kind.all.filter(
    kind => kind.part is :noun | :article and reached.any(phrase => phrase.after(kind) is not none)
  )
  expect allowed == expected
}

// English as a book would give it, for the kinds of word that fall. It says what a player may
// write, so change it first and make the tables follow. README.md lists the English that it leaves
// out. A name that has no rule is a kind of word. Straight after an object, "and the" begins
// another object and never a subject, so there `more_but_and` leaves "and" to `after_object`.
const book = """
  line = clause | opener clause | adder clause_or_action | link clause_or_action
  link = joiner | then_or_so | joiner then_or_so | adder then_or_so
  then_or_so = sequel | upshot
  clause_or_action = clause | action
  clause = pronoun predicate | subject predicate
  subject = thing | thing partitive subject | thing preposition subject
  thing = indefinite qualities one_thing | definite qualities one_thing | definite qualities plural
  thing = qualities plural | qualities substance
  one_thing = singular | substance
  qualities = | quality qualities
  quality = adjective | degree adjective
  how = manner | degree manner
  predicate = action | sequel action
  action = verb | how verb
  verb = transitive object | flexible object | linking complement | half_linking complement
  verb = intransitive after_verb | flexible after_verb | half_linking after_verb
  verb = seeming likeness | half_seeming likeness | half_seeming after_verb
  complement = quality more | object
  likeness = quality more | indefinite qualities one_thing after_object
  object = thing after_object
  after_verb = more | direction more
  after_object = more_but_and | partitive object | adder object | adder action
  after_object = adder pronoun predicate
  more = more_but_and | adder clause_or_action
  more_but_and = ending | how ending | how adder clause_or_action
  ending = | preposition object | opener clause | link clause_or_action
  """

const rules: Map<Text, List<List<Text>>> = read_rules()

fn read_rules() -> Map<Text, List<List<Text>>> {
  var found = Map<Text, List<List<Text>>>()
  for line in book.lines() {
    (name, some(choices)) = line.cut('=') else panic("a rule has no =")
    for choice in choices.split('|') {
      found.get_or_insert(name.trim(), []).push(choice.words().map(part => Text(part)))
    }
  }

  found
}

// Every place where these parts could end, if they began at `from`.
fn ends_of(parts: [Text], kinds: [Kind], from: Int) -> List<Int> {
  first = parts.first() else return [from]
  middles: List<Int> = if rules.get(first) is some(choices) {
    choices.flat_map(choice => ends_of(choice, kinds, from))
  } else if kinds.get(from) is some(kind) and kind.name == first {
    [from + 1]
  } else {
    []
  }

  middles.flat_map(middle => ends_of(parts[1..], kinds, middle))
}

fn is_in_book(kinds: [Kind]) -> Bool { ends_of(["line"], kinds, 0).has(kinds.size) }

// A run of words that reaches each phrase.
fn beginnings() -> Map<Phrase, List<Kind>> {
  var found = Map<Phrase, List<Kind>>()
  found[Phrase {}] = []
  for _ in Stage.all {
    for phrase, kinds in copy found {
      for kind in Kind.all {
        if phrase.after(kind) is some(next) and not found.has(next) { found[next] = kinds + [kind] }
      }
    }
  }

  found
}

// A wrong cell of a table would let a wrong word in, or leave the sentence in the wrong phrase. So
// each cell is followed by each kind of word, and then by each way that a sentence can be closed.
test "every cell of the tables agrees with the book" {
  closings: List<List<Kind>> = [
    [],
    [:substance],
    [:adjective],
    [:intransitive],
    [:pronoun, :intransitive],
    [:substance, :intransitive],
  ]

  var disputed = List<List<Kind>>()
  plain =
    beginnings().get(Phrase { stage: each(Stage.all) }) else panic("no words reach this stage")
  beginning = if each(false, true) { plain + [:degree] } else { plain }
  for kind in Kind.all {
    for next in [List<Kind>()] + Kind.all.map(each => List.filled(1, each)) {
      for closing in closings {
        kinds = beginning + [kind] + next + closing
        if is_sentence(kinds) != is_in_book(kinds) { disputed.push(kinds) }
      }
    }
  }

  expect disputed == []
}
