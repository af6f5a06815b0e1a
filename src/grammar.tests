fn parse(kinds: [Kind]) -> Phrase? {
  var phrase = Phrase.start
  for kind in kinds { phrase = try phrase.after(kind) }
  phrase
}

fn is_sentence(kinds: [Kind]) -> Bool { parse(kinds) is some(phrase) and phrase.is_sentence }

test "sentences" {
  // She tickled a purple goat.
  expect is_sentence([:pronoun, :transitive, :indefinite, :adjective, :singular])

  // And galloped away with the pickles.
  expect is_sentence([:adder, :intransitive, :direction, :preposition, :definite, :plural])

  // Till her whiskers became terribly green.
  expect is_sentence([:opener, :definite, :plural, :linking, :degree, :adjective])

  // Then politely juggled a bucket of cheese.
  expect is_sentence([:joiner, :manner, :flexible, :indefinite, :singular, :partitive, :substance])

  // She tickled a goat and a walrus.
  expect is_sentence([
    :pronoun,
    :transitive,
    :indefinite,
    :singular,
    :adder,
    :indefinite,
    :singular,
  ])
}

test "a beginning isn't a sentence" {
  expect parse([]) == :start and not is_sentence([])
  expect parse([:pronoun, :transitive]) == :needs_object and not Phrase.needs_object.is_sentence
}

test "a noun agrees with its article" {
  expect parse([:indefinite, :adjective, :plural]) is none
  expect parse([:pronoun, :transitive, :indefinite, :plural]) is none
  expect parse([:pronoun, :transitive, :singular]) is none
  expect parse([:pronoun, :transitive, :adjective, :singular]) is none
}

test "words out of place" {
  expect parse([:opener, :intransitive]) is none                     // till galloped
  expect parse([:pronoun, :intransitive, :indefinite]) is none       // she galloped a
  expect parse([:pronoun, :intransitive, :partitive]) is none        // she galloped of
  expect parse([:pronoun, :intransitive, :manner, :manner]) is none  // she went glumly proudly
}

test "a sentence has a verb, and doesn't end on a word that needs another" (choices: List<u8>) {
  var phrase = Phrase.start, has_verb = false
  for choice in choices {
    allowed = Kind.all.filter(kind => phrase.after(kind) is not none)
    chosen = allowed[choice % allowed.size]
    phrase = phrase.after(chosen) else panic("it was allowed")
    if chosen.part is :verb { has_verb = true }
    if phrase.is_sentence {
      expect has_verb and chosen.part is :noun | :verb | :adjective | :adverb
      expect chosen is not :transitive | :linking | :degree
    }
  }
}
