// Which kinds of word may follow which. Every verb is in the past tense, so that it agrees with any
// subject.

// What a player would call a word.
pub type PartOfSpeech =
  | conjunction
  | pronoun
  | article
  | adjective
  | noun
  | verb
  | adverb
  | preposition

// The grammar draws finer lines than the parts of speech do.
pub table Kind | part: PartOfSpeech {
  opener       | :conjunction  // "till", which needs a subject after it
  joiner       | :conjunction  // "then", which can also go straight on to a verb
  adder        | :conjunction  // "and", which can also join two objects
  pronoun      | :pronoun
  indefinite   | :article  // "a"
  definite     | :article  // "the", "her"
  adjective    | :adjective
  singular     | :noun    // "a goat", but not "goat"
  plural       | :noun    // "pickles" or "spaghetti", but not "a pickles"
  substance    | :noun    // both "a cheese" and "cheese"
  transitive   | :verb    // "tickled", which needs an object
  intransitive | :verb    // "galloped", which can't have one
  flexible     | :verb    // "juggled", which may
  linking      | :verb    // "became"
  manner       | :adverb  // "politely"
  direction    | :adverb  // "away"
  degree       | :adverb  // "terribly"
  preposition  | :preposition
  partitive    | :preposition  // "of", which only follows a noun
}

// How far a sentence has got. Each comment is an example of the words so far.
pub table Phrase   | is_sentence: Bool {
  start            | false
  needs_subject    | false  // till
  joined           | false  // then
  singular_subject | false  // a purple
  any_subject      | false  // the purple
  has_subject      | false  // she
  needs_verb       | false  // she politely
  needs_object     | false  // she tickled
  singular_object  | false  // she tickled a
  any_object       | false  // she tickled the
  bare_object      | false  // she tickled purple
  object_or_verb   | false  // she tickled a goat and
  needs_quality    | false  // she became
  needs_adjective  | false  // she became terribly
  has_verb         | true   // she galloped
  may_have_object  | true   // she juggled
  has_object       | true   // she tickled a goat
  rounded_off      | true   // she galloped away
  has_manner       | true   // she galloped merrily
}

// Returns where a word of this kind takes the sentence, or none if it can't come next.
pub fn Phrase.after(self, kind: Kind) -> Phrase? {
  match self {
    :start => begin_line(kind) else begin_subject(kind)
    :needs_subject => begin_subject(kind)
    :joined => begin_subject(kind) else begin_action(kind)
    :singular_subject | :any_subject => continue_subject(self, kind)
    :has_subject => begin_action(kind)
    :needs_verb => verb(kind)
    :needs_object => begin_object(kind)
    :singular_object | :any_object | :bare_object => continue_object(self, kind)
    :object_or_verb => if kind is :pronoun {
      :has_subject
    } else {
      begin_object(kind) else begin_action(kind)
    }
    :needs_quality | :needs_adjective => describe(self, kind)
    :may_have_object => begin_object(kind) else extend(self, kind)
    :has_verb | :has_object | :rounded_off | :has_manner => extend(self, kind)
  }
}

table begin_line(kind: Kind) -> Phrase? {
  :opener           => :needs_subject
  :joiner or :adder => :joined
  else              => none
}

table begin_subject(kind: Kind) -> Phrase? {
  :pronoun    => :has_subject
  :indefinite => :singular_subject
  :definite   => :any_subject
  else        => none
}

table continue_subject(phrase: Phrase, kind: Kind) -> Phrase? {
  _            | :adjective              => phrase
  _            | :singular or :substance => :has_subject
  :any_subject | :plural                 => :has_subject
  _            | _                       => none
}

fn begin_action(kind: Kind) -> Phrase? {
  if kind is :manner { :needs_verb } else { verb(kind) }
}

table verb(kind: Kind) -> Phrase? {
  :transitive   => :needs_object
  :intransitive => :has_verb
  :flexible     => :may_have_object
  :linking      => :needs_quality
  else          => none
}

table begin_object(kind: Kind) -> Phrase? {
  :indefinite           => :singular_object
  :definite             => :any_object
  :adjective            => :bare_object
  :plural or :substance => :has_object
  else                  => none
}

table continue_object(phrase: Phrase, kind: Kind) -> Phrase? {
  _                               | :adjective => phrase
  _                               | :substance => :has_object
  :singular_object or :any_object | :singular  => :has_object
  :bare_object or :any_object     | :plural    => :has_object
  _                               | _          => none
}

table describe(phrase: Phrase, kind: Kind) -> Phrase? {
  _              | :adjective => :rounded_off
  :needs_quality | :degree    => :needs_adjective
  _              | _          => none
}

// Carries on from what is already a sentence.
table extend(phrase: Phrase, kind: Kind) -> Phrase? {
  :has_object                   | :adder            => :object_or_verb
  :has_object                   | :partitive        => :needs_object
  :has_verb or :may_have_object | :direction        => :rounded_off
  :has_manner                   | :manner           => none
  _                             | :manner           => :has_manner
  _                             | :preposition      => :needs_object
  _                             | :opener           => :needs_subject
  _                             | :joiner or :adder => :joined
  _                             | _                 => none
}
