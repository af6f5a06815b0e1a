// Which kinds of word may follow which. Every verb is in the past tense, so that it agrees with any
// subject.

// What a player would call a word.
pub type PartOfSpeech =
  | conjunction
  | pronoun
  | article
  | adjective
  | noun
  | verb
  | adverb
  | preposition

// The grammar draws finer lines than the parts of speech do.
pub table Kind | part: PartOfSpeech {
  opener       | :conjunction  // "till", which needs a subject after it
  joiner       | :conjunction  // "but", which can also go straight on to a verb
  adder        | :conjunction  // "and", which can also join two objects
  upshot       | :conjunction  // "so", which can also follow "and" or "but"
  sequel       | :conjunction  // "then", which can follow those or a subject
  pronoun      | :pronoun
  indefinite   | :article  // "a"
  definite     | :article  // "the", "her"
  adjective    | :adjective
  singular     | :noun    // "a goat", but not "goat"
  plural       | :noun    // "pickles" or "spaghetti", but not "a pickles"
  substance    | :noun    // both "a cheese" and "cheese"
  transitive   | :verb    // "tickled", which needs an object
  intransitive | :verb    // "galloped", which can't have one
  flexible     | :verb    // "juggled", which may
  linking      | :verb    // "became"
  half_linking | :verb    // "turned", which can also be intransitive
  seeming      | :verb    // "seemed old" or "seemed a shoe", but not "seemed jelly"
  half_seeming | :verb    // "looked", which can also be intransitive
  manner       | :adverb  // "politely"
  direction    | :adverb  // "away"
  degree       | :adverb  // "terribly"
  preposition  | :preposition
  partitive    | :preposition  // "of", which only follows a noun
}

// How far a sentence has got. Each comment is an example of the words so far.
pub table Stage     | is_sentence: Bool {
  start             | false
  needs_subject     | false  // till
  joined            | false  // and
  resumed           | false  // and then
  singular_subject  | false  // a purple
  any_subject       | false  // the purple
  bare_subject      | false  // purple
  noun_subject      | false  // a bucket
  within_subject    | false  // a bucket of
  has_subject       | false  // she
  needs_action      | false  // she then
  needs_verb        | false  // she politely
  needs_object      | false  // she tickled
  singular_object   | false  // she tickled a
  any_object        | false  // she tickled the
  bare_object       | false  // she tickled purple
  object_or_verb    | false  // she tickled a goat and
  needs_quality     | false  // she became
  needs_likeness    | false  // she seemed
  has_verb          | true   // she galloped
  may_have_object   | true   // she juggled
  may_have_quality  | true   // she turned
  may_have_likeness | true   // she looked
  has_object        | true   // she tickled a goat
  has_quality       | true   // she became purple
  rounded_off       | true   // she galloped away, or she seemed purple
  has_manner        | true   // she galloped merrily
}

pub data Phrase {
  stage: Stage = :start,
  // The last word was one such as "very", and the word that it describes has to come next.
  has_degree: Bool = false,
}

pub fn Phrase.all() -> List<Phrase> {
  claim every phrase: Phrase { result.has(phrase) }

  Stage.all.map(stage => Phrase { stage })
    + Stage.all.map(stage => Phrase { stage, has_degree: true })
}

pub fn Phrase.is_sentence(self) -> Bool { @stage.is_sentence and not @has_degree }

// Returns where a word of this kind takes the sentence, or none if it can't come next.
pub fn Phrase.after(self, kind: Kind) -> Phrase? {
  if @has_degree and kind is not :adjective | :manner { return none }
  if kind is not :degree { return Phrase { stage: try @stage.after(kind) } }

  if @stage.after(:adjective) is none and @stage.after(:manner) is none { return none }
  Phrase { stage: @stage, has_degree: true }
}

fn Stage.after(self, kind: Kind) -> Stage? {
  match self {
    :start => conjoin(kind) else begin_subject(kind)
    :needs_subject => begin_subject(kind)
    :joined => resume(kind) else begin_subject(kind) else begin_action(kind)
    :resumed => begin_subject(kind) else begin_action(kind)
    :singular_subject | :any_subject | :bare_subject => continue_subject(self, kind)
    :noun_subject => if kind is :partitive | :preposition {
      :within_subject
    } else {
      begin_predicate(kind)
    }
    :within_subject => begin_noun_subject(kind)
    :has_subject => begin_predicate(kind)
    :needs_action => begin_action(kind)
    :needs_verb => verb(kind)
    :needs_object => begin_object(kind)
    :singular_object | :any_object | :bare_object => continue_object(self, kind)
    :object_or_verb => if kind is :pronoun {
      :has_subject
    } else {
      resume(kind) else begin_object(kind) else begin_action(kind)
    }
    :needs_quality => describe(kind)
    :needs_likeness => liken(kind)
    :may_have_object => begin_object(kind) else extend(self, kind)
    :may_have_quality => describe(kind) else extend(self, kind)
    :may_have_likeness => liken(kind) else extend(self, kind)
    // "Became purple" may go on to "became purple jam".
    :has_quality => continue_object(:bare_object, kind) else extend(self, kind)
    :has_verb | :has_object | :rounded_off | :has_manner => extend(self, kind)
  }
}

fn conjoin(kind: Kind) -> Stage? {
  match kind {
    :opener => :needs_subject
    :joiner | :adder => :joined
    else => resume(kind)
  }
}

fn resume(kind: Kind) -> Stage? {
  if kind is :sequel | :upshot { :resumed } else { none }
}

fn begin_subject(kind: Kind) -> Stage? {
  if kind is :pronoun { :has_subject } else { begin_noun_subject(kind) }
}

table begin_noun_subject(kind: Kind) -> Stage? {
  :indefinite           => :singular_subject
  :definite             => :any_subject
  :adjective            => :bare_subject
  :plural or :substance => :noun_subject
  else                  => none
}

table continue_subject(stage: Stage, kind: Kind) -> Stage? {
  _                                 | :adjective => stage
  _                                 | :substance => :noun_subject
  :singular_subject or :any_subject | :singular  => :noun_subject
  :bare_subject or :any_subject     | :plural    => :noun_subject
  _                                 | _          => none
}

fn begin_predicate(kind: Kind) -> Stage? {
  if kind is :sequel { :needs_action } else { begin_action(kind) }
}

fn begin_action(kind: Kind) -> Stage? {
  if kind is :manner { :needs_verb } else { verb(kind) }
}

table verb(kind: Kind) -> Stage? {
  :transitive   => :needs_object
  :intransitive => :has_verb
  :flexible     => :may_have_object
  :linking      => :needs_quality
  :half_linking => :may_have_quality
  :seeming      => :needs_likeness
  :half_seeming => :may_have_likeness
  else          => none
}

table begin_object(kind: Kind) -> Stage? {
  :indefinite           => :singular_object
  :definite             => :any_object
  :adjective            => :bare_object
  :plural or :substance => :has_object
  else                  => none
}

table continue_object(stage: Stage, kind: Kind) -> Stage? {
  _                               | :adjective => stage
  _                               | :substance => :has_object
  :singular_object or :any_object | :singular  => :has_object
  :bare_object or :any_object     | :plural    => :has_object
  _                               | _          => none
}

// Says what the subject became.
fn describe(kind: Kind) -> Stage? {
  if kind is :adjective { :has_quality } else { begin_object(kind) }
}

// Says what the subject seemed.
table liken(kind: Kind) -> Stage? {
  :adjective  => :rounded_off
  :indefinite => :singular_object
  else        => none
}

// Carries on from what is already a sentence.
table extend(stage: Stage, kind: Kind) -> Stage? {
  :has_object                   | :adder       => :object_or_verb
  :has_object                   | :partitive   => :needs_object
  :has_verb or :may_have_object | :direction   => :rounded_off
  :may_have_quality             | :direction   => :rounded_off
  :may_have_likeness            | :direction   => :rounded_off
  :has_manner                   | :manner      => none
  _                             | :manner      => :has_manner
  _                             | :preposition => :needs_object
  _                             | _            => conjoin(kind)
}
