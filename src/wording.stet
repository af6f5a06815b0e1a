// How words and beats are shown, and what the game says about them.
import extra/tui { Color, Run, Style }
import ./grammar { PartOfSpeech }
import ./line { Line }
import ./puzzle { Refusal }
import ./round { Event }
import ./stars { Stars, Tally, max_stars, star_bonus }
import ./words { Stress, Word }

pub const plain = Style {}
pub const faint = Style { dim: true }
pub const bold = Style { bold: true }
pub const good = Style { color: :green, bold: true }
pub const bad = Style { color: :red, bold: true }
pub const rhyming = Style { bold: true, underline: true }

// These can be read on a dark background or a light one. None is red or green, since a word's color
// doesn't say whether to catch it.
table color(part: PartOfSpeech) -> Color {
  :noun                                => :numbered(172)
  :verb                                => :numbered(33)
  :adjective                           => :numbered(170)
  :adverb                              => :numbered(37)
  :preposition                         => :numbered(99)
  :conjunction or :pronoun or :article => :usual
}

pub fn style_of(part: PartOfSpeech) -> Style { Style { color: color(part), bold: true } }

// A story word is in reverse video, which needs no color and no extra width. An underline would
// pass for the mark of a rhyme.
pub fn marked(word: Word) -> Style { Style { ..style_of(word.kind.part), reverse: word.is_story } }

pub fn say(text: Str, style: Style = plain) -> Run { Run { text, style } }

table sound(stress: Stress) -> Str {
  :weak   => "da"
  :strong => "DUM"
}

fn chant(stresses: [Stress]) -> Text { stresses.map(stress => sound(stress)).join(" ") }

fn empty_beats(line: Line) -> [Stress] { line.puzzle.goal.pattern[line.position.beat..] }

// The words so far, and then the beats that are still empty.
pub fn last_line(line: Line) -> List<Run> {
  var runs = List<Run>()
  for at, shown in line.shown_words() {
    runs.push(say(shown, marked(line.words[at])))
    runs.push(say(" "))
  }

  for stress in empty_beats(line) {
    runs.push(say(" {sound(stress)} ", Style {
      reverse: true,
      dim: stress is :weak,
      bold: stress is :strong,
    }))

    runs.push(say(" "))
  }

  runs
}

// The next few beats, and the parts of speech that could fill them.
pub fn hint(line: Line) -> List<Run> {
  helpful = line.puzzle.helpful_words(line.position)
  var runs: List<Run> = [
    say("Next ", faint),
    say(chant(empty_beats(line).first_items(3)), bold),
    say(":", faint),
  ]
  for part in PartOfSpeech.all {
    if helpful.any(word => word.kind.part == part) {
      runs.push(say(" {part.name}", style_of(part)))
    }
  }

  runs
}

// Such as "★★☆" for two.
pub fn star_row(stars: Stars) -> Text { "★".repeat(stars) + "☆".repeat(max_stars - stars) }

// A row for each star, which says what it's for and whether a finished line has earned it.
pub fn awards(tally: Tally) -> [Run; 3] {
  [
    say("★ A finished line", bold),
    award(tally.has_hero, `"He" or "she" as its first or second word`),
    award(tally.has_story, "A story word"),
  ]
}

fn award(is_earned: Bool, reason: Str) -> Run {
  if is_earned { say("★ {reason}, +{star_bonus}", bold) } else { say("☆ {reason}", faint) }
}

// `line` is as the event left it.
pub fn report(event: Event, line: Line) -> Run {
  match event {
    :kept(word, false) => say("{word.shown} +{word.points()}", good)
    :kept(word, true) => say("{word.shown} +{word.points()}. A star is out of reach.", good)
    :tossed(word) => say("Out goes {word.shown}.")
    :bounced(word, reason, :heart) => say(explain(reason, word, line), bad)
    // The usual words for this reason wouldn't fit under the sky along with the license.
    :bounced(word, :unfinished_sentence, :license) =>
      excuse("\"{word.shown}\" leaves the sentence hanging.")
    :bounced(word, reason, :license) => excuse(explain(reason, word, line))
  }
}

fn excuse(explanation: Str) -> Run { say("{explanation} A license paid.", bold) }

fn explain(reason: Refusal, word: Word, line: Line) -> Text {
  quoted = "\"{word.shown}\""
  match reason {
    :too_long => "{quoted} is too long for what's left."
    :off_beat => {
      wanted = empty_beats(line).first_items(word.stresses.size)
      "{quoted} goes {chant(word.stresses)}, not {chant(wanted)}."
    }
    :no_rhyme => "{quoted} would end the line without a rhyme."
    :grammar => "The game can't use {quoted} there."
    :unfinished_sentence => "{quoted} rhymes, but leaves the sentence hanging."
    :dead_end => "{quoted} leaves no room for the rhyme."
  }
}
