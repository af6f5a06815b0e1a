import random
import ./board
import ./player
import ./poems
import ./samples { empty_line, line_for, word_for }
import ./sky

// Catches these words in "There was an old man from the moon", and returns what's said of the last.
fn news(spellings: Str) -> Text {
  var line = empty_line(poems.all[0]), said = ""
  for spelling in spellings.words() {
    word = word_for(line, spelling)
    event: Event = if line.add(word) is some(reason) {
      :bounced(word, reason, :heart)
    } else {
      :kept(word, false)
    }

    said = report(event, line).text
  }

  said
}

test news {
  "and galloped"                    => "GALloped +64"
  "he goat"                         => `The game can't use "GOAT" there.`
  "he escaped"                      => `"esCAPED" goes da DUM, not DUM da.`
  "and galloped away with a walrus" => `"WALrus" is too long for what's left.`
  "and galloped away with a goat"   => `"GOAT" would end the line without a rhyme.`
  "and galloped away with maroon"   => `"maROON" rhymes, but leaves the sentence hanging.`
  "he tickled a spaghetti"          => `"spaGHETti" goes da DUM da, not DUM da da.`
  "he tickled a goat with a peas"   => `"PEAS" would end the line without a rhyme.`
  "he tickled a goat and he"        => `"he" leaves no room for the rhyme.`
}

test "for any word, a message fits under the sky, and is red only if a heart was lost" {
  line = empty_line(each(poems.all[..2]))
  for word in line.puzzle.words {
    kept = report(:kept(word, true), line)
    expect kept.style.color is not :red and kept.text.size + 2 <= sky.columns

    for reason in Refusal.all {
      heart = report(:bounced(word, reason, :heart), line)
      expect heart.style.color is :red and not heart.text.contains("license")

      // It has a space on each side.
      expect heart.text.size + 2 <= sky.columns
    }

    for reason in [Refusal.grammar, :unfinished_sentence, :dead_end] {
      license = report(:bounced(word, reason, :license), line)
      expect license.style.color is not :red and license.text.ends_with("A license paid.")
      expect license.text.size + 2 <= sky.columns
    }
  }
}

test "only an adjective can end a line after seemed" {
  line = line_for("A vicar", "most ridiculous trousers seemed")
  expect hint(line).map(run => run.text).join("") == "Next DUM: adjective"
}

test "the hint names exactly the parts of speech that would help, and fits the screen" {
  var line = empty_line(each(poems.all))
  var rng = random.new(2)
  while not line.is_accepted() {
    helpful = line.puzzle.words.filter(word => player.is_helpful(line, word))
    named = hint(line)[3..].map(run => Text(run.text.trim()))
    expect Set.of(named) == Set.of(helpful.map(word => Text(word.kind.part.name)))
    expect tui.row_width(hint(line)) <= board.columns
    expect line.add(rng.choice(helpful) else panic("it can't be finished")) is none
  }
}
