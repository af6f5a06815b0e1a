import ./ear { chant_of, endings }
import ./usage { kinds_of }
import ./words { stresses_of }

test "a word is stored once" {
  expect Set.of(all.map(word => word.spelling())).size == all.size
}

test "a syllable is all capitals or all small letters" {
  for kind in Kind.all {
    lists = [unrhymed(kind), reserved_for_stories(kind)][..].map(list => Text(list))
      + Rhyme.all.map(rhyme => Text(rhymed(rhyme, kind)))
    for list in lists {
      for syllable in list.replace("-", " ").words() {
        expect syllable.bytes.all(letter => letter is 'a'..='z')
          or syllable.bytes.all(letter => letter is 'A'..='Z')
      }
    }
  }
}

test "a word can be said in a limerick's beat" {
  beat = stresses_of("da-da-DUM-da-da-DUM-da-da-DUM")
  for word in all {
    expect any at in 0..3 { beat[at..at + word.stresses.size] == word.stresses }
    expect word.stresses.size == 1 or word.stresses.has(:strong)
  }
}

test "a word's stored stresses are the way that it's said" {
  for word in all {
    stored = word.stresses.map(stress => if stress is :strong { "DUM" } else { "da" }).join(" ")
    expect (word.shown, stored) == (word.shown, chant_of(word.spelling()))
  }
}

test "a word of one beat is spelled like one syllable" {
  for word in all.filter(each => each.stresses.size == 1) {
    // The last e is silent in "prune" and "danced".
    spelling = word.spelling()
    sounded = spelling.trim_suffix("ed").trim_suffix("e").trim_suffix("ue")
    vowel_runs = sounded.split_in(ascii_set("bcdfghjklmnpqrstvwxz")).filter(run => run != "")
    expect vowel_runs.size <= 1
  }
}

const irregular_verbs = """
  ate became bought fell felt flew found got had met ran sang sat slept spat took went withdrew
  wrote
  """

const uncounted_nouns = """
  armor asparagus bamboo broccoli camembert confetti cream despair disdain flair gasoline glee glue
  goo icing macaroni rain ravioli rent sand spaghetti vermicelli
  """

const singular_in_s: List<Text> = ["countess", "rhinoceros"]

// Whether a word of this kind could be spelled this way.
fn could_be(kind: Kind, spelling: Str) -> Bool {
  is_past = spelling.ends_with("ed") or irregular_verbs.words().has(spelling)
  is_plural = spelling == "teeth"
    or (spelling.ends_with("s")
      and not spelling.ends_with("us")
      and not singular_in_s.has(spelling))
  is_uncounted = uncounted_nouns.words().has(spelling)

  match kind {
    :transitive | :intransitive | :flexible | :linking | :half_linking => is_past
    :seeming | :half_seeming => is_past
    :plural => is_plural or is_uncounted
    :singular | :substance => not (is_plural or is_uncounted)
    :manner => spelling.ends_with("ly")
    :indefinite => spelling == "a"
    :definite => spelling == "the"
    :adder => spelling == "and"
    :partitive => spelling == "of"
    :joiner => spelling == "but"
    :upshot => spelling == "so"
    :sequel => spelling == "then"
    :opener => "till until".words().has(spelling)
    :pronoun => false
    :adjective | :direction | :degree | :preposition => true
  }
}

test "a word's spelling suits its kind" {
  expect all.filter(word => not could_be(word.kind, word.spelling())).map(word => word.shown) == []
}

test "a word's stored kind is the way that it's used" {
  expect all.filter(word => kinds_of(word.spelling()) != [word.kind]).map(word => word.shown) == []
}

test "a word is listed under the rhyme that it ends with, and no other" {
  // These end like "RED", "SHED" or "FED", but don't sound like them.
  lookalikes = ["adMIRED", "deVOURED", "disapPEARED", "SNORED", "SQUASHED", "SNIFFED"]
  for word in all {
    if lookalikes.has(word.shown) {
      expect word.rhyme is none
      continue
    }

    heard = Rhyme.all.first_where(
      rhyme => endings(rhyme).words().any(ending => word.shown.ends_with(ending))
    )
    expect (word.shown, word.rhyme) == (word.shown, heard)
  }
}

// "a" becomes "an" by the next word's first letter.
test "a word that begins with a vowel begins with a vowel's sound" {
  for word in all {
    expect not ["uni", "uk", "us", "eu", "ew", "one", "hon", "hou", "hei"].any(
      start => word.spelling().starts_with(start)
    )
  }
}
