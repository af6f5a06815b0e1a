import ./ear { endings }
import ./words { stresses_of }

test "a word is stored once" {
  expect Set.of(all.map(word => word.spelling())).size == all.size
}

test "a syllable is all capitals or all small letters" {
  for kind in Kind.all {
    lists = [unrhymed(kind)][..].map(list => Text(list))
      + Rhyme.all.map(rhyme => Text(rhymed(rhyme, kind)))
    for list in lists {
      for syllable in list.replace("-", " ").words() {
        expect syllable.bytes.all(letter => letter is 'a'..='z')
          or syllable.bytes.all(letter => letter is 'A'..='Z')
      }
    }
  }
}

test "a word can be said in a limerick's beat" {
  beat = stresses_of("da-da-DUM-da-da-DUM-da-da-DUM")
  for word in all {
    expect any at in 0..3 { beat[at..at + word.stresses.size] == word.stresses }
    expect word.stresses.size == 1 or word.stresses.has(:strong)
  }
}

test "a word is listed under the rhyme that it ends with, and no other" {
  // These end like "RED", "SHED" or "FED", but don't sound like them.
  lookalikes = ["adMIRED", "deVOURED", "disapPEARED", "SNORED", "SQUASHED", "SNIFFED"]
  for word in all {
    if lookalikes.has(word.shown) {
      expect word.rhyme is none
      continue
    }

    heard = Rhyme.all.first_where(
      rhyme => endings(rhyme).words().any(ending => word.shown.ends_with(ending))
    )
    expect (word.shown, word.rhyme) == (word.shown, heard)
  }
}

// "a" becomes "an" by the next word's first letter.
test "a word that begins with a vowel begins with a vowel's sound" {
  for word in all {
    expect not ["uni", "uk", "us", "eu", "ew", "one", "hon", "hou", "hei"].any(
      start => word.spelling().starts_with(start)
    )
  }
}
