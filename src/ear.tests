// How words sound, set down apart from the stored data, for tests to compare that with.
import ./words { Rhyme }

// The spellings of each sound. The first row that matches wins, so "boat" isn't heard as "hat".
pub table endings(rhyme: Rhyme) -> Str {
  :moon   => "OON UNE"
  :boat   => "OAT OTE"
  :sea    => "EE EA KEY BRIE BRIS"
  :hat    => "AT"
  :bread  => "BED SHED LED RED FED SPED EAD"
  :zoo    => "OO OE EW LUE DUE GNU"
  :train  => "AIN ANE AGNE"
  :queen  => "EEN EAN ENE INE"
  :peas   => "EEZE EZE EESE EAS EES KEYS SKIS"
  :hair   => "AIR AIRE ARE BEAR PEAR BERT THERE"
  :lake   => "AKE AQUE STEAK"
  :belly  => "ELly ELi ELli"
  :noodle => "OOdle Udel EUdal"
}

// The rhyme that a word's spelling suggests, whichever of its letters are capitals.
pub fn rhyme_of(word: Str) -> Rhyme? {
  Rhyme.all.first_where(
    rhyme => endings(rhyme)
      .words()
      .any(ending => word.lower_ascii().ends_with(ending.lower_ascii()))
  )
}
