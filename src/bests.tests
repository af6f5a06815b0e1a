import ./samples { limerick_for }

table Ending        | text: Str                  | stars: Int {
  plain             | "A goat!"                  | 1
  other_plain       | "A gnu!"                   | 1
  hero              | "She fled!"                | 2
  other_hero        | "So he sat!"               | 2
  three_stars       | "She practiced, stranded!" | 3
  other_three_stars | "He complained of sand!"   | 3
}

// The third poem stands for one that's been reworded.
type Pick = Int where 0 <= it <= 2
type Entry { poem: Pick, ending: Ending, points: Pick }

test "the best has the most stars, then the most points, and then is the oldest" (
  entries: List<Entry>,
) {
  limericks = entries.map(entry => {
    var limerick = limerick_for(poems.all[entry.poem].lines[0], entry.ending.text, entry.points)
    if entry.poem == 2 { limerick.lines[0] = "Reworded" }
    limerick
  })

  bests = Bests(Collection { limericks })
  ranked = entries.sorted_by(entry => (-entry.ending.stars, -entry.points))
  for at in 0..2 {
    expected = ranked.first_where(entry => entry.poem == at).map(entry => Best {
      line: entry.ending.text,
      stars: entry.ending.stars,
      points: entry.points,
    })

    expect bests.ending_for(poems.all[at]) == expected
  }

  expect bests.ending_for(poems.all[2]) is none
  mastering = entries.filter(entry => entry.poem < 2 and entry.ending.stars == 3)
  expect bests.mastered() == Set.of(mastering.map(entry => entry.poem)).size
}
