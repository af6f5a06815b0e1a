// The player's best ending for each poem. It's kept beside the collection, which is too large to
// search for every frame.
import ./collection { Collection, Limerick }
import ./poems { Poem }
import ./rating
import ./stars { Stars, max_stars }

pub data Best { line: Text, stars: Stars, points: Size }

pub type Bests { by_first_line: Map<Text, Best> }

pub fn Bests.new(collection: Collection) -> Bests {
  var bests = Bests { by_first_line: Map() }
  for limerick in collection.limericks { bests.consider(limerick) }
  bests
}

// Stars come before points, and a tie goes to the ending that was considered first.
pub fn Bests.consider(edit self, limerick: Limerick) {
  poem = rating.poem_of(limerick) else return
  (line, points) = (limerick.lines[4][..], limerick.points)
  stars = rating.stars_of_ending(poem, line)
  if @ending_for(poem) is some(best) and (best.stars, best.points) >= (stars, points) { return }
  @by_first_line[poem.first_line()] = Best { line, stars, points }
}

pub fn Bests.ending_for(self, poem: Poem) -> read Best? { @by_first_line.get(poem.first_line()) }

// How many poems have a three-star ending.
pub fn Bests.mastered(self) -> Size { @by_first_line.count((_, best) => best.stars == max_stars) }
