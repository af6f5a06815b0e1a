// Limericks for tests, as a player might have reworded them.
import ./collection { Limerick }
import ./poems

// The poem that begins with `opening`, and any last line.
pub fn limerick_for(opening: Str, ending: Str, points: Size = 7) -> Limerick {
  poem = poems.all.first_where(each => each.lines[0].starts_with(opening)) else panic("no poem")
  [first, second, third, fourth] = poem.lines
  Limerick { lines: [first, second, third, fourth, ending], points }
}
