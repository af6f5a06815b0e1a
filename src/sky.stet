// Where the words fall, and the basket that runs beneath them.
import random { Rng }
import ./words { Word }

pub const columns = 65
pub const rows = 12
pub const basket_width = 5

// How far one key press moves the basket.
const stride = 4
const last_stop = (columns - basket_width) / stride

pub type Direction = left | right

type Stop = Int where 0 <= it <= last_stop

pub type Basket { stop: Stop = last_stop / 2 }

pub fn Basket.new() -> Basket { Basket {} }

pub fn Basket.left(self) -> Size {
  claim result + basket_width <= columns

  @stop * stride
}

// Where the basket is after this many presses of one key.
pub spec fn steered(basket: Basket, direction: Direction, presses: Size) -> Basket {
  match direction {
    :left => Basket { stop: max(basket.stop - presses, 0) }
    :right => Basket { stop: min(basket.stop + presses, last_stop) }
  }
}

// So a claim about one press carries over to a run of them.
pub proof fn presses_add_up(basket: Basket, direction: Direction, presses: u8) {
  claim steered(basket, direction, 0) == basket
  claim steered(steered(basket, direction, presses), direction, 1)
    == steered(basket, direction, presses + 1)
}

// The basket stays where it is at a wall.
pub fn Basket.steer(edit self, direction: Direction) {
  claim self == steered(old self, direction, 1)

  match direction {
    :left => if @stop > 0 { @stop -= 1 }
    :right => if @stop < last_stop { @stop += 1 }
  }
}

// It's enough for one letter to touch the basket.
pub fn Basket.is_under(self, drop: Drop) -> Bool {
  claim result == any letter in 0..drop.word.shown.size {
    @left() <= drop.left + letter < @left() + basket_width
  }

  @left() < drop.right() and drop.left < @left() + basket_width
}

pub data Drop { word: Word, left: Size } where left + word.shown.size <= columns

// The column after its last letter.
pub fn Drop.right(self) -> Size { @left + @word.width() }

// From wherever the basket is, 15 presses of one key are enough to get under any word, and 5 are
// enough to get clear of it.
pub proof fn steering_catches_and_dodges(basket: Basket, drop: Drop) {
  claim any direction: Direction {
    any presses in 0..=15 { steered(basket, direction, presses).is_under(drop) }
  }

  claim any direction: Direction {
    any presses in 0..=5 { not steered(basket, direction, presses).is_under(drop) }
  }
}

// A row holds one word at most, so words land one at a time. The top row comes first.
pub type Sky { pub readonly drops: List<Drop?> }
  claim @drops.size == rows
  // Standing under one word never catches the one that lands just before or after it.
  claim every row in 1..rows {
    if @drops[row - 1] is some(upper) and @drops[row] is some(lower) {
      every basket: Basket { not (basket.is_under(upper) and basket.is_under(lower)) }
    }
  }

pub fn Sky.new() -> Sky { Sky { drops: List.filled(rows, none) } }

// Moves every word down a row, and returns the one that reaches the ground.
pub fn Sky.fall(edit self) -> Drop? {
  claim result == (old @drops)[rows - 1]
  claim @drops == [none] + (old @drops)[..rows - 1]

  landed = @drops[rows - 1]
  @drops.truncate(rows - 1)
  @drops.insert(0, none)
  landed
}

// Puts a word somewhere in the top row, in place of any that's there.
pub fn Sky.release(edit self, word: Word, edit rng: Rng) {
  claim @drops[0]?.word == word
  claim @drops[1..] == (old @drops)[1..]

  places = List
    .filled_by(columns - word.width() + 1, left => left)
    .filter(left => { is_clear(left, left + word.width(), @drops[1]) })
  left = rng.choice(places) else panic("the sky is too narrow for two words and a basket")
  @drops[0] = Drop { word, left }
}

fn is_clear(left: Int, right: Int, neighbor: Drop?) -> Bool {
  other = neighbor else return true
  right + basket_width <= other.left or other.right() + basket_width <= left
}

// The words in the air, in the order that they'll land.
pub fn Sky.words(self) -> List<Word> { @drops.reversed().filter_map(drop => drop?.word) }
