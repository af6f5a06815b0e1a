import ./words { max_letters }

const goat = Word("GOAT", :singular)
const widest = Word("x".repeat(max_letters), :singular)

test "the basket stops at both walls" {
  var basket = Basket.new()
  for _ in 0..50 { basket.steer(:left) }
  expect basket.left() == 0
  basket.steer(:right)
  expect basket.left() == 4
  for _ in 0..50 { basket.steer(:right) }
  expect basket.left() + basket_width == columns
}

test "one letter on the rim is a catch" {
  basket = Basket { stop: 2 }  // Columns 8 to 12.
  caught = [4, 5, 12, 13][..].map(left => basket.is_under(Drop { word: goat, left }))
  expect caught == [false, true, true, false]
}

test "a word lands after it has passed every row" {
  var sky = Sky.new(), rng = random.new(1)
  sky.release(goat, edit rng)
  for _ in 1..rows { expect sky.fall() is none }
  expect sky.words() == [goat]
  expect sky.fall()?.word == goat and sky.words().is_empty()
}

test "the widest word finds room above another, wherever that is" {
  var rng = random.new(1)
  for left in 0..=columns - max_letters {
    var drops: List<Drop?> = List.filled(rows, none)
    drops[1] = Drop { word: widest, left }
    var sky = Sky { drops }
    sky.release(widest, edit rng)
    upper = sky.drops[0] else panic("it wasn't released")
    expect (upper.left - left).abs() >= max_letters + basket_width
  }
}
