// The list of touch-ups by itself. The page is tested in the three touch_ups_ files beside this.
import json

fn crossing(number: Int) -> Crossing {
  Crossing {
    first: Line { family: number.floor_mod(3), number: number / 3 },
    second: Line { family: 3, number: -number },
  }
}

test "a diamond goes round the inks, and is no touch-up once it's back at its usual one" {
  var touch_ups = TouchUps()
  var seen = List<Ink?>()
  for _ in 0..6 {
    expect touch_ups.advance(crossing(1), usual: :c)
    seen.push(touch_ups.ink_of(crossing(1)))
  }

  expect seen == [:d, :e, :a, :b, none, :d]
}

test "the order that they're made in doesn't matter" (numbers: List<i8>) {
  var forward = TouchUps(), backward = TouchUps()
  for number in numbers { _ = forward.advance(crossing(number % 40), usual: :a) }
  for number in reverse numbers { _ = backward.advance(crossing(number % 40), usual: :a) }
  expect forward == backward
  expect json.try_decode<TouchUps>(json.encode(forward)) == forward
}

test "the 101st is refused, but the others can still change, and one that goes makes room" {
  var touch_ups = TouchUps()
  for number in 0..100 { expect touch_ups.advance(crossing(number), usual: :a) }
  expect not touch_ups.advance(crossing(100), usual: :a)
  for _ in 0..4 { expect touch_ups.advance(crossing(7), usual: :a) }
  expect touch_ups.advance(crossing(100), usual: :a) and touch_ups.list.size == 100
}

test "each is written as a short row" {
  var touch_ups = TouchUps()
  _ = touch_ups.advance(crossing(7), usual: :c)
  expect json.encode(touch_ups) == `{"list":[[1,2,3,-7,"d"]]}`
}
