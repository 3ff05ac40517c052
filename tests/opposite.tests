// When the opposite view is used, as a user of the package sees it.

import random
import rayscan { Encoder, Geometry, decode, encode }
import ../demo/phantom { Scanner }

const geometry = Geometry { detectors: 128, views_per_turn: 60 }

test "a scan comes back whatever center is given, and the right one packs it best" {
  counts = Scanner { geometry, center: 66.3 }.scan(120)
  right = encode(geometry, counts, 66.3)
  expect decode(right).counts == counts

  wrong = encode(geometry, counts, each(0.0, 30.0, 63.5, 67.0, 127.0, 65_535.0))
  expect decode(wrong).counts == counts
  expect right.size < wrong.size
}

test "the second half of a clean scan costs far less than the first, even in an odd turn" {
  turn = each(120, 121)
  shape = Geometry { detectors: 128, views_per_turn: turn }
  counts = Scanner { geometry: shape, center: 66.0, has_noise: false }.scan(turn)
  first_half = encode(shape, counts[..128 * 60], 66.0).size
  second_half = encode(shape, counts, 66.0).size - first_half
  expect 100 * second_half < first_half * if turn == 120 { 20 } else { 90 }
}

// In the first half turn the views are noise. After that, where `repeats` says so for a view and a
// region, they mirror that noise, which only the opposite view predicts. Elsewhere they stay as
// they were, which only the neighbors predict. Returns the regions that used the opposite, for each
// view.
fn use_in_each_view(repeats: fn(Int, Int) -> Bool) -> List<List<Bool>> {
  var rng = random.new(1), scan = List<List<u16>>(), use = List<List<Bool>>()
  var encoder = Encoder.new(geometry, 63.5), output = List<u8>()
  for number in 0..60 {
    view = List.filled_by(128, x => {
      if number < 30 {
        u16(rng.below(60_000))
      } else if repeats(number, x / rayscan.region_size) {
        scan[number - 30][127 - x]
      } else {
        scan[number - 1][x]
      }
    })

    encoder.add(view, edit output)
    use.push(encoder.opposite_use())
    scan.push(view)
  }

  use
}

test "the opposite view is used only in the regions where it has done better" {
  use = use_in_each_view((_, region) => region == 1 or region == 2)
  for number in 32..60 { expect use[number] == [false, true, true, false] }
}

test "the opposite view isn't used until it has been tried" {
  use = use_in_each_view((_, _) => true)
  for number in 0..32 { expect use[number] == [false; 4] }
  expect use[32] == [true; 4]
}

test "a region drops the opposite view soon after it stops doing better, and can take it up again" {
  use = use_in_each_view((number, _) => number < 40 or number >= 50)
  expect use[40] == [true; 4]
  for number in 45..=50 { expect use[number] == [false; 4] }
  expect use[55] == [true; 4]
}
