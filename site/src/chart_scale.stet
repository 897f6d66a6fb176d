// Where things go on the price chart, in percent of its width and height.
import ../../share/amounts { Dollars }

// A run of round prices, `step` cents apart.
pub data Scale { bottom: Int, top: Int, step: Int } where step > 0 and bottom < top

// Returns a scale of a few steps that has room above and below both prices.
pub fn Scale.around(low: Dollars, high: Dollars) -> Scale {
  step = round_step(max((high - low).units.ceil_div(4), 1_00))
  Scale {
    bottom: (low.units - 1).floor_div(step) * step,
    top: (high.units.floor_div(step) + 1) * step,
    step,
  }
}

// The least of 1, 2, 5, 10, 20, 50 and so on that's at least `least`.
fn round_step(least: Int) -> Int {
  var power = 1
  loop {
    for step in [power, 2 * power, 5 * power] {
      if step >= least { return step }
    }

    power *= 10
  }
}

pub fn Scale.ticks(self) -> List<Dollars> {
  List.filled_by((@top - @bottom) / @step + 1, i => Dollars.units(@bottom + i * @step))
}

// How far down from the top a price is.
pub fn Scale.y(self, price: Dollars) -> F64 {
  100.0 * F64(@top - price.units) / F64(@top - @bottom)
}

// Each market has an equal column, and this is the middle of one.
pub fn column_x(index: Int, count: Int) -> F64 { 100.0 * (F64(index) + 0.5) / F64(count) }

// The columns that get a date under them. They're spread evenly, and few enough for a phone.
pub fn labeled_columns(count: Int) -> List<Int> {
  claim if count > 0 { min(count, 3) <= result.size <= 4 }
  claim every column in result { 0 <= column < count }
  claim every i in 1..result.size { result[i] - result[i - 1] == result[1] - result[0] > 0 }

  if count <= 0 { return [] }
  step = count.ceil_div(4)
  (gaps, spare) = ((count - 1) / step, (count - 1) % step)
  List.filled_by(gaps + 1, i => spare / 2 + i * step)
}

expect Scale.around(200, 220).ticks() == [195, 200, 205, 210, 215, 220, 225]
expect Scale.around(250, 250).ticks() == [249, 250, 251]
expect labeled_columns(1) == [0] and labeled_columns(80) == [9, 29, 49, 69]

test "every price is inside its scale, which has few ticks" (low: i16, spread: u16) {
  (least, most) = (Dollars.units(low), Dollars.units(Int(low) + spread))
  scale = Scale.around(least, most)
  expect 0.0 < scale.y(most) <= scale.y(least) < 100.0
  expect 2 <= scale.ticks().size <= 7
}
