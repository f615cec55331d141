// A chart's vertical axis, which starts at zero and is marked at round numbers.

pub data Scale { step: i128, steps: Int }

pub fn Scale.new(highest: i128) -> Scale {
  var power: i128 = 1
  while 25 * power < highest { power *= 10 }
  step = [power, 2 * power].first_where(it => 5 * it >= highest) else (5 * power)
  Scale { step, steps: max(1, Int((highest + step - 1) / step)) }
}

pub fn Scale.marks(self) -> List<i128> { List.filled_by(@steps + 1, i => i * @step) }

// How far down the chart a value is, in percent.
pub fn Scale.depth(self, value: i128) -> F64 { 100.0 - 100.0 * F64(value) / F64(@step * @steps) }

expect Scale(0).marks() == [0, 1]
expect Scale(500).marks() == [0, 100, 200, 300, 400, 500]
expect Scale(501).marks() == [0, 200, 400, 600]
expect Scale(1200).marks() == [0, 500, 1000, 1500]
