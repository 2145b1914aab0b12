// The value that this percentage of the others are below. It rounds up, so few values give a high
// one.

pub fn percentile(values: [Int], percent: Int) -> Int? {
  values.sorted().get(values.size * percent / 100)
}
