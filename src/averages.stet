// Averages in floating point. The items are added in order, so a seed always gives one answer.

pub fn mean<T>(items: [T], value_of: fn(T) -> F64) -> F64 {
  require not items.is_empty()

  var total = 0.0
  for item in items { total += value_of(item) }
  total / F64(items.size)
}
