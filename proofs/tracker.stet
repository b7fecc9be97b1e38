// Lemmas about the total of the weights.

part of tracker

// Taking the median off every weight takes it off at least half of them in full.
proof fn median_lowers_total<K: Key + Copy + Owned, V: Copy + Owned>(
  rows: [MapEntry<K, Entry<V>>],
  kept: [MapEntry<K, Entry<V>>],
  weights: [Span],
  median: Span,
) {
  require weights.size > 0,
    weights.is_sorted(),
    is_permutation(weights, rows.map(row => row.value.weight))
  require median == weights[(weights.size - 1) / 2],
    identical(kept, rows.filter(row => row.value.weight > median))

  claim 2 * (sum_of(kept) - kept.size * median.micros()) + rows.size * median.micros()
    <= 2 * sum_of(rows)

  half_reach_the_median(rows, weights)
  cut_lowers_total(rows, median)
  spec heavy = rows.count(row => row.value.weight >= median)
  prove 2 * heavy >= rows.size
}

proof fn half_reach_the_median<K: Key + Copy + Owned, V: Copy + Owned>(
  rows: [MapEntry<K, Entry<V>>],
  weights: [Span],
) {
  require weights.size > 0,
    weights.is_sorted(),
    is_permutation(weights, rows.map(row => row.value.weight))

  spec middle = (weights.size - 1) / 2
  claim 2 * rows.count(row => row.value.weight >= weights[middle]) >= rows.size

  prove weights[middle..].count(weight => weight >= weights[middle]) == weights.size - middle
}

// Each key that weighs at least `cut` loses all of it.
proof fn cut_lowers_total<K: Key + Copy + Owned, V: Copy + Owned>(
  rows: [MapEntry<K, Entry<V>>],
  cut: Span,
) {
  spec kept = rows.filter(row => row.value.weight > cut)
  claim sum_of(kept)
      - kept.size * cut.micros()
      + rows.count(row => row.value.weight >= cut) * cut.micros()
    <= sum_of(rows)

  if rows.size > 0 { cut_lowers_total(rows[..rows.size - 1], cut) }
}

proof fn total_falls<K: Key + Copy + Owned, V: Copy + Owned>(
  before: [MapEntry<K, Entry<V>>],
  after: [MapEntry<K, Entry<V>>],
  cut: Span,
) {
  require before.size == after.size
  require every i in 0..before.size {
    after[i].value.weight.micros() == before[i].value.weight.micros() - cut.micros()
  }

  claim sum_of(after) == sum_of(before) - before.size * cut.micros()

  if before.size > 0 {
    total_falls(before[..before.size - 1], after[..after.size - 1], cut)
  }
}

proof fn total_halves<K: Key + Copy + Owned, V: Copy + Owned>(
  before: [MapEntry<K, Entry<V>>],
  after: [MapEntry<K, Entry<V>>],
) {
  require before.size == after.size
  require every i in 0..before.size { after[i].value.weight == before[i].value.weight / 2 }

  claim 2 * sum_of(after) <= sum_of(before)

  if before.size > 0 {
    total_halves(before[..before.size - 1], after[..after.size - 1])
  }
}
