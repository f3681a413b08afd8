import ./samples
import ./sweep { Sweep }

fn proposed(original: Sweep, limit: F64) -> List<List<Int>> {
  propose(original.values, original.axes.lengths(), Summary.of(original.values), limit)
}

fn are_neighbors(order: [Int], a: Int, b: Int) -> Bool {
  order.find(a) is some(at) and (order.get(at - 1) == b or order.get(at + 1) == b)
}

test "settings that interact are put side by side" {
  original = samples.of_function(List.filled(6, 4), x => {
    (9.0 * x[0] * x[3]).cos() * (9.0 * x[1] * x[4]).cos() * (9.0 * x[2] * x[5]).cos()
  })

  best = proposed(original, 1e-6)[0]
  expect are_neighbors(best, 0, 3) and are_neighbors(best, 1, 4) and are_neighbors(best, 2, 5)
}

test "each order has every axis once, none is repeated, and the table's own is among them" {
  lengths = List.filled(each(2, 3, 5, 9), 2)
  orders = proposed(samples.noise(lengths, 1), 1e-3)
  own = List.filled_by(lengths.size, k => k)
  expect orders.all(order => order.sorted() == own)
  expect orders.has(own) and Set.of(orders).size == orders.size
  expect orders.size >= min(3, 2 * lengths.size - 3)
}

test "the search finds a hidden chain, even among more axes than it can try every set of" {
  chain: List<Int> = each([2, 0, 3, 1], [4, 9, 0, 11, 2, 7, 5, 1, 10, 3, 8, 6])

  // Each link of the chain that a cut crosses triples its rank.
  found = search(List.filled(chain.size, 5), side => {
    var rank = 1.0
    for k in 1..chain.size {
      if (side >> chain[k - 1]) & 1 != (side >> chain[k]) & 1 { rank *= 3.0 }
    }

    rank
  })

  expect found[0].order == chain or found[0].order == chain.reversed()
}

test "a rank is counted exactly when it's low, and extrapolated when the sample can't show it" {
  low = samples.noisy_matrix(30, 7, 1).times(samples.noisy_matrix(7, 40, 2))
  expect rank_from(shares_left(low, 1e-9, sample_size / 2), 1e-9) == 7.0

  full = samples.noisy_matrix(110, 110, 1)
  expect rank_from(shares_left(full, 1e-9, sample_size / 2), 1e-9) > 110.0
}

test "a long axis is tried at an end, wherever it stands and whatever the sample suggests" {
  place = each(0..5)
  var lengths: List<Int> = [2, 3, 2, 3]
  lengths.insert(place, 60)
  orders = proposed(samples.noise(lengths, 1), each(0.9, 1e-3))
  expect orders.all(order => order.sorted() == [0, 1, 2, 3, 4])
  expect orders.any(order => order[0] == place or order[4] == place)
}

test "the order for noise has the longest axis in the middle, and so about a number an entry" {
  lengths = [12, 12, 10, 12, 200]
  order = for_noise(lengths)
  expect order.sorted() == [0, 1, 2, 3, 4] and order[2] == 4
  expect full_numbers(order, lengths) == 144 + 144 * 144 + 144 * 200 * 120 + 120 * 120 + 100
  expect full_numbers([0, 1, 2, 3, 4], lengths) > axes.product(lengths) * 3 / 2
}
