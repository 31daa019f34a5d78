// When the copies of a thousand packets arrive, if all are sent at time 0.
fn arrivals_under(conditions: Conditions) -> List<Int> {
  var network = Network.new(conditions, []), times = List<Int>()
  for _ in 0..1000 { times.extend(network.arrivals(0, 1, 0)) }
  times
}

test "packets are delayed, lost and repeated as the conditions say" {
  clean = arrivals_under(Conditions { max_delay: 7 })
  expect clean.size == 1000 and clean.min() == 1 and clean.max() == 7
  expect 650 <= arrivals_under(Conditions { loss: 30 }).size <= 750
  expect arrivals_under(Conditions { duplicates: 100 }).size == 2000
}

test "a seed repeats its run, and another doesn't" {
  expect arrivals_under(Conditions { seed: 5 }) == arrivals_under(Conditions { seed: 5 })
  expect arrivals_under(Conditions { seed: 5 }) != arrivals_under(Conditions { seed: 6 })
}

test "an isolated vault reaches only itself" {
  outage = Outage { kind: :isolate, vault: 1, start: 10, length: 5 }
  var network = Network.new(Conditions { max_delay: 1 }, [outage])
  expect network.arrivals(0, 1, 8) == [9] and network.arrivals(0, 1, 9) == []
  expect network.arrivals(1, 0, 14) == [] and network.arrivals(1, 0, 15) == [16]
  expect network.arrivals(1, 1, 12) == [12] and network.arrivals(0, 2, 12) == [13]
}
