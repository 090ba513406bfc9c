test "messages are lost, repeated and delayed as often as asked" {
  var network = Network(Conditions { loss: 30, duplication: 50, max_delay_ms: 3 }, random.new(1))
  var arrivals = List<Int>()
  for _ in 0..10_000 { arrivals.append(network.carry(:runner(0), :collector, 100)) }

  traffic = network.traffic
  expect Set.of(arrivals).keys().sorted() == [101, 102, 103]
  expect 2_800 < traffic.lost < 3_200 and 3_300 < traffic.duplicated < 3_700
  expect arrivals.size == traffic.sent - traffic.lost + traffic.duplicated
}

test "an outage cuts off one runner in both directions" {
  outages: List<Outage> = [Outage { runner: 1, from: 10, until: 20 }]
  var network = Network(Conditions { outages }, random.new(1))
  expect network.carry(:runner(1), :collector, 9) == [10]
  expect network.carry(:runner(1), :collector, each(10, 19)).is_empty()
  expect network.carry(:runner(1), :collector, 20) == [21]
  expect network.carry(:runner(0), :runner(1), 9).is_empty()
  expect network.carry(:runner(0), :runner(1), 19) == [20]
  expect network.carry(:runner(0), :collector, 15) == [16]
}
