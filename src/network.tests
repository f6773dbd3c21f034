const sender: Address = :replica(0, 0)

fn Network.send_ids(edit self, count: Size) {
  for id in 0..count { @send(0s, sender, :desk(0, id)) }
}

fn Network.ids_by(edit self, now: Time) -> List<Size> {
  var ids = List<Size>()
  while @receive(now) is some(:desk(_, id)) { ids.push(id) }
  ids
}

test "packets arrive within the delays, out of order" (seed: Int) {
  var network = Network.new(Conditions {}, seed)
  network.send_ids(50)
  expect network.ids_by(4999us) == []
  ids = network.ids_by(20ms)
  expect ids.size == 50 and not ids.is_sorted()
}

test "packets are lost and duplicated as often as asked" {
  (loss, duplicates, count) = each((100, 0, 0), (0, 100, 200))
  var network = Network.new(Conditions { loss, duplicates }, 1)
  network.send_ids(100)
  expect network.ids_by(1s).size == count
}

test "a node gets nothing until the last of its faults has ended" {
  fault: Fault = each(:crash, :cut)
  var network = Network.new(Conditions {}, 1)
  network.send_ids(1)
  network.begin_fault(:desk, fault)
  network.begin_fault(:desk, fault)
  network.end_fault(:desk, fault)
  expect network.ids_by(1s) == []
  network.end_fault(:desk, fault)
  network.send_ids(1)
  expect network.ids_by(1s) == [0]
}

test "the slowness of both ends adds up" {
  var network = Network.new(Conditions { shortest_delay: 20ms }, 1)
  network.begin_fault(:desk, :slow(1s))
  network.begin_fault(sender, :slow(2s))
  network.send_ids(1)
  expect network.next_arrival() == 3020ms
}
