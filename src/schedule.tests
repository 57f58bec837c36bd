import ./examples { chain, network_of, report, schedule_of }

test "a slot can be reused three hops away, and no closer" {
  line = chain([1, 1, 1, 1])
  expect schedule_of([(1, [0]), (2, [0])]).has_clash(line)
  expect schedule_of([(1, [0]), (3, [0])]).has_clash(line)
  expect not schedule_of([(1, [0]), (2, [1]), (3, [2]), (4, [0])]).has_clash(line)
}

test "two stations that can't hear each other clash at the post" {
  hidden = network_of([(1, report(2, 0)), (2, report(2, 0))])
  expect schedule_of([(1, [0, 1]), (2, [1, 2])]).clashes(hidden)
    == schedule_of([(1, [1]), (2, [1])])
}

test "a link counts whichever side reports it, even through a station that has never called" {
  both = schedule_of([(1, [0]), (2, [0])])
  expect not both.has_clash(network_of([(1, report(1, 8)), (2, report(1, 9))]))
  expect both.has_clash(network_of([(1, report(1, 8, [9])), (2, report(1, 9))]))
  expect both.has_clash(network_of([(1, report(1, 8)), (2, report(1, 9)), (3, report(0, 1, [2]))]))
}
