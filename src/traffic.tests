import ./examples { chain, network_of, report }
import ./network { Demand }

test "a relay needs slots for everything behind it, and the post needs none" {
  tree = network_of([(1, report(1, 0)), (2, report(2, 1)), (3, report(4, 1)), (4, report(8, 3))])
  expect needs(tree)[..6] == [0, 15, 2, 12, 8, 0]
  expect reaches_post(tree, 4) and reaches_post(tree, post)
}

test "a relay that hasn't reported still has a need, and breaks the route" {
  broken = network_of([(2, report(2, 1)), (3, report(1, 2))])
  expect needs(broken)[..4] == [0, 3, 3, 1]
  expect not reaches_post(broken, 3)
}

test "a packet is counted once at each station of a loop" {
  looped = network_of([(1, report(1, 2)), (2, report(2, 1)), (3, report(4, 2))])
  expect needs(looped)[..4] == [0, 7, 7, 4]
  expect not reaches_post(looped, 3)
}

test "the longest route carries the largest demands" {
  longest = chain(List.filled(255, Demand(1_024)))
  expect needs(longest)[1] == 255 * 1_024
  expect reaches_post(longest, 255)
}
