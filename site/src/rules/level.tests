import ./helpers { at, cove }

test "a level has its pod, its plan and its old cracks" {
  level = cove()
  expect level.start == at(1, 1)
  expect level.plan == [[at(4, 1)], [], []]
  expect level.chart.cracks.keys() == [
    seam_between(at(4, 2), at(5, 2)),
    seam_between(at(5, 1), at(5, 2)),
  ]
}

test "only the seams that hold a slab have to be cut" {
  expect cuts_to_free(cove().chart, [at(4, 1)]).size == 3
  expect cuts_to_free(cove().chart, [at(5, 1), at(6, 1)]) == [
    seam_between(at(4, 1), at(5, 1)),
    seam_between(at(6, 1), at(6, 2)),
  ]
}

test "less crack earns more stars" {
  expect cove().par() == 3
  expect [1, 3, 4, 5, 6, 7].map(used => cove().target().stars(used)) == [3, 3, 2, 2, 1, 1]
}
