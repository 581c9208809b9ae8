test "joining moves every record of the absorbed entity" {
  var partition = Partition([0, 0, 0, 0], [])
  partition.join(1, 0)
  partition.join(3, 1)
  expect partition.entity_of == [3, 3, 2, 3]
  expect not partition.can_join(3, 3)
}

test "different kinds can't be joined" {
  partition = Partition([0, 1, 0], [])
  expect partition.can_join(0, 2) and not partition.can_join(0, 1)
}

test "distinct records can't be joined through others" {
  var partition = Partition([0, 0, 0, 0], [[0, 3]])
  expect not partition.can_join(0, 3)
  partition.join(1, 0)
  partition.join(3, 2)
  expect not partition.can_join(1, 3) and not partition.can_join(3, 1)
}

test "being distinct from the same record doesn't keep two others apart" {
  expect Partition([0, 0, 0], [[0, 1], [1, 2]]).can_join(0, 2)
}

test "the earliest list that keeps two entities apart is named, in the order that's asked" {
  var partition = Partition([0, 0, 0, 0, 0], [[4, 0], [3, 4, 0], [1, 2]])
  partition.join(1, 0)
  partition.join(2, 3)
  expect partition.kept_apart_by(1, 2) == (0, 3) and partition.kept_apart_by(2, 1) == (3, 0)
  expect Partition([0, 0, 0], [[0, 1], [1, 2]]).kept_apart_by(0, 2) is none
}
