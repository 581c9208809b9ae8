type Overlap = Score where 0 <= it <= 1

// Entities 0 and 1 each have the neighbors 4 and 5, and 2 has 5 and 6. The last link is a repeat.
fn three_publishers(min_overlap: Overlap) -> Neighbors {
  ends: List<(Size, Size)> = [(1, 4), (1, 5), (0, 5), (0, 4), (2, 5), (2, 6), (0, 4)]
  links = ends.map(((from, to)) => Link { from, relation: 0, to })
  Neighbors(entities(), links, [0.25], min_overlap)
}

fn entities() -> List<Size> { [0, 1, 2, 3, 4, 5, 6] }

fn joint_with_0(neighbors: Neighbors, partners: [Size]) -> Map<Size, List<Tie>> {
  neighbors.joint_ties_by_partner(0, Map.of(partners, partner => (partner, Size(0))), entities())
}

test "each partner gets each joint tie once, and other entities get none" {
  neighbors = three_publishers(0)
  joint = joint_with_0(neighbors, [1, 2, 3])
  expect joint.map((partner, ties) => (partner, ties.map(tie => tie.neighbor)))
    == [(1, [5, 4]), (2, [5])]
  expect joint_with_0(neighbors, [2]).keys() == [2]
}

test "joint ties support a pair in the order of its left links, if they're enough" {
  (min_overlap, count) = each((Score(0.5), 1), (Score(0.5001), 0))
  neighbors = three_publishers(min_overlap)
  joint = joint_with_0(neighbors, [1, 2])
  expect neighbors.true_evidence(1, 0, joint[1]).map(tie => (tie.left_link, tie.support))
    == [(0, 0.25), (1, 0.125)]
  expect neighbors.true_evidence(0, 2, joint[2]).size == count
}
