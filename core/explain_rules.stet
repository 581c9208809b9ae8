// Says what makes an explanation complete. None of this runs.
import ./account { Evidence, Merge, joining_is_an_equivalence, joins }
import ./account_rules { is_sound_account, is_true_item }
import ./input { Catalog, Options }
import ./score_rules { Stage, far, near }

// The chain is part of the account, joins the two records, and needs no other merge to make the
// links in its evidence meet.
pub spec fn explains(chain: [Merge], merges: [Merge], left: Text, right: Text) -> Bool {
  is_part_of(chain, merges)
    and joins(chain, left, right)
    and every at, merge in chain { rests_on(merge, chain[..at]) }
}

// Each merge is the account's, and is listed once, in the account's order.
pub spec fn is_part_of(chain: [Merge], merges: [Merge]) -> Bool {
  (every merge in chain { merge.index < merges.size and merges[merge.index] == merge })
    and every b in 0..chain.size {
      every a in 0..b { chain[a].index < chain[b].index }
    }
}

// These merges make each piece of evidence tie the candidate's two entities to one neighbor.
pub spec fn rests_on(merge: Merge, merges: [Merge]) -> Bool {
  every item in merge.evidence {
    joins(merges, near(item.left_link, item.direction), merge.candidate.left)
      and joins(merges, near(item.right_link, item.direction), merge.candidate.right)
      and joins(merges, far(item.left_link, item.direction), far(item.right_link, item.direction))
  }
}

// Each merge joins two entities that were apart, and rests on those before it.
pub spec fn builds_up(merges: [Merge]) -> Bool {
  every at, merge in merges {
    merge.index == at
      and not joins(merges[..at], merge.candidate.left, merge.candidate.right)
      and rests_on(merge, merges[..at])
  }
}

pub proof fn sound_account_builds_up(merges: [Merge], catalog: Catalog, options: Options) {
  require is_sound_account(merges, catalog, options)
  claim builds_up(merges)
}

// A chain that has all that its merges rest on has it in time, too.
pub proof fn closed_chain_explains(chain: [Merge], merges: [Merge], left: Text, right: Text) {
  require builds_up(merges), is_part_of(chain, merges), joins(chain, left, right)
  require every merge in chain { rests_on(merge, chain) }
  claim explains(chain, merges, left, right)

  prove every at, merge in chain { rests_on(merge, chain[..at]) } by {
    later_merges_are_not_needed(chain, merges, at, merge.index)
  }
}

// There's only one path between two records, so what was joined in time is joined in time here.
proof fn later_merges_are_not_needed(chain: [Merge], merges: [Merge], at: Int, time: Int) {
  require builds_up(merges), is_part_of(chain, merges)
  require 0 <= at <= chain.size, 0 <= time <= merges.size
  require every later in at..chain.size { chain[later].index >= time }
  claim every a: Text {
    every b: Text {
      if joins(chain, a, b) and joins(merges[..time], a, b) { joins(chain[..at], a, b) }
    }
  }

  decreases chain.size

  if at < chain.size {
    (earlier, last) = (chain[..chain.size - 1], chain[chain.size - 1])
    later_merges_are_not_needed(earlier, merges, at, time)
    more_merges_join_more(earlier, merges[..last.index])
    more_merges_join_more(merges[..time], merges[..last.index])
    joining_is_an_equivalence(merges[..last.index])
  }
}

pub proof fn more_merges_join_more(fewer: [Merge], more: [Merge]) {
  require every merge in fewer { more.has(merge) }
  claim every a: Text {
    every b: Text {
      if joins(fewer, a, b) { joins(more, a, b) }
    }
  }

  joining_is_an_equivalence(more)
  each_merge_joins_its_pair(more)
  if fewer.size > 0 { more_merges_join_more(fewer[..fewer.size - 1], more) }
}

proof fn each_merge_joins_its_pair(merges: [Merge]) {
  claim every merge in merges { joins(merges, merge.candidate.left, merge.candidate.right) }

  if merges.size > 0 {
    joining_is_an_equivalence(merges[..merges.size - 1])
    each_merge_joins_its_pair(merges[..merges.size - 1])
  }
}
