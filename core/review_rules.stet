// Says what belongs in the lists of near misses and blocked pairs. None of this runs.
import ./account { BlockedPair, NearMiss }
import ./account_rules { has_true_score }
import ./input { Candidate, Score }
import ./score_rules { Stage }

pub spec fn are_the_lists(
  near_misses: [NearMiss],
  blocked: [BlockedPair],
  review_floor: Score?,
  end: Stage,
) -> Bool {
  floor = review_floor else return near_misses.is_empty() and blocked.is_empty()
  are_the_near_misses(near_misses, floor, end) and are_the_blocked(blocked, end)
}

pub spec fn are_the_near_misses(listed: [NearMiss], floor: Score, end: Stage) -> Bool {
  lists_just(listed.map(miss => miss.candidate), false, floor, end) and every miss in listed {
    has_true_score(miss.candidate, miss.evidence, miss.score, end)
  }
}

pub spec fn are_the_blocked(listed: [BlockedPair], end: Stage) -> Bool {
  lists_just(listed.map(pair => pair.candidate), true, end.options.threshold, end)
    and every pair in listed {
      has_true_score(pair.candidate, pair.evidence, pair.score, end)
        and end.is_kept_apart_by(pair.kept_apart_by, pair.candidate.left, pair.candidate.right)
    }
}

// Each pair of entities that belongs is listed once, by its best candidate, in order, and no other.
pub spec fn lists_just(listed: [Candidate], is_blocked: Bool, least: Score, end: Stage) -> Bool {
  (every pair in listed {
    end.catalog.candidates.has(pair)
      and belongs(pair, is_blocked, least, end)
      and is_best(pair, end)
  })
    and (every pair in end.catalog.candidates {
      if belongs(pair, is_blocked, least, end) {
        any other in listed { have_same_entities(other, pair, end) }
      }
    })
    and every b in 0..listed.size {
      every a in 0..b {
        outranks(listed[a], listed[b], end) and not have_same_entities(listed[a], listed[b], end)
      }
    }
}

pub spec fn belongs(pair: Candidate, is_blocked: Bool, least: Score, end: Stage) -> Bool {
  is_open(pair, end)
    and end.forbids(pair.left, pair.right) == is_blocked
    and end.score_of(pair) >= least.units
}

// Whether a candidate lies between two entities of one kind, and hasn't been answered.
pub spec fn is_open(pair: Candidate, end: Stage) -> Bool {
  not end.joins(pair.left, pair.right)
    and not end.catalog.differ_in_kind(pair.left, pair.right)
    and not any group in end.catalog.distinct { group.has(pair.left) and group.has(pair.right) }
}

pub spec fn is_best(pair: Candidate, end: Stage) -> Bool {
  every rival in end.catalog.candidates {
    if rival != pair and is_open(rival, end) and have_same_entities(rival, pair, end) {
      outranks(pair, rival, end)
    }
  }
}

// Whether a candidate scores more than another, or as much and is earlier.
pub spec fn outranks(a: Candidate, b: Candidate, end: Stage) -> Bool {
  end.score_of(a) > end.score_of(b)
    or (end.score_of(a) == end.score_of(b) and position(a, end) < position(b, end))
}

pub spec fn position(pair: Candidate, end: Stage) -> Int {
  end.catalog.candidates.find(pair) else -1
}

pub spec fn have_same_entities(a: Candidate, b: Candidate, end: Stage) -> Bool {
  (end.joins(a.left, b.left) and end.joins(a.right, b.right))
    or (end.joins(a.left, b.right) and end.joins(a.right, b.left))
}
