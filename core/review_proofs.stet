// Proves that what the review finds in numbers is what review_rules.stet asks for.

part of review

// The final entities, in numbers.
spec data End { numbered: Numbered, partition: Partition, neighbors: Neighbors }

spec fn End.is_sound(self) -> Bool {
  @numbered.is_in_range()
    and @partition.kinds == @numbered.kinds
    and @partition.distinct == @numbered.distinct
    and @neighbors.entity_of == @partition.entity_of
}

spec fn End.stands_for(self, stage: Stage) -> Bool {
  @is_sound() and follows(@neighbors, @numbered, stage)
}

// The entities that a candidate's records are in.
spec fn End.left_of(self, at: Size) -> Size {
  @partition.entity_of.get(@numbered.candidates.get(at)?.left else 0) else 0
}

spec fn End.right_of(self, at: Size) -> Size {
  @partition.entity_of.get(@numbered.candidates.get(at)?.right else 0) else 0
}

spec fn End.start_of(self, at: Size) -> Int { @numbered.candidates.get(at)?.score.units else 0 }

spec fn End.score_of(self, at: Size) -> Int {
  @start_of(at) + @neighbors.circles.true_support(@left_of(at), @right_of(at))
}

spec fn End.is_open(self, at: Size) -> Bool { is_open_at(@numbered, @partition.entity_of, at) }

spec fn is_open_at(numbered: Numbered, entity_of: [Size], at: Size) -> Bool {
  numbered.candidates.get(at) is some(pair)
    and entity_of.get(pair.left) != entity_of.get(pair.right)
    and numbered.kinds.get(pair.left) == numbered.kinds.get(pair.right)
    and not is_answered(numbered, pair.left, pair.right)
}

spec fn is_answered(numbered: Numbered, left: Size, right: Size) -> Bool {
  any group in numbered.distinct { group.has(left) and group.has(right) }
}

spec fn End.is_between(self, at: Size, a: Size, b: Size) -> Bool {
  is_same_pair(a, b, @left_of(at), @right_of(at))
}

spec fn End.is_as_good(self, at: Size, other: Size) -> Bool {
  @start_of(at) > @start_of(other) or (@start_of(at) == @start_of(other) and at <= other)
}

spec fn End.is_best(self, at: Size) -> Bool {
  @is_open(at) and every other in 0..@numbered.candidates.size {
    if @is_open(other) and @is_between(other, @left_of(at), @right_of(at)) {
      @is_as_good(at, other)
    }
  }
}

spec fn End.is_blocked(self, at: Size) -> Bool { @partition.clashes(@left_of(at), @right_of(at)) }

spec fn End.reaches(self, at: Size, floor: Score, threshold: Score) -> Bool {
  @score_of(at) >= if @is_blocked(at) { threshold.units } else { floor.units }
}

// Each pair with an open candidate is filed once, with its best one.
spec fn End.has_best(self, best: Batches) -> Bool {
  (every entity, _ in best { entity < @numbered.kinds.size })
    and (every a: Size {
      every b: Size {
        if filed(best, a, b) is some(at) {
          @is_best(at) and @is_between(at, a, b) and @neighbors.files_under(a, b)
        }
      }
    })
    and every at in 0..@numbered.candidates.size {
      if @is_open(at) {
        filed(best, @left_of(at), @right_of(at)) is not none
          or filed(best, @right_of(at), @left_of(at)) is not none
      }
    }
}

spec fn End.is_scored(self, pair: Scored) -> Bool {
  @is_best(pair.candidate)
    and @neighbors.truly_support(pair.ties, @left_of(pair.candidate), @right_of(pair.candidate))
    and pair.score.units == @score_of(pair.candidate)
}

spec fn End.are_scored(self, pairs: [Scored]) -> Bool {
  pairs.all_distinct(pair => pair.candidate) and every pair in pairs { @is_scored(pair) }
}

spec fn End.is_true(self, doubt: Doubt) -> Bool {
  (left, right) = (@left_of(doubt.pair.candidate), @right_of(doubt.pair.candidate))
  @is_scored(doubt.pair)
    and (doubt.kept_apart_by is not none) == @is_blocked(doubt.pair.candidate)
    and if doubt.kept_apart_by is some((a, b)) { @partition.is_kept_apart_by(a, b, left, right) }
}

// Each doubt is true and scores enough for its list, and no two have the same candidate.
spec fn End.are_true(self, doubts: [Doubt], floor: Score, threshold: Score) -> Bool {
  doubts.all_distinct(doubt => doubt.pair.candidate) and every doubt in doubts {
    @is_true(doubt) and @reaches(doubt.pair.candidate, floor, threshold)
  }
}

spec fn pairs_of(doubts: [Doubt]) -> [Scored] { doubts.map(doubt => doubt.pair) }

spec fn End.has_pair(self, pairs: [Scored], at: Size) -> Bool {
  any pair in pairs { @is_between(pair.candidate, @left_of(at), @right_of(at)) }
}

spec fn End.are_all(self, pairs: [Scored], floor: Score, threshold: Score) -> Bool {
  every at in 0..@numbered.candidates.size {
    if @is_open(at) and @reaches(at, floor, threshold) { @has_pair(pairs, at) }
  }
}

// The pairs are of the candidates that have been judged, and of each that scores enough.
spec fn End.cover(self, pairs: [Scored], judged: [Size], least: Score) -> Bool {
  (every pair in pairs { judged.has(pair.candidate) }) and every at in judged {
    if @score_of(at) >= least.units {
      any pair in pairs { pair.candidate == at }
    }
  }
}

// The doubts are of these pairs, and of each that scores enough for its list.
spec fn End.keep_the_strong(
  self,
  doubts: [Doubt],
  pairs: [Scored],
  floor: Score,
  threshold: Score,
) -> Bool {
  (every doubt in doubts { pairs.has(doubt.pair) }) and every pair in pairs {
    if @reaches(pair.candidate, floor, threshold) {
      any doubt in doubts { doubt.pair == pair }
    }
  }
}

// The doubts that are blocked, or those that aren't.
spec fn only(doubts: [Doubt], is_blocked: Bool) -> [Doubt] {
  doubts.filter(doubt => (doubt.kept_apart_by is not none) == is_blocked)
}

// These are just the doubts of one list, in its order.
spec fn End.is_list(self, doubts: [Doubt], is_blocked: Bool, least: Score) -> Bool {
  (every doubt in doubts {
    @is_true(doubt)
      and @is_blocked(doubt.pair.candidate) == is_blocked
      and doubt.pair.score >= least
  })
    and (every at in 0..@numbered.candidates.size {
      if @is_open(at) and @is_blocked(at) == is_blocked and @score_of(at) >= least.units {
        @has_pair(pairs_of(doubts), at)
      }
    })
    and is_ranked(doubts)
}

spec fn is_ranked(doubts: [Doubt]) -> Bool {
  every b in 0..doubts.size {
    every a in 0..b {
      (first, second) = (doubts[a].pair, doubts[b].pair)
      first.score > second.score
        or (first.score == second.score and first.candidate < second.candidate)
    }
  }
}

spec fn are_near_misses_of(listed: [NearMiss], doubts: [Doubt], stage: Stage) -> Bool {
  listed.size == doubts.size and every at, miss in listed {
    stage.catalog.candidates.get(doubts[at].pair.candidate) == miss.candidate
      and has_true_score(miss.candidate, miss.evidence, miss.score, stage)
  }
}

spec fn are_blocked_of(listed: [BlockedPair], doubts: [Doubt], stage: Stage) -> Bool {
  listed.size == doubts.size and every at, pair in listed {
    stage.catalog.candidates.get(doubts[at].pair.candidate) == pair.candidate
      and has_true_score(pair.candidate, pair.evidence, pair.score, stage)
      and stage.is_kept_apart_by(pair.kept_apart_by, pair.candidate.left, pair.candidate.right)
  }
}

proof fn best_ones_are_filed(end: End, best: Batches, open: [Size]) {
  spec filing = Filing { neighbors: end.neighbors, candidates: end.numbered.candidates }

  require end.is_sound(), filing.has_filed(best, open)
  require every at: Size { open.has(at) == end.is_open(at) }

  claim end.has_best(best)
}

// Two candidates between the same entities only differ in their starting scores.
proof fn same_entities(end: End, at: Size, other: Size) {
  require end.is_between(other, end.left_of(at), end.right_of(at))
  claim end.score_of(at) - end.start_of(at) == end.score_of(other) - end.start_of(other)
  claim end.is_blocked(at) == end.is_blocked(other)

  (left, right) = (end.left_of(at), end.right_of(at))
  circles = end.neighbors.circles
  prove every way: Way {
    circles.shared_count(left, right, way) == circles.shared_count(right, left, way)
  }
}

// A pair that scores enough by any candidate does so by its best one.
proof fn best_ones_are_enough(
  end: End,
  best: Batches,
  pairs: [Scored],
  judged: [Size],
  least: Score,
) {
  require end.has_best(best), end.cover(pairs, judged, least)
  require every a: Size {
    every b: Size {
      if filed(best, a, b) is some(at) { judged.has(at) }
    }
  }

  claim end.are_all(pairs, least, least)

  prove every at in 0..end.numbered.candidates.size {
    if end.is_open(at) and end.reaches(at, least, least) { end.has_pair(pairs, at) }
  } by {
    (left, right) = (end.left_of(at), end.right_of(at))
    if (filed(best, left, right) else filed(best, right, left)) is some(other) {
      same_entities(end, at, other)
      prove end.is_as_good(other, at) and judged.has(other) and end.reaches(other, least, least)
    }
  }
}

proof fn only_the_weak_are_dropped(
  end: End,
  judged: [Scored],
  kept: [Doubt],
  floor: Score,
  threshold: Score,
) {
  require end.are_all(judged, min(floor, threshold), min(floor, threshold))
  require end.are_scored(judged), end.keep_the_strong(kept, judged, floor, threshold)
  claim end.are_all(pairs_of(kept), floor, threshold)

  prove every at in 0..end.numbered.candidates.size {
    if end.is_open(at) and end.reaches(at, floor, threshold) { end.has_pair(pairs_of(kept), at) }
  } by {
    (left, right) = (end.left_of(at), end.right_of(at))
    if judged.first_where(pair => end.is_between(pair.candidate, left, right)) is some(pair) {
      same_entities(end, at, pair.candidate)
    }
  }
}

proof fn is_one_list(end: End, doubts: [Doubt], is_blocked: Bool, floor: Score, threshold: Score) {
  spec least = if is_blocked { threshold } else { floor }

  require end.are_true(doubts, floor, threshold), end.are_all(pairs_of(doubts), floor, threshold)
  require is_ranked(doubts)

  claim end.is_list(only(doubts, is_blocked), is_blocked, least)

  prove every at in 0..end.numbered.candidates.size {
    if end.is_open(at) and end.is_blocked(at) == is_blocked and end.score_of(at) >= least.units {
      end.has_pair(pairs_of(only(doubts, is_blocked)), at)
    }
  } by {
    (left, right) = (end.left_of(at), end.right_of(at))
    prove end.has_pair(pairs_of(doubts), at)
    if doubts.first_where(doubt => end.is_between(doubt.pair.candidate, left, right))
        is some(doubt) {
      same_entities(end, at, doubt.pair.candidate)
      prove only(doubts, is_blocked).has(doubt)
    }
  }
}

proof fn both_lists_are_right(
  end: End,
  stage: Stage,
  doubts: [Doubt],
  review: Review,
  floor: Score,
) {
  spec threshold = stage.options.threshold

  require end.stands_for(stage), is_ranked(doubts)
  require end.are_true(doubts, floor, threshold), end.are_all(pairs_of(doubts), floor, threshold)
  require are_near_misses_of(review.near_misses, only(doubts, false), stage)
  require are_blocked_of(review.blocked, only(doubts, true), stage)

  claim are_the_near_misses(review.near_misses, floor, stage)
  claim are_the_blocked(review.blocked, stage)

  // The doubts that nothing keeps apart are the near misses.
  is_one_list(end, doubts, false, floor, threshold)
  near_misses = review.near_misses.map(miss => miss.candidate)
  same_list(end, stage, only(doubts, false), near_misses, false, floor)

  // The others are the blocked pairs.
  is_one_list(end, doubts, true, floor, threshold)
  blocked = review.blocked.map(pair => pair.candidate)
  same_list(end, stage, only(doubts, true), blocked, true, threshold)
}

proof fn same_candidate(end: End, stage: Stage, at: Size) {
  spec pair = stage.catalog.candidates[at]

  require end.stands_for(stage), at < stage.catalog.candidates.size

  claim mirrors(end.neighbors, stage)
  claim is_in(end.neighbors, stage, pair.left, end.left_of(at))
  claim is_in(end.neighbors, stage, pair.right, end.right_of(at))
  claim stage.score_of(pair) == end.score_of(at)
  claim stage.forbids(pair.left, pair.right) == end.is_blocked(at)
  claim is_open(pair, stage) == end.is_open(at)

  ends = end.numbered.candidates[at]
  whole_support(end.neighbors, stage, pair, end.left_of(at), end.right_of(at))
  same_clashes(end.partition, end.numbered, stage, pair.left, pair.right, ends.left, ends.right)
  prove stage.catalog.differ_in_kind(pair.left, pair.right)
    == (end.numbered.kinds[ends.left] != end.numbered.kinds[ends.right])
  prove is_answered(end.numbered, ends.left, ends.right)
    == any group in stage.catalog.distinct { group.has(pair.left) and group.has(pair.right) }
}

// A best candidate is the first of any that are alike, and outranks its rivals.
proof fn same_best(end: End, stage: Stage, at: Size) {
  spec pairs = stage.catalog.candidates

  require end.stands_for(stage), end.is_best(at)

  claim position(pairs[at], stage) == at
  claim is_best(pairs[at], stage)

  prove every other in 0..at { pairs[other] != pairs[at] }

  same_candidate(end, stage, at)
  prove every rival in pairs {
    if rival != pairs[at]
        and is_open(rival, stage)
        and have_same_entities(rival, pairs[at], stage) {
      outranks(pairs[at], rival, stage)
    }
  } by {
    if pairs.find(rival) is some(other) {
      same_candidate(end, stage, other)
      same_entities(end, at, other)
    }
  }
}

proof fn same_list(
  end: End,
  stage: Stage,
  doubts: [Doubt],
  listed: [Candidate],
  is_blocked: Bool,
  least: Score,
) {
  spec pairs = stage.catalog.candidates

  require end.stands_for(stage), end.is_list(doubts, is_blocked, least)
  require listed.size == doubts.size,
    every at, doubt in doubts { pairs.get(doubt.pair.candidate) == listed[at] }

  claim lists_just(listed, is_blocked, least, stage)

  prove every at, pair in listed {
    pairs.has(pair)
      and belongs(pair, is_blocked, least, stage)
      and is_best(pair, stage)
      and position(pair, stage) == doubts[at].pair.candidate
      and stage.score_of(pair) == doubts[at].pair.score.units
  } by {
    same_candidate(end, stage, doubts[at].pair.candidate)
    same_best(end, stage, doubts[at].pair.candidate)
  }

  prove every at, pair in pairs {
    if belongs(pair, is_blocked, least, stage) {
      any other in listed { have_same_entities(other, pair, stage) }
    }
  } by {
    same_candidate(end, stage, at)
  }
}

proof fn same_score(end: End, stage: Stage, history: History, pair: Scored, items: [Evidence]) {
  spec candidate = stage.catalog.candidates[pair.candidate]

  require end.stands_for(stage), end.is_scored(pair), remembers(history, stage.merges, end.numbered)
  require describes(items, pair.ties, stage.catalog)
  require every at, item in items {
    has_joining_merge(item, pair.ties[at], end.numbered.links, history)
  }

  claim has_true_score(candidate, items, pair.score, stage)

  (left, right) = (end.left_of(pair.candidate), end.right_of(pair.candidate))
  same_candidate(end, stage, pair.candidate)
  ties_are_true(end.neighbors, stage, candidate, left, right, pair.ties, items)
  earlier_merges_are_right(history, end.numbered, stage, pair.ties, items)
}
