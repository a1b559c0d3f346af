// How a chain is written as differences and read from them, without ever having each roster whole.

part of chain

import ./differences {
  Difference, base_gives, few_runs, gives, is_before, net_change, path_between, refer_back,
}
import ./number_set { NumberSet, Run }
import ./ranks { covers }
import ./roster { Roster }

// Returns the devices that each of these levels adds to the one before.
pub fn Chain.steps(self, levels: [Level]) -> List<Roster> {
  proved require are_rising(levels)
  claim result.size == levels.size and every at in 0..levels.size {
    every replica: ReplicaId { result[at].contains(replica) == @adds(levels, at, replica) }
  }

  var steps = List.filled_by(levels.size, _ => Map<Text, NumberSet>())
  for issuer, ranks in @by_issuer.value {
    invariant steps.size == levels.size and every at in 0..levels.size {
      every replica: ReplicaId {
        spec is_done = replica is :device(id) and not _rest.has(id.issuer)
        roster.lists(steps[at], replica) == (is_done and @adds(levels, at, replica))
      }
    }

    add_to_steps(edit steps, issuer, ranks, levels)
  }

  var rosters = List<Roster>()
  for step in take steps { rosters.push(Roster.of(step)) }
  rosters
}

fn add_to_steps(
  edit steps: List<Map<Text, NumberSet>>,
  issuer: Str,
  ranks: Ranks,
  levels: [Level],
) {
  proved require are_rising(levels) and steps.size == levels.size
  claim steps.size == levels.size and every at in 0..levels.size {
    every replica: ReplicaId {
      spec is_added =
        replica is :device(id) and id.issuer == issuer and adds(ranks.spans, levels, at, id.number)
      roster.lists(steps[at], replica) == (roster.lists((old steps)[at], replica) or is_added)
    }
  }

  for done, span in ranks.spans {
    invariant steps.size == levels.size and every at in 0..levels.size {
      every replica: ReplicaId {
        spec is_added = replica is :device(id)
          and id.issuer == issuer
          and adds(ranks.spans[..done], levels, at, id.number)
        roster.lists(steps[at], replica) == (roster.lists((old steps)[at], replica) or is_added)
      }
    }

    edit step = steps.get(place_among(levels, span.rank)) else continue
    step.get_or_insert(issuer, NumberSet.new()).add_run(Run { first: span.first, last: span.last })
  }
}

// Each of these levels is written as its difference from the one before, or whole if that's as
// short.
pub fn Chain.differences(self, levels: [Level]) -> List<Difference> {
  proved require are_rising(levels)
  claim @is_written_as(levels, result) and refer_back(result)

  var differences = List<Difference>(), runs = 0
  gained_runs = @gained_runs(levels)
  for at, step in @steps(levels) {
    invariant @is_written_as(levels[..at], differences) and refer_back(differences)

    runs += gained_runs[at]
    if at > 0 and runs <= max(step.run_count(), few_runs) {
      previous = net_change(path_between(differences, none, at - 1))
      differences.push(Difference.whole(previous.either_but_not_both(step)))
    } else {
      differences.push(Difference { base: Size.of(at - 1), changed: step })
    }
  }

  differences
}

// Returns how many more runs each level's roster has than the one before. It has fewer if it fills
// gaps.
fn Chain.gained_runs(self, levels: [Level]) -> List<Int> {
  proved require are_rising(levels)

  var gained = List.filled(levels.size + 1, 0)
  for _, ranks in @by_issuer.value {
    for at, span in ranks.spans {
      gained[place_among(levels, span.rank)] += 1
      if ranks.spans.get(at - 1) is some(previous) and previous.last == span.first - 1 {
        gained[place_among(levels, max(previous.rank, span.rank))] -= 1
      }
    }
  }

  gained.truncate(levels.size)
  gained
}

// What a level adds to the one before.
data Step { level: Level, added: Roster }

// Going from each of one hub's rosters to the next visits a difference two or three times. Other
// bytes could have it visit most of them each time, which would be slower than reading them whole.
const visits_per_difference = 8

// Returns the chain that these make, and each one's level. Returns none if they don't make one, or
// if it would take too long to tell.
pub fn Chain.from_differences(differences: [Difference]) -> (Chain, List<Level>)? {
  proved require refer_back(differences)
  claim if result is some((chain, levels)) {
    chain.is_written_as(levels, differences) and every level in levels { chain.levels.has(level) }
  }

  levels = try levels_of(differences)
  var work_left =
    visits_per_difference * differences.sum(difference => work_for(difference.changed))
  var steps = List<Step>(), previous: Size? = none, top: Level = 0

  // Builds that wrote each roster whole had them in any order.
  order = List.filled_by(levels.size, at => at).sorted_by(at => levels[at])
  for done, at in order {
    invariant is_before(previous, levels.size) and levels_in(steps).last() == top
    invariant are_rising(levels_in(steps))
    invariant every replica: ReplicaId {
      not is_added_once(steps, replica)
        or base_gives(differences, previous, replica) == adds_up_to(steps, top, replica)
    }

    invariant every earlier in order[..done] {
      levels_in(steps).has(levels[earlier])
        and levels[earlier] <= top
        and every replica: ReplicaId {
          not is_added_once(steps, replica)
            or gives(differences, earlier, replica) == adds_up_to(steps, levels[earlier], replica)
        }
    }

    path = path_between(differences, previous, at)
    work_left -= path.sum(changed => work_for(changed))
    if work_left < 0 { return none }

    added = net_change(path)
    if i128(top) + added.device_count() != i128(levels[at]) { return none }
    if levels[at] > top { steps.push(Step { level: levels[at], added }) }
    (previous, top) = (at, levels[at])
  }

  (try Chain.of_steps(steps), levels)
}

fn work_for(roster: Roster) -> Int { 1 + roster.by_issuer.size + roster.run_count() }

// Counts each roster's devices, supposing that it only adds to its base. Returns none if a count
// would leave no room for more handoffs, which only damaged bytes can do.
fn levels_of(differences: [Difference]) -> List<Level>? {
  proved require refer_back(differences)
  claim if result is some(levels) { levels.size == differences.size }

  var levels = List<Level>()
  for difference in differences {
    below = if difference.base is some(base) { levels[base] } else { 0 }
    levels.push(Level(try Int.of(i128(below) + difference.changed.device_count())))
  }

  levels
}

// Returns none if a device is in two of the steps.
fn Chain.of_steps(steps: [Step]) -> Chain? {
  proved require are_rising(levels_in(steps))
  claim if result is some(chain) {
    chain.levels == levels_in(steps) and every replica: ReplicaId {
      is_added_once(steps, replica) and every level: Level {
        chain.contains(level, replica) == adds_up_to(steps, level, replica)
      }
    }
  }

  var spans = Map<Text, List<Span>>()
  for done, step in steps {
    invariant every rank: Rank {
      every replica: ReplicaId {
        has_rank(spans, rank, replica) == adds_at(steps[..done], rank, replica)
      }
    }

    add_spans(edit spans, step)
  }

  spec unsorted = spans
  by_issuer = try ranks_from(spans)
  prove every replica: ReplicaId {
    is_added_once(steps, replica) and every level: Level {
      lists(by_issuer, level, replica) == adds_up_to(steps, level, replica)
    }
  } by {
    has_one_rank(steps, unsorted, by_issuer, replica)
  }

  Chain { levels: [0] + steps.map(step => step.level), by_issuer: Frozen.of(by_issuer) }
}

fn add_spans(edit spans: Map<Text, List<Span>>, step: Step) {
  proved require step.level > 0
  claim every rank: Rank {
    every replica: ReplicaId {
      has_rank(spans, rank, replica)
        == (has_rank(old spans, rank, replica)
          or (rank == step.level and step.added.contains(replica)))
    }
  }

  for issuer, numbers in step.added.by_issuer.value {
    invariant every rank: Rank {
      every replica: ReplicaId {
        spec is_done = replica is :device(id) and not _rest.has(id.issuer)
        has_rank(spans, rank, replica)
          == (has_rank(old spans, rank, replica)
            or (is_done and rank == step.level and step.added.contains(replica)))
      }
    }

    added = numbers.runs.map(run => Span { first: run.first, last: run.last, rank: step.level })
    spans.get_or_insert(issuer, []).append(added)
  }
}

fn ranks_from(take spans: Map<Text, List<Span>>) -> Map<Text, Ranks>? {
  claim if result is some(by_issuer) { are_sorted_from(by_issuer, old spans) }

  var by_issuer = Map<Text, Ranks>()
  by_issuer.reserve(spans.size)
  for (issuer, unsorted) in take spans.into_list() { by_issuer.put(issuer, try Ranks.of(unsorted)) }
  by_issuer
}

spec fn are_sorted_from(by_issuer: Map<Text, Ranks>, spans: Map<Text, List<Span>>) -> Bool {
  every issuer: Text {
    by_issuer.has(issuer) == spans.has(issuer)
      and if by_issuer.get(issuer) is some(ranks) { is_permutation(ranks.spans, spans[issuer]) }
  }
}

// Spans that are in order don't overlap, so no device had two ranks.
proof fn has_one_rank(
  steps: [Step],
  spans: Map<Text, List<Span>>,
  by_issuer: Map<Text, Ranks>,
  replica: ReplicaId,
) {
  require are_sorted_from(by_issuer, spans)
  require every rank: Rank {
    has_rank(spans, rank, replica) == adds_at(steps, rank, replica)
  }

  claim is_added_once(steps, replica)
  claim every level: Level {
    lists(by_issuer, level, replica) == adds_up_to(steps, level, replica)
  }

  prove every step in steps {
    if step.added.contains(replica) { has_rank(spans, step.level, replica) }
  }

  if replica is :device(id) and by_issuer.get(id.issuer) is some(ranks) {
    prove every span in ranks.spans {
      if span.first <= id.number <= span.last { has_rank(spans, span.rank, replica) }
    }
  }
}

// Whether a replica is in one of these levels, and not in the one before.
pub spec fn Chain.adds(self, levels: [Level], at: Int, replica: ReplicaId) -> Bool {
  0 <= at < levels.size
    and @contains(levels[at], replica)
    and not (at > 0 and @contains(levels[at - 1], replica))
}

spec fn adds(spans: [Span], levels: [Level], at: Int, number: Int) -> Bool {
  0 <= at < levels.size
    and covers(spans, levels[at], number)
    and not (at > 0 and covers(spans, levels[at - 1], number))
}

spec fn levels_in(steps: [Step]) -> [Level] { [0] + steps.map(step => step.level) }

spec fn adds_up_to(steps: [Step], level: Level, replica: ReplicaId) -> Bool {
  any step in steps { step.level <= level and step.added.contains(replica) }
}

spec fn adds_at(steps: [Step], rank: Rank, replica: ReplicaId) -> Bool {
  any step in steps { step.level == rank and step.added.contains(replica) }
}

spec fn is_added_once(steps: [Step], replica: ReplicaId) -> Bool {
  every one in steps {
    every two in steps {
      one.level == two.level or not (one.added.contains(replica) and two.added.contains(replica))
    }
  }
}

spec fn has_rank(spans: Map<Text, List<Span>>, rank: Rank, replica: ReplicaId) -> Bool {
  replica is :device(id)
    and spans.get(id.issuer) is some(list)
    and any span in list { span.rank == rank and span.first <= id.number <= span.last }
}

pub spec fn Chain.is_written_as(self, levels: [Level], differences: [Difference]) -> Bool {
  levels.size == differences.size and every at in 0..levels.size {
    every replica: ReplicaId {
      @contains(levels[at], replica) == gives(differences, at, replica)
    }
  }
}
