// How a chain is written as differences and read from them, without ever having each roster whole.

part of chain

import ./differences { Difference, few_runs, gives, net_change, path_between, refer_back }
import ./number_set { NumberSet, Run }
import ./ranks { place_among }
import ./roster { Roster }

// Returns the devices that each of these levels adds to the one before.
pub fn Chain.steps(self, levels: [Rank]) -> List<Roster> {
  proved require are_rising(levels)
  claim result.size == levels.size and every at in 0..levels.size {
    every replica: ReplicaId {
      spec is_earlier = at > 0 and @contains(levels[at - 1], replica)
      result[at].contains(replica) == (@contains(levels[at], replica) and not is_earlier)
    }
  }

  var steps = List.filled_by(levels.size, _ => Map<Text, NumberSet>())
  for issuer, ranks in @by_issuer.value {
    for span in ranks.spans {
      if edit steps.get(place_among(levels, span.rank)) is some(step) {
        step.get_or_insert(issuer, NumberSet.new())
          .add_run(Run { first: span.first, last: span.last })
      }
    }
  }

  var rosters = List<Roster>()
  for step in take steps { rosters.push(Roster.of(step)) }
  rosters
}

// Each of these levels is written as its difference from the one before, or whole if that's as
// short.
pub fn Chain.differences(self, levels: [Rank]) -> List<Difference> {
  proved require are_rising(levels)
  claim @is_written_as(levels, result) and refer_back(result)

  var differences = List<Difference>(), runs = 0
  gained_runs = @gained_runs(levels)
  for at, step in @steps(levels) {
    invariant @is_written_as(levels[..at], differences) and refer_back(differences)

    runs += gained_runs[at]
    differences.push(
      if at > 0 and runs <= max(step.run_count(), few_runs) {
        Difference.whole(
          net_change(path_between(differences, -1, at - 1)).either_but_not_both(step)
        )
      } else {
        Difference { base: Size.of(at - 1), changed: step }
      }
    )
  }

  differences
}

// Returns how many more runs each level's roster has than the one before. It has fewer if it fills
// gaps.
fn Chain.gained_runs(self, levels: [Rank]) -> List<Int> {
  proved require are_rising(levels)

  var gained = List.filled(levels.size + 1, 0)
  for _, ranks in @by_issuer.value {
    for at, span in ranks.spans {
      gained[place_among(levels, span.rank)] += 1
      if ranks.spans.get(at - 1) is some(previous) and previous.last == span.first - 1 {
        gained[place_among(levels, max(previous.rank, span.rank))] -= 1
      }
    }
  }

  gained.truncate(levels.size)
  gained
}

// What a level adds to the one before.
data Step { level: Rank, added: Roster }

// Going from each of one hub's rosters to the next visits a difference two or three times. Other
// bytes could have it visit most of them each time, which would be slower than reading them whole.
const visits_per_difference = 8

// Returns the chain that these make, and each one's level. Returns none if they don't make one, or
// if it would take too long to tell.
pub fn Chain.from_differences(differences: [Difference]) -> (Chain, List<Rank>)? {
  proved require refer_back(differences)
  claim if result is some((chain, levels)) {
    chain.is_written_as(levels, differences) and every level in levels { chain.levels.has(level) }
  }

  levels = try levels_of(differences)
  var work_left =
    visits_per_difference * differences.sum(difference => work_for(difference.changed))
  var steps = List<Step>(), previous = -1, top: Rank = 0

  // Builds that wrote each roster whole had them in any order.
  for at in List.filled_by(levels.size, at => at).sorted_by(at => levels[at]) {
    path = path_between(differences, previous, at)
    work_left -= path.sum(changed => work_for(changed))
    if work_left < 0 { return none }

    added = net_change(path)
    if i128(top) + added.device_count() != i128(levels[at]) { return none }
    if levels[at] > top { steps.push(Step { level: levels[at], added }) }
    (previous, top) = (at, levels[at])
  }

  (try Chain.of_steps(steps), levels)
}

fn work_for(roster: Roster) -> Int { 1 + roster.by_issuer.size + roster.run_count() }

// Counts each roster's devices, supposing that it only adds to its base. Returns none if a count
// would leave no room for more handoffs, which only damaged bytes can do.
fn levels_of(differences: [Difference]) -> List<Rank>? {
  proved require refer_back(differences)
  claim if result is some(levels) { levels.size == differences.size }

  var levels = List<Rank>()
  for difference in differences {
    below = if difference.base is some(base) { levels[base] } else { 0 }
    levels.push(Rank(try Int.of(i128(below) + difference.changed.device_count())))
  }

  levels
}

// Returns none if a device is in two of the steps.
fn Chain.of_steps(steps: [Step]) -> Chain? {
  var spans = Map<Text, List<Span>>()
  for step in steps {
    for issuer, numbers in step.added.by_issuer.value {
      spans.get_or_insert(issuer, []).append(numbers.runs.map(run => Span {
        first: run.first,
        last: run.last,
        rank: step.level,
      }))
    }
  }

  var by_issuer = Map<Text, Ranks>()
  for (issuer, unsorted) in take spans.into_list() { by_issuer.put(issuer, try Ranks.of(unsorted)) }
  Chain { levels: [0] + steps.map(step => step.level), by_issuer: Frozen.of(by_issuer) }
}

pub spec fn Chain.is_written_as(self, levels: [Rank], differences: [Difference]) -> Bool {
  levels.size == differences.size and every at in 0..levels.size {
    every replica: ReplicaId {
      @contains(levels[at], replica) == gives(differences, at, replica)
    }
  }
}
