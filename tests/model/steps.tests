// Long runs of steps, each drawn to reach what the others seldom do.

import random
import ./network { Scale, Step }
import ./node { SaveOutcome }

// A few of the extremes take a sum beyond 64 bits, and a few more bring it back.
fn draw_amount(edit rng: random.Rng, low: Int, high: Int) -> Int {
  match rng.below(12) {
    0 => Int.max_value()
    1 => Int.min_value()
    else => low + rng.below(high - low)
  }
}

fn draw_outcome(edit rng: random.Rng) -> SaveOutcome {
  match rng.below(10) {
    0 => :lost
    1 => :saved_but_failed
    else => :saved
  }
}

// Generated lists are short, and seldom get through a handoff. These favor recent packets and add
// few devices, so that resets, handoffs and crashes keep running into each other.
fn busy_step(edit rng: random.Rng) -> Step {
  (node, pick) = (u8(rng.below(256)), u8(rng.below(256)))
  outcome = draw_outcome(edit rng)
  match rng.below(100) {
    0..=19 => :add(node, pick, draw_amount(edit rng, -50, 100))
    20..=27 => :reset(node, pick)
    28..=42 => :share(node, outcome)
    43..=44 => :enroll(node, outcome)
    45 => :start_unenrolled
    46..=50 => :hand_off(node, pick, outcome)
    51..=53 => :crash(node)
    54..=63 => :deliver(pick, node, outcome)
    else => :deliver(pick % 4, node, outcome)
  }
}

pub fn busy_run(seed: Int) -> List<Step> {
  var rng = random.new(seed), steps: List<Step> = [:enroll(0, :saved), :enroll(1, :saved)]
  for _ in 0..250 { steps.push(busy_step(edit rng)) }
  steps
}

// Busy runs seldom find a key wholly cleared. In these, every device makes its changes early, and
// then resets race with the handoffs, so that they arrive before, with and after them.
fn closing_step(edit rng: random.Rng, scale: Scale) -> Step {
  (node, pick) = (u8(rng.below(256)), u8(rng.below(256)))
  match rng.below(100) {
    0..=1 => :add(node, pick, draw_amount(edit rng, -2, 3))
    2..=11 => :reset(node, pick)
    12..=31 => :share(node, :saved)
    32..=43 => :hand_off(node, pick, :saved)
    44 => :crash(node)
    45..=54 => :deliver(pick, node, :saved)
    55..=74 => :deliver(pick % 4, node, :saved)
    else => :deliver(pick % 4, node % u8(scale.hubs), :saved)
  }
}

pub fn closing_run(seed: Int, scale: Scale) -> List<Step> {
  var rng = random.new(seed), steps = List<Step>()
  for at in 0..6 {
    device = u8(scale.hubs + at)
    steps.push(:enroll(u8(at), :saved))
    for key in 0..scale.keys {
      steps.push(:add(device, u8(key), draw_amount(edit rng, -2, 3)))
    }

    steps.push(:share(device, :saved))
    steps.push(:deliver(0, u8(rng.below(256)), :saved))
  }

  for _ in 0..100 { steps.push(closing_step(edit rng, scale)) }
  steps
}

// Most of the news goes by catch-ups and short offers in these, and crashes come often. An exchange
// is either followed through at once, or left on the network to arrive late.
fn catching_up_steps(edit rng: random.Rng, scale: Scale) -> List<Step> {
  (node, pick) = (u8(rng.below(256)), u8(rng.below(256)))
  outcome = draw_outcome(edit rng)
  match rng.below(100) {
    0..=24 => [:ask(node, pick), :route(0, outcome), :route(0, :saved)]
    25..=32 => [:ask(node, pick), :route(0, outcome)]
    33..=35 => [:ask(node, pick)]
    36..=39 => [:ask(node % u8(scale.hubs), pick), :route_to_leaver(0, outcome), :route(0, :saved)]
    40..=41 => [:route_to_leaver(pick % 16, outcome)]
    42..=56 => [:route(pick % 16, outcome)]
    57..=63 => [:crash(node)]
    64..=69 => [:reset(node, pick)]
    70..=79 => [:add(node, pick, draw_amount(edit rng, -2, 3))]
    else => [busy_step(edit rng)]
  }
}

pub fn catching_up_run(seed: Int, scale: Scale) -> List<Step> {
  var rng = random.new(seed)
  var steps: List<Step> = [:enroll(0, :saved), :enroll(0, :saved), :enroll(1, :saved)]
  for _ in 0..120 { steps.append(catching_up_steps(edit rng, scale)) }
  steps
}

// In those, most answers have news. In these, few replicas ask each other far more often than
// anything changes, so that a crash often follows an answer that didn't save.
fn idle_steps(edit rng: random.Rng, scale: Scale) -> List<Step> {
  (node, pick) = (u8(rng.below(256)), u8(rng.below(256)))
  outcome = draw_outcome(edit rng)
  there: List<Step> = [:ask(node, pick), :route(0, outcome), :route(0, :saved)]
  back: List<Step> = [:ask(pick, node), :route(0, outcome), :route(0, :saved)]
  match rng.below(100) {
    0..=29 => there + back
    30..=49 => there + back + [:crash(node), :add(node, pick, 1)] + back
    50..=59 => [:add(node, pick, 0), :share(pick, :saved), :deliver(0, node, :saved)] + back
    60..=69 => [:ask(node, pick), :route(0, outcome), :crash(pick)]
    else => catching_up_steps(edit rng, scale)
  }
}

pub fn idle_run(seed: Int, scale: Scale) -> List<Step> {
  var rng = random.new(seed), steps: List<Step> = [:enroll(0, :saved), :enroll(0, :saved)]
  for _ in 0..60 { steps.append(idle_steps(edit rng, scale)) }
  steps
}
