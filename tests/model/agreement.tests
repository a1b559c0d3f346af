// Runs the package beside a plain model, on a network that loses, repeats and reorders messages,
// with replicas that crash and saves that fail. The other files in this folder are its parts.

import ./checks { check_values, check_world }
import ./model { Model }
import ./network { Scale, Step, World, hub_names }
import ./node { DiskFailed }
import ./steps { busy_run, catching_up_run, closing_run, idle_run }

// Once the faults stop, every device can leave, and the hubs alone have every count.
fn finish(edit world: World) {
  var everything = Model {}
  for node in world.nodes { everything.hear(node.model) }

  for at in world.scale.hubs..world.nodes.size {
    for hub, name in hub_names[..world.scale.hubs] {
      offer = world.nodes[at].hand_off(name, :saved) else continue
      receipt = world.nodes[hub].receive(offer, :saved) else panic("the offer is for this hub")
      _ = world.nodes[at].receive(receipt, :saved)
    }

    expect world.nodes[at].has_left()
  }

  // News goes around the ring of hubs, and each has all of it from the end of the first lap.
  for turn in 1..2 * world.scale.hubs - 1 {
    (from, to) = ((turn - 1) % world.scale.hubs, turn % world.scale.hubs)
    update = world.nodes[from].share(:saved)
    _ = world.nodes[to].receive(update, :saved)
    if turn >= world.scale.hubs - 1 { check_values(world.nodes[to], everything) }
  }

  check_world(world)
}

fn agrees_with_model(scale: Scale, steps: [Step]) {
  var world = World(scale)
  for step in steps {
    world.run(step) catch DiskFailed(_) {}
    check_world(world)
  }

  finish(edit world)
}

test "replicas agree with a model that remembers every change" (steps: List<Step>) {
  for scale in Scale.all { agrees_with_model(scale, steps) }
}

test "they agree through long, busy runs too" (seed: Int) {
  set_time_limit(120s)
  steps = busy_run(seed)
  for scale in Scale.all { agrees_with_model(scale, steps) }
}

test "and when the keys are closed while the devices leave" (seed: Int) {
  set_time_limit(120s)
  for scale in Scale.all { agrees_with_model(scale, closing_run(seed, scale)) }
}

test "and when they catch up, and leave by short offers" (seed: Int) {
  set_time_limit(120s)
  for scale in Scale.all { agrees_with_model(scale, catching_up_run(seed, scale)) }
}

test "and when they mostly have nothing to tell" (seed: Int) {
  set_time_limit(120s)
  agrees_with_model(:small, idle_run(seed, :small))
}
