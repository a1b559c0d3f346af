// Runs the package beside a plain model, on a network that loses, repeats and reorders messages,
// with replicas that crash and saves that fail.

import big { Integer }
import bytes { Bytes }
import counters {
  Device, DeviceId, HandoffError, Leaving, Offer, Permanent, Receipt, TooLarge, Update,
}
import random
import ./wire { Author, Half, Totals }

const hub_names: List<Text> = ["east", "west", "north", ""]
const keys: List<Text> = ["votes", "views", "", "Vötes"]

// How many of those hubs and keys a run uses. With few, steps run into each other more often.
table Scale | hubs: Size | keys: Size {
  small     | 2          | 2
  medium    | 3          | 1
  large     | 4          | 4
}

// The model remembers every change for ever, so to its values a handoff is just another message.
data Change { serial: Int, author: Author, key: Text, amount: Int }

// A device's first handoff, with the real tallies that it offered and that the hub had just before.
data Handoff { heir: Text, offered: Map<Text, wire.Counter>, kept: Map<Text, wire.Counter> }

data Model {
  heard: Set<Change> = Set(),
  cleared: Set<Change> = Set(),
  departed: Map<DeviceId, Frozen<Handoff>> = Map(),
  // Each key and device for which the real state mustn't have an entry.
  dropped: Set<(Text, DeviceId)> = Set(),
}

fn Model.value(self, key: Str) -> i128 {
  var total: i128 = 0
  for change in @heard {
    if change.key == key and not @cleared.has(change) { total += change.amount }
  }

  total
}

fn Model.reset(edit self, key: Str) {
  for change in @heard {
    if change.key == key { @cleared.add(change) }
  }

  for device, _ in @departed { @dropped.add((key, device)) }
}

fn Model.accept(edit self, device: DeviceId, offer: Model, take handoff: Handoff) {
  @hear(offer)
  if not @departed.has(device) { @departed[device] = Frozen.of(handoff) }
  for key in keys {
    if @is_wholly_cleared(key) { @dropped.add((key, device)) }
  }
}

// An amount of 0 changes nothing, so there's nothing to clear.
fn Model.is_wholly_cleared(self, key: Str) -> Bool {
  @heard.all(change => change.key != key or change.amount == 0 or @cleared.has(change))
}

fn Model.hear(edit self, other: Model) {
  @heard.add_all(other.heard)
  @cleared.add_all(other.cleared)
  @dropped.add_all(other.dropped)
  for device, handoff in other.departed { @departed[device] = handoff }
}

type Replica = hub(Permanent) | device(Device)
type Message = update(Update) | offer(Offer) | receipt(Receipt)
Message is Bytes

// The model goes wherever the real state does: to the disk, and over the network.
data Disk { contents: List<u8>, model: Model }
data Packet { message: Message, model: Model }

// `final` is what a device had heard when it made its first offer.
type Node { replica: Replica, model: Model, disk: Disk, final: Model? = none }
type World { scale: Scale, nodes: List<Node>, packets: List<Packet> = [], changes: Int = 0 }

data DiskFailed {}

// A save that reports a failure may still have reached the disk.
type SaveOutcome = saved | lost | saved_but_failed

fn Disk.save(edit self, take contents: List<u8>, model: Model, outcome: SaveOutcome) {
  if outcome is not :lost { self = Disk { contents, model } }
  if outcome is not :saved { fail DiskFailed {} }
}

// Each u8 picks one of the nodes, keys, hubs or packets that there are. A packet stays on the
// network after it's delivered.
type Step =
  | add(u8, u8, Int)
  | reset(u8, u8)
  | share(u8, SaveOutcome)
  | enroll(u8, SaveOutcome)
  | start_unenrolled
  | hand_off(u8, u8, SaveOutcome)
  | deliver(u8, u8, SaveOutcome)
  | crash(u8)

fn World.new(scale: Scale) -> World {
  nodes = hub_names[..scale.hubs].map(name => {
    hub = Permanent(name)
    disk = Disk { contents: bytes.encode(hub), model: Model {} }
    Node { replica: :hub(hub), model: Model {}, disk }
  })

  World { scale, nodes }
}

fn World.join(edit self, take device: Device, model: Model) {
  expect not @nodes.any(node => node.replica is :device(other) and other.id == device.id)
  disk = Disk { contents: bytes.encode(device), model }
  @nodes.push(Node { replica: :device(device), model, disk })
}

fn World.node_at(self, pick: u8) -> Size { Int(pick) % @nodes.size }
fn World.hub_at(self, pick: u8) -> Size { Int(pick) % @scale.hubs }
fn World.key(self, pick: u8) -> Text { keys[Int(pick) % @scale.keys] }

fn World.run(edit self, step: Step) {
  match step {
    :add(node, key, amount) => {
      @changes += 1
      author = @nodes[@node_at(node)].author()
      change = Change { serial: @changes, author, key: @key(key), amount }
      @nodes[@node_at(node)].add(change)
    }
    :reset(node, key) => @nodes[@node_at(node)].reset(@key(key))
    :share(node, outcome) => @packets.push(@nodes[@node_at(node)].share(outcome))
    :enroll(hub, outcome) => {
      (device, model) = @nodes[@hub_at(hub)].enroll(outcome)
      @join(device, model)
    }
    :start_unenrolled => @join(Device.unenrolled("kiosk {@nodes.size}"), Model {})
    :hand_off(node, hub, outcome) => {
      offer = @nodes[@node_at(node)].hand_off(hub_names[@hub_at(hub)], outcome)
      if offer is some(packet) { @packets.push(packet) }
    }
    :deliver(age, node, outcome) => if not @packets.is_empty() {
      packet = copy @packets[@packets.size - 1 - Int(age) % @packets.size]
      if @nodes[@node_at(node)].receive(packet, outcome) is some(reply) { @packets.push(reply) }
    }
    :crash(node) => @nodes[@node_at(node)].restart()
  }
}

fn Node.add(edit self, change: Change) {
  match edit @replica {
    :hub(hub) => hub.add(change.key, change.amount)
    :device(device) => if device.recipient() is none {
      device.add(change.key, change.amount)
    } else {
      expect device.add(change.key, change.amount) fails Leaving {}
      return
    }
  }

  @model.heard.add(change)
}

fn Node.reset(edit self, key: Str) {
  match edit @replica {
    :hub(hub) => hub.reset(key)
    :device(device) => if device.recipient() is none {
      device.reset(key)
    } else {
      expect device.reset(key) fails Leaving {}
      return
    }
  }

  @model.reset(key)
}

fn Node.share(edit self, outcome: SaveOutcome) -> Packet {
  update = match @replica {
    :hub(hub) => hub.share(saved => @disk.save(bytes.encode(saved), @model, outcome))
    :device(device) => device.share(saved => @disk.save(bytes.encode(saved), @model, outcome))
  }

  Packet { message: :update(update), model: @model }
}

fn Node.enroll(edit self, outcome: SaveOutcome) -> (Device, Model) {
  :hub(hub) = edit @replica else panic("the first nodes are hubs")
  (hub.enroll(saved => @disk.save(bytes.encode(saved), @model, outcome)), @model)
}

fn Node.hand_off(edit self, recipient: Str, outcome: SaveOutcome) -> Packet? {
  :device(device) = edit @replica else return none
  if device.recipient() is some(chosen) and chosen != recipient {
    expect device.hand_off(recipient, _ => {}) fails :already_offered_to(_)
    return none
  }

  if device.recipient() is none { @final = @model }
  offer = device.hand_off(recipient, saved => @disk.save(bytes.encode(saved), @model, outcome))
  Packet { message: :offer(offer), model: @model }
}

fn Node.receive(edit self, packet: Packet, outcome: SaveOutcome) -> Packet? {
  message = bytes.try_decode<Message>(bytes.encode(packet.message)) else panic("it can be read")
  match message {
    :update(update) => {
      match edit @replica {
        :hub(hub) => hub.merge(update)
        :device(device) => device.merge(update)
      }

      @model.hear(packet.model)
    }
    :offer(offer) => if edit @replica is :hub(hub) {
      if offer.recipient != hub.name {
        expect hub.accept(offer, _ => {}) fails :offer_is_for(_)
        return none
      }

      (offered, kept) = (wire.counters_in_offer(offer), wire.counters_in(hub.share(_ => {})))
      @model.accept(offer.device, packet.model, Handoff { heir: hub.name, offered, kept })
      receipt = hub.accept(offer, saved => @disk.save(bytes.encode(saved), @model, outcome))
      @model.check_closed_keys(wire.counters_in(hub.share(_ => {})))
      return Packet { message: :receipt(receipt), model: Model {} }
    }
    :receipt(receipt) => if edit @replica is :device(device) {
      if receipt.device == device.id {
        device.confirm(receipt)
      } else {
        expect device.confirm(receipt) fails :wrong_receipt
      }
    }
  }

  none
}

// After a handoff, a wholly cleared key has the latest departed ids, or those of a key in use.
fn Model.check_closed_keys(self, state: Map<Text, wire.Counter>) {
  in_use = state.filter_map((key, counter) => {
    if @is_wholly_cleared(key) { none } else { counter.cleared.departed }
  })

  for _, counter in state {
    expect counter.cleared.departed == counter.counted.departed
      or in_use.has(counter.cleared.departed)
  }
}

fn Node.restart(edit self) {
  @model = @disk.model
  @replica = match @replica {
    :hub(_) => :hub(bytes.try_decode<Permanent>(@disk.contents) else panic("a hub was saved"))
    :device(_) => :device(bytes.try_decode<Device>(@disk.contents) else panic("a device was saved"))
  }
}

fn Node.value(self, key: Str) -> Int {
  match @replica {
    :hub(hub) => hub.value(key)
    :device(device) => device.value(key)
  }
}

fn Node.exact_value(self, key: Str) -> Integer {
  match @replica {
    :hub(hub) => hub.exact_value(key)
    :device(device) => device.exact_value(key)
  }
}

fn Node.keys(self) -> List<Text> {
  match @replica {
    :hub(hub) => hub.keys()
    :device(device) => device.keys()
  }
}

fn Node.check_values(self, model: Model) {
  var nonzero = List<Text>()
  for key in keys.sorted() {
    exact = model.value(key)
    expect @exact_value(key).to_i128() == exact
    if Int.of(exact) is some(value) {
      expect @value(key) == value
    } else {
      expect @value(key) fails TooLarge { key }
    }

    if exact != 0 { nonzero.push(key) }
  }

  expect @keys() == nonzero
}

fn Node.author(self) -> Author {
  match @replica {
    :hub(hub) => :permanent(hub.name)
    :device(device) => :device(device.id)
  }
}

fn Node.counters(self) -> Map<Text, wire.Counter> {
  wire.counters_in(match @replica {
    :hub(hub) => hub.share(_ => {})
    :device(device) => device.share(_ => {})
  })
}

fn Node.has_left(self) -> Bool { @replica is :device(device) and device.may_leave() }

fn World.check(self) {
  states = @nodes.map(node => node.counters())
  @check_suppositions(states)
  for at, node in @nodes {
    node.check_values(node.model)
    expect not wire.entries_in(states[at]).has_any(node.model.dropped)

    // All that a departed device did is on some hub's disk.
    if node.has_left() {
      final = node.final else panic("it made an offer")
      expect @nodes[..@scale.hubs].any(
        hub => hub.disk.model.heard.has_all(final.heard)
          and hub.disk.model.cleared.has_all(final.cleared)
      )
    }
  }
}

// The laws in proved.stet suppose these. They're proved for runs without crashes or failed saves.
fn World.check_suppositions(self, states: [Map<Text, wire.Counter>]) {
  var handoffs = Map<DeviceId, Frozen<Handoff>>(), owners = Map<Author, Size>()
  for at, node in @nodes {
    owners[node.author()] = at
    for device, handoff in node.model.departed {
      // No two hubs take the same device's tally.
      expect handoffs.get_or_insert(device, handoff).heir == handoff.heir
    }
  }

  for at, node in @nodes {
    for key, counter in states[at] {
      expect counter.counted.tallies
        == node.model.tallies(key, node.model.heard, counter.counted.departed)
      expect counter.cleared.tallies
        == node.model.tallies(key, node.model.cleared, counter.cleared.departed)
      check_handoffs(counter.counted, key, handoffs)
      check_handoffs(counter.cleared, key, handoffs)

      // Nobody knows more of a replica's tally than it does, until it has left.
      for author, totals in counter.counted.tallies {
        if author is :device(device) and handoffs.has(device) { continue }
        expect counted(states[owners[author]], key, author).covers(totals)
      }
    }
  }
}

// Adds up changes by their authors, but with those of the departed under their heirs' names.
fn Model.tallies(
  self,
  key: Str,
  changes: Set<Change>,
  departed: Set<DeviceId>,
) -> Map<Author, Totals> {
  var tallies = Map<Author, Totals>()
  for change in changes {
    if change.key != key or change.amount == 0 { continue }
    owner = if change.author is :device(device) and departed.has(device) {
      Author.permanent(@departed[device].heir)
    } else {
      change.author
    }

    edit totals = tallies.get_or_insert(owner, Totals {})
    if change.amount > 0 { totals.raised += change.amount } else { totals.lowered -= change.amount }
  }

  tallies
}

// What's counted has seen each handoff whole or not at all. So has what's cleared, even if it was
// merged from the resets of several replicas.
fn check_handoffs(half: Half, key: Str, handoffs: Map<DeviceId, Frozen<Handoff>>) {
  for device, handoff in handoffs {
    (giver, heir) = (Author.device(device), Author.permanent(handoff.heir))
    (given, kept) = (counted(handoff.offered, key, giver), counted(handoff.kept, key, heir))
    if half.departed.has(device) {
      expect half.of(heir).covers(kept.plus(given))
    } else {
      expect given.covers(half.of(giver)) and kept.covers(half.of(heir))
    }
  }
}

fn counted(state: Map<Text, wire.Counter>, key: Str, author: Author) -> Totals {
  if state.get(key) is some(counter) { counter.counted.of(author) } else { Totals {} }
}

// Once the faults stop, every device can leave, and the hubs alone have every count.
fn World.finish(edit self) {
  var everything = Model {}
  for node in @nodes { everything.hear(node.model) }

  for at in @scale.hubs..@nodes.size {
    for hub, name in hub_names[..@scale.hubs] {
      offer = @nodes[at].hand_off(name, :saved) else continue
      receipt = @nodes[hub].receive(offer, :saved) else panic("the offer is for this hub")
      _ = @nodes[at].receive(receipt, :saved)
    }

    expect @nodes[at].has_left()
  }

  // News goes around the ring of hubs, and each has all of it from the end of the first lap.
  for turn in 1..2 * @scale.hubs - 1 {
    (from, to) = ((turn - 1) % @scale.hubs, turn % @scale.hubs)
    update = @nodes[from].share(:saved)
    _ = @nodes[to].receive(update, :saved)
    if turn >= @scale.hubs - 1 { @nodes[to].check_values(everything) }
  }

  @check()
}

fn agrees_with_model(scale: Scale, steps: [Step]) {
  var world = World(scale)
  for step in steps {
    world.run(step) catch DiskFailed(_) {}
    world.check()
  }

  world.finish()
}

test "replicas agree with a model that remembers every change" (steps: List<Step>) {
  for scale in Scale.all { agrees_with_model(scale, steps) }
}

// A few of the extremes take a sum beyond 64 bits, and a few more bring it back.
fn draw_amount(edit rng: random.Rng, low: Int, high: Int) -> Int {
  match rng.below(12) {
    0 => Int.max_value()
    1 => Int.min_value()
    else => low + rng.below(high - low)
  }
}

// Generated lists are short, and seldom get through a handoff. These favor recent packets and add
// few devices, so that resets, handoffs and crashes keep running into each other.
fn busy_step(edit rng: random.Rng) -> Step {
  (node, pick) = (u8(rng.below(256)), u8(rng.below(256)))
  outcome: SaveOutcome = match rng.below(10) {
    0 => :lost
    1 => :saved_but_failed
    else => :saved
  }

  match rng.below(100) {
    0..=19 => :add(node, pick, draw_amount(edit rng, -50, 100))
    20..=27 => :reset(node, pick)
    28..=42 => :share(node, outcome)
    43..=44 => :enroll(node, outcome)
    45 => :start_unenrolled
    46..=50 => :hand_off(node, pick, outcome)
    51..=53 => :crash(node)
    54..=63 => :deliver(pick, node, outcome)
    else => :deliver(pick % 4, node, outcome)
  }
}

test "they agree through long, busy runs too" (seed: Int) {
  set_time_limit(120s)
  var rng = random.new(seed), steps: List<Step> = [:enroll(0, :saved), :enroll(1, :saved)]
  for _ in 0..250 { steps.push(busy_step(edit rng)) }
  for scale in Scale.all { agrees_with_model(scale, steps) }
}

// Busy runs seldom find a key wholly cleared. In these, every device makes its changes early, and
// then resets race with the handoffs, so that they arrive before, with and after them.
fn closing_step(edit rng: random.Rng, scale: Scale) -> Step {
  (node, pick) = (u8(rng.below(256)), u8(rng.below(256)))
  match rng.below(100) {
    0..=1 => :add(node, pick, draw_amount(edit rng, -2, 3))
    2..=11 => :reset(node, pick)
    12..=31 => :share(node, :saved)
    32..=43 => :hand_off(node, pick, :saved)
    44 => :crash(node)
    45..=54 => :deliver(pick, node, :saved)
    55..=74 => :deliver(pick % 4, node, :saved)
    else => :deliver(pick % 4, node % u8(scale.hubs), :saved)
  }
}

fn closing_run(seed: Int, scale: Scale) -> List<Step> {
  var rng = random.new(seed), steps = List<Step>()
  for at in 0..6 {
    device = u8(scale.hubs + at)
    steps.push(:enroll(u8(at), :saved))
    for key in 0..scale.keys {
      steps.push(:add(device, u8(key), draw_amount(edit rng, -2, 3)))
    }

    steps.push(:share(device, :saved))
    steps.push(:deliver(0, u8(rng.below(256)), :saved))
  }

  for _ in 0..100 { steps.push(closing_step(edit rng, scale)) }
  steps
}

test "and when the keys are closed while the devices leave" (seed: Int) {
  set_time_limit(120s)
  for scale in Scale.all { agrees_with_model(scale, closing_run(seed, scale)) }
}
