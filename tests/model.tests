// Runs the package beside a plain model, on a network that loses, repeats and reorders messages,
// with replicas that crash and saves that fail.

import big { Integer }
import bytes { Bytes }
import counters {
  CatchUp, CatchUpError, Device, DeviceId, HandoffError, Leaving, Offer, Permanent, Receipt,
  Request, ShortOffer, TooLarge, Update,
}
import random
import ./wire { Author, Half, Totals }

const hub_names: List<Text> = ["east", "west", "north", ""]
const keys: List<Text> = ["votes", "views", "", "Vötes"]

// How many of those hubs and keys a run uses. With few, steps run into each other more often.
table Scale | hubs: Size | keys: Size {
  small     | 2          | 2
  medium    | 3          | 1
  large     | 4          | 4
}

// The model remembers every change for ever, so to its values a handoff is just another message.
data Change { serial: Int, author: Author, key: Text, amount: Int }

// A device's first handoff, with the real tallies that it offered and that the hub had just before.
data Handoff { heir: Text, offered: Map<Text, wire.Counter>, kept: Map<Text, wire.Counter> }

data Model {
  heard: Set<Change> = Set(),
  cleared: Set<Change> = Set(),
  departed: Map<DeviceId, Frozen<Handoff>> = Map(),
  // Each key and device for which the real state mustn't have an entry.
  dropped: Set<(Text, DeviceId)> = Set(),
  // The serials of this replica's requests and answers. Nobody else hears of these, or of the rest.
  asked: Set<Int> = Set(),
  answered: Set<Int> = Set(),
  // The latest answer that it took from each sender, and the latest for which that sender saved.
  caught_up: Map<Author, Snapshot> = Map(),
  caught_up_saved: Map<Author, Snapshot> = Map(),
}

// A replica's real tallies, and when it had them.
data Snapshot { serial: Int, counters: Frozen<Map<Text, wire.Counter>> }

fn Model.value(self, key: Str) -> i128 {
  var total: i128 = 0
  for change in @heard {
    if change.key == key and not @cleared.has(change) { total += change.amount }
  }

  total
}

fn Model.reset(edit self, key: Str) {
  for change in @heard {
    if change.key == key { @cleared.add(change) }
  }

  for device, _ in @departed { @dropped.add((key, device)) }
}

fn Model.accept(edit self, device: DeviceId, offer: Model, take handoff: Handoff) {
  @hear(offer)
  if not @departed.has(device) { @departed[device] = Frozen.of(handoff) }
  for key in keys {
    if @is_wholly_cleared(key) { @dropped.add((key, device)) }
  }
}

// An amount of 0 changes nothing, so there's nothing to clear.
fn Model.is_wholly_cleared(self, key: Str) -> Bool {
  @heard.all(change => change.key != key or change.amount == 0 or @cleared.has(change))
}

fn Model.knows_has_left(self, replica: Author) -> Bool {
  replica is :device(id) and @departed.has(id)
}

fn Model.hear(edit self, other: Model) {
  @heard.add_all(other.heard)
  @cleared.add_all(other.cleared)
  @dropped.add_all(other.dropped)
  for device, handoff in other.departed { @departed[device] = handoff }
}

type Replica = hub(Permanent) | device(Device)

type Message =
  | update(Update)
  | offer(Offer)
  | receipt(Receipt)
  | request(Request)
  | catch_up(CatchUp)
  | short_offer(ShortOffer)

Message is Bytes

// The model goes wherever the real state does: to the disk, and over the network.
data Disk { contents: List<u8>, model: Model }

data Packet {
  message: Message,
  model: Model,
  // The serial of the request that this is or answers.
  request: Int = 0,
  // What an answer stands for: its sender's tallies, and the whole message.
  snapshot: Snapshot? = none,
  whole: Message? = none,
  is_saved: Bool = true,
}

// `final` is what a device had heard when it made its first offer, and `first` what it started
// with.
type Node {
  replica: Replica,
  model: Model,
  disk: Disk,
  final: Model? = none,
  first: Snapshot? = none,
  events: List<Event> = [],
}

// A step that may have given a replica something to tell. It has a `source` if it only took changes
// to counters from that replica's catch-up.
data Event { serial: Int, source: Author? = none }

type World { scale: Scale, nodes: List<Node>, packets: List<Packet> = [], serial: Int = 0 }

data DiskFailed {}

// A save that reports a failure may still have reached the disk.
type SaveOutcome = saved | lost | saved_but_failed

fn Disk.save(edit self, take contents: List<u8>, model: Model, outcome: SaveOutcome) {
  if outcome is not :lost { self = Disk { contents, model } }
  if outcome is not :saved { fail DiskFailed {} }
}

// Each u8 picks one of the nodes, keys, hubs or packets that there are. A packet stays on the
// network after it's delivered.
type Step =
  | add(u8, u8, Int)
  | reset(u8, u8)
  | share(u8, SaveOutcome)
  | enroll(u8, SaveOutcome)
  | start_unenrolled
  | hand_off(u8, u8, SaveOutcome)
  | deliver(u8, u8, SaveOutcome)
  | crash(u8)
  | ask(u8, u8)
  // These deliver a packet to the replica that it's for. The second answers a request with an
  // offer.
  | route(u8, SaveOutcome)
  | route_to_leaver(u8, SaveOutcome)

fn World.new(scale: Scale) -> World {
  nodes = hub_names[..scale.hubs].map(name => {
    hub = Permanent(name)
    disk = Disk { contents: bytes.encode(hub), model: Model {} }
    Node { replica: :hub(hub), model: Model {}, disk }
  })

  World { scale, nodes }
}

fn World.join(edit self, take device: Device, model: Model) {
  expect not @nodes.any(node => node.replica is :device(other) and other.id == device.id)
  disk = Disk { contents: bytes.encode(device), model }
  @nodes.push(Node { replica: :device(device), model, disk })
}

fn World.node_at(self, pick: u8) -> Size { Int(pick) % @nodes.size }
fn World.hub_at(self, pick: u8) -> Size { Int(pick) % @scale.hubs }
fn World.key(self, pick: u8) -> Text { keys[Int(pick) % @scale.keys] }

fn World.run(edit self, step: Step) {
  @serial += 1
  match step {
    :add(node, key, amount) => {
      author = @nodes[@node_at(node)].author()
      change = Change { serial: @serial, author, key: @key(key), amount }
      @nodes[@node_at(node)].add(change)
      if amount != 0 { @note_event(@node_at(node)) }
    }
    :reset(node, key) => {
      if @nodes[@node_at(node)].counters().has(@key(key)) { @note_event(@node_at(node)) }
      @nodes[@node_at(node)].reset(@key(key))
    }
    :share(node, outcome) => @packets.push(@nodes[@node_at(node)].share(outcome))
    :enroll(hub, outcome) => {
      (device, model) = @nodes[@hub_at(hub)].enroll(outcome)
      first = @nodes[@hub_at(hub)].snapshot(@serial)
      caught_up: Map<Author, Snapshot> = Map.of_pairs([(:permanent(device.id.issuer), first)])
      @join(device, Model { ..model, caught_up, caught_up_saved: caught_up })
      @nodes[@nodes.size - 1].first = first
    }
    :start_unenrolled => @join(Device.unenrolled("kiosk {@nodes.size}"), Model {})
    :hand_off(node, hub, outcome) => {
      offer = @nodes[@node_at(node)].hand_off(hub_names[@hub_at(hub)], outcome)
      if offer is some(packet) { @packets.push(packet) }
    }
    :deliver(age, node, outcome) => if @packet(age) is some(packet) {
      @deliver(packet, @node_at(node), outcome)
    }
    :crash(node) => @nodes[@node_at(node)].restart()
    :ask(node, sender) => {
      name = @nodes[@node_at(sender)].author()
      @packets.push(@nodes[@node_at(node)].ask(name, @serial))
    }
    :route(age, outcome) => if @packet(age) is some(packet) and @addressee(packet) is some(at) {
      @deliver(packet, at, outcome)
    }
    :route_to_leaver(age, outcome) => if @packet(age) is some(packet)
        and @addressee(packet) is some(at) {
      if @nodes[at].hand_off_short(packet, outcome) is some(offer) { @packets.push(offer) }
    }
  }
}

fn World.packet(self, age: u8) -> Packet? {
  if @packets.is_empty() { none } else { @packets[@packets.size - 1 - Int(age) % @packets.size] }
}

fn World.addressee(self, packet: Packet) -> Int? {
  name: Author = match packet.message {
    :update(_) => return none
    :offer(offer) => :permanent(offer.recipient)
    :receipt(receipt) => :device(receipt.device)
    :request(request) => request.sender
    :catch_up(answer) => answer.asker
    :short_offer(offer) => :permanent(offer.recipient)
  }

  @nodes.find_where(node => node.author() == name)
}

fn World.deliver(edit self, packet: Packet, at: Int, outcome: SaveOutcome) {
  // A tally is taken even if the save then fails.
  if packet.message is :offer(_) | :short_offer(_) and @addressee(packet) == at { @note_event(at) }

  (counters, departures) = (@nodes[at].counters(), @nodes[at].model.departed.size)
  if @nodes[at].receive(packet, outcome, @serial) is some(reply) { @packets.push(reply) }
  if @nodes[at].model.departed.size != departures {
    @note_event(at)
  } else if @nodes[at].counters() != counters {
    @note_event(at, if packet.message is :catch_up(answer) { answer.sender } else { none })
  }
}

fn World.note_event(edit self, at: Int, source: Author? = none) {
  @nodes[at].events.push(Event { serial: @serial, source })
}

fn Node.add(edit self, change: Change) {
  match edit @replica {
    :hub(hub) => hub.add(change.key, change.amount)
    :device(device) => if device.recipient() is none {
      device.add(change.key, change.amount)
    } else {
      expect device.add(change.key, change.amount) fails Leaving {}
      return
    }
  }

  @model.heard.add(change)
}

fn Node.reset(edit self, key: Str) {
  match edit @replica {
    :hub(hub) => hub.reset(key)
    :device(device) => if device.recipient() is none {
      device.reset(key)
    } else {
      expect device.reset(key) fails Leaving {}
      return
    }
  }

  @model.reset(key)
}

fn Node.share(edit self, outcome: SaveOutcome) -> Packet {
  update = match @replica {
    :hub(hub) => hub.share(saved => @disk.save(bytes.encode(saved), @model, outcome))
    :device(device) => device.share(saved => @disk.save(bytes.encode(saved), @model, outcome))
  }

  Packet { message: :update(update), model: @model }
}

fn Node.enroll(edit self, outcome: SaveOutcome) -> (Device, Model) {
  :hub(hub) = edit @replica else panic("the first nodes are hubs")
  (hub.enroll(saved => @disk.save(bytes.encode(saved), @model, outcome)), @model)
}

fn Node.hand_off(edit self, recipient: Str, outcome: SaveOutcome) -> Packet? {
  :device(device) = edit @replica else return none
  if device.recipient() is some(chosen) and chosen != recipient {
    expect device.hand_off(recipient, _ => {}) fails :already_offered_to(_)
    return none
  }

  if device.recipient() is none { @final = @model }
  offer = device.hand_off(recipient, saved => @disk.save(bytes.encode(saved), @model, outcome))
  Packet { message: :offer(offer), model: @model }
}

fn Node.receive(edit self, packet: Packet, outcome: SaveOutcome, serial: Int = 0) -> Packet? {
  message = bytes.try_decode<Message>(bytes.encode(packet.message)) else panic("it can be read")
  match message {
    :update(update) => {
      match edit @replica {
        :hub(hub) => hub.merge(update)
        :device(device) => device.merge(update)
      }

      @model.hear(packet.model)
    }
    :offer(offer) => if edit @replica is :hub(hub) {
      if offer.recipient != hub.name {
        expect hub.accept(offer, _ => {}) fails :offer_is_for(_)
        return none
      }

      (offered, kept) = (wire.counters_in_offer(offer), wire.counters_in(hub.share(_ => {})))
      @model.accept(offer.device, packet.model, Handoff { heir: hub.name, offered, kept })
      receipt = hub.accept(offer, saved => @disk.save(bytes.encode(saved), @model, outcome))
      @model.check_closed_keys(wire.counters_in(hub.share(_ => {})))
      return Packet { message: :receipt(receipt), model: Model {} }
    }
    :receipt(receipt) => if edit @replica is :device(device) {
      if receipt.device == device.id {
        device.confirm(receipt)
      } else {
        expect device.confirm(receipt) fails :wrong_receipt
      }
    }
    :request(request) => return @answer(request, packet, outcome, serial)
    :catch_up(answer) => @catch_up(answer, packet)
    :short_offer(offer) => return @accept_short(offer, packet, outcome)
  }

  none
}

fn Node.ask(edit self, sender: Author, serial: Int) -> Packet {
  request = match @replica {
    :hub(hub) => hub.request(sender)
    :device(device) => device.request(sender)
  }

  @model.asked.add(serial)
  Packet { message: :request(request), model: @model, request: serial }
}

fn Node.answer(
  edit self,
  request: Request,
  packet: Packet,
  outcome: SaveOutcome,
  serial: Int,
) -> Packet? {
  @model.answered.add(serial)
  var saves = 0
  may_save = not @has_nothing_to_tell(request, packet.model)
  answer = match @replica {
    :hub(hub) => hub.answer(request, saved => {
      saves += 1
      expect may_save
      @disk.save(bytes.encode(saved), @model, outcome)
    })
    :device(device) => device.answer(request, saved => {
      saves += 1
      expect may_save
      @disk.save(bytes.encode(saved), @model, outcome)
    })
  } catch CatchUpError(refusal) {
    expect request.sender != @author() and refusal == :meant_for(request.sender) and saves == 0
    return none
  }

  expect request.sender == @author()
  if wire.tells_anything(answer) {
    expect saves == 1 and @disk.contents == @saved()
  } else {
    expect saves == 0
  }

  @check_is_short(answer, packet.model)
  Packet {
    message: :catch_up(answer),
    model: @model,
    request: packet.request,
    snapshot: @snapshot(serial),
    whole: :update(@update()),
    is_saved: saves > 0,
  }
}

// Whether this replica has only heard from the asker since that last caught up from here, or since
// one enrolled the other.
fn Node.has_nothing_to_tell(self, request: Request, asker: Model) -> Bool {
  if asker.knows_has_left(@author()) or @model.knows_has_left(request.asker) { return false }
  is_from_hub = @author() is :device(id) and request.asker == :permanent(id.issuer)
  enrolled = if is_from_hub { @first?.serial } else { none }
  since = asker.caught_up.get(@author())?.serial else enrolled else return false
  @events.all(event => event.serial <= since or event.source == request.asker)
}

// An answer has no entry that's as it was when the asker last caught up from here, or when one
// enrolled the other.
fn Node.check_is_short(self, answer: CatchUp, asker: Model) {
  var known = List<Snapshot>()
  has_left = asker.knows_has_left(answer.sender)
  if not has_left and asker.caught_up_saved.get(answer.sender) is some(latest) {
    known.push(latest)
  }

  // An answer without a save left out the asker's own news. A crash may have lost that since, and
  // nothing says whose it was once the asker has left.
  if not has_left
      and asker.caught_up.get(answer.sender) is some(latest)
      and @model.answered.has(latest.serial)
      and not @model.knows_has_left(answer.asker) {
    known.push(latest)
  }

  if answer.sender is :device(id)
      and answer.asker == :permanent(id.issuer)
      and @first is some(first) {
    known.push(first)
  }

  for key, sent in wire.counters_in_catch_up(answer) {
    for snapshot in known {
      was = snapshot.counters.get(key) else continue
      expect sent.counted.tallies.all((author, totals) => was.counted.of(author) != totals)
      expect sent.cleared.tallies.all((author, totals) => was.cleared.of(author) != totals)
    }
  }
}

fn Node.catch_up(edit self, answer: CatchUp, packet: Packet) {
  var twin = @twin()
  is_told = match edit @replica {
    :hub(hub) => hub.catch_up(answer)
    :device(device) => device.catch_up(answer)
  } catch refusal {
    expect @saved() == twin.saved()
    if answer.asker == @author() {
      expect refusal == :ask_again and @may_refuse(answer.sender, packet)
    } else {
      expect refusal == :meant_for(answer.asker)
    }

    return
  }

  expect answer.asker == @author() and is_told == wire.tells_anything(answer)
  expect is_told or @counters() == twin.counters()
  @check_full_effect(twin, packet)
  snapshot = packet.snapshot else panic("an answer has one")
  keep_later(edit @model.caught_up, answer.sender, snapshot)
  if packet.is_saved {
    keep_later(edit @model.caught_up_saved, answer.sender, snapshot)
  }
}

fn keep_later(edit snapshots: Map<Author, Snapshot>, sender: Author, snapshot: Snapshot) {
  edit latest = snapshots.get_or_insert(sender, snapshot)
  if snapshot.serial > latest.serial { latest = snapshot }
}

// Only a restart from before the request, or the sender's departure, is a reason to refuse.
fn Node.may_refuse(self, sender: Author, packet: Packet) -> Bool {
  not @model.asked.has(packet.request) or @model.knows_has_left(sender)
}

// The twin is this node as it was. Given the whole message, it ends up with the same entries.
fn Node.check_full_effect(edit self, take twin: Node, packet: Packet) {
  whole = packet.whole else panic("an answer has one")
  _ = twin.receive(Packet { message: whole, model: packet.model }, :saved) catch DiskFailed(_) {
    panic("it saves")
  }

  (ours, theirs) = (@counters(), twin.counters())
  expect ours.size == theirs.size
  for key, counter in theirs {
    expect ours[key].counted == counter.counted
      and ours[key].cleared.tallies == counter.cleared.tallies
  }

  @model = twin.model
}

fn Node.hand_off_short(edit self, packet: Packet, outcome: SaveOutcome) -> Packet? {
  :request(request) = packet.message else return none
  :device(device) = edit @replica else return none
  :permanent(recipient) = request.asker else {
    expect device.hand_off_short(request, _ => {}) fails CatchUpError.asker_is_a_device
    return none
  }

  if device.recipient() is some(chosen) and chosen != recipient {
    expect device.hand_off_short(request, _ => {}) fails HandoffError.already_offered_to(chosen)
    return none
  }

  if device.recipient() is none { @final = @model }
  offer = device.hand_off_short(request, saved => @disk.save(bytes.encode(saved), @model, outcome))
  whole = Message.offer(device.hand_off(recipient, _ => {}))
  Packet { message: :short_offer(offer), model: @model, request: packet.request, whole }
}

fn Node.accept_short(
  edit self,
  offer: ShortOffer,
  packet: Packet,
  outcome: SaveOutcome,
) -> Packet? {
  twin = @twin()
  :hub(hub) = edit @replica else return none
  if offer.recipient != hub.name {
    expect hub.accept_short(offer, _ => {}) fails HandoffError.offer_is_for(offer.recipient)
    return none
  }

  // The model has to be brought up to date before it goes to the disk.
  var saved: List<u8>? = none
  receipt = hub.accept_short(offer, replica => {
    saved = bytes.encode(replica)
  }) catch CatchUpError(refusal) {
    expect refusal == :ask_again and not @model.asked.has(packet.request)
    expect saved is none and @saved() == twin.saved() and not @model.departed.has(offer.device)
    return none
  }

  if @model.departed.has(offer.device) {
    expect @saved() == twin.saved()
  } else {
    @check_full_effect(twin, packet)
    @model.check_closed_keys(@counters())
  }

  expect saved == @saved()
  @disk.save(@saved(), @model, outcome)
  Packet { message: :receipt(receipt), model: Model {} }
}

fn Node.saved(self) -> List<u8> {
  match @replica {
    :hub(hub) => bytes.encode(hub)
    :device(device) => bytes.encode(device)
  }
}

fn Node.twin(self) -> Node {
  disk = Disk { contents: @saved(), model: @model }
  Node { replica: @replica.opened_from(disk), model: @model, disk }
}

fn Node.snapshot(self, serial: Int) -> Snapshot {
  Snapshot { serial, counters: Frozen.of(@counters()) }
}

// After a handoff, a wholly cleared key has the latest departed ids, or those of a key in use.
fn Model.check_closed_keys(self, state: Map<Text, wire.Counter>) {
  in_use = state.filter_map((key, counter) => {
    if @is_wholly_cleared(key) { none } else { counter.cleared.departed }
  })

  for _, counter in state {
    expect counter.cleared.departed == counter.counted.departed
      or in_use.has(counter.cleared.departed)
  }
}

fn Node.restart(edit self) {
  @model = @disk.model
  @replica = @replica.opened_from(@disk)
}

fn Replica.opened_from(self, disk: Disk) -> Replica {
  match self {
    :hub(_) => :hub(bytes.try_decode<Permanent>(disk.contents) else panic("a hub was saved"))
    :device(_) => :device(bytes.try_decode<Device>(disk.contents) else panic("a device was saved"))
  }
}

fn Node.value(self, key: Str) -> Int {
  match @replica {
    :hub(hub) => hub.value(key)
    :device(device) => device.value(key)
  }
}

fn Node.exact_value(self, key: Str) -> Integer {
  match @replica {
    :hub(hub) => hub.exact_value(key)
    :device(device) => device.exact_value(key)
  }
}

fn Node.keys(self) -> List<Text> {
  match @replica {
    :hub(hub) => hub.keys()
    :device(device) => device.keys()
  }
}

fn Node.check_values(self, model: Model) {
  var nonzero = List<Text>()
  for key in keys.sorted() {
    exact = model.value(key)
    expect @exact_value(key).to_i128() == exact
    if Int.of(exact) is some(value) {
      expect @value(key) == value
    } else {
      expect @value(key) fails TooLarge { key }
    }

    if exact != 0 { nonzero.push(key) }
  }

  expect @keys() == nonzero
}

fn Node.author(self) -> Author {
  match @replica {
    :hub(hub) => :permanent(hub.name)
    :device(device) => :device(device.id)
  }
}

fn Node.update(self) -> Update {
  match @replica {
    :hub(hub) => hub.share(_ => {})
    :device(device) => device.share(_ => {})
  }
}

fn Node.counters(self) -> Map<Text, wire.Counter> { wire.counters_in(@update()) }

fn Node.has_left(self) -> Bool { @replica is :device(device) and device.may_leave() }

fn World.check(self) {
  states = @nodes.map(node => node.counters())
  @check_suppositions(states)
  for at, node in @nodes {
    node.check_values(node.model)
    expect not wire.entries_in(states[at]).has_any(node.model.dropped)

    // All that a departed device did is on some hub's disk.
    if node.has_left() {
      final = node.final else panic("it made an offer")
      expect @nodes[..@scale.hubs].any(
        hub => hub.disk.model.heard.has_all(final.heard)
          and hub.disk.model.cleared.has_all(final.cleared)
      )
    }
  }
}

// The laws in proved.stet suppose these. They're proved for runs without crashes or failed saves.
fn World.check_suppositions(self, states: [Map<Text, wire.Counter>]) {
  var handoffs = Map<DeviceId, Frozen<Handoff>>(), owners = Map<Author, Size>()
  for at, node in @nodes {
    owners[node.author()] = at
    for device, handoff in node.model.departed {
      // No two hubs take the same device's tally.
      expect handoffs.get_or_insert(device, handoff).heir == handoff.heir
    }
  }

  for at, node in @nodes {
    for key, counter in states[at] {
      expect counter.counted.tallies
        == node.model.tallies(key, node.model.heard, counter.counted.departed)
      expect counter.cleared.tallies
        == node.model.tallies(key, node.model.cleared, counter.cleared.departed)
      check_handoffs(counter.counted, key, handoffs)
      check_handoffs(counter.cleared, key, handoffs)

      // Nobody knows more of a replica's tally than it does, until it has left.
      for author, totals in counter.counted.tallies {
        if author is :device(device) and handoffs.has(device) { continue }
        expect counted(states[owners[author]], key, author).covers(totals)
      }
    }
  }
}

// Adds up changes by their authors, but with those of the departed under their heirs' names.
fn Model.tallies(
  self,
  key: Str,
  changes: Set<Change>,
  departed: Set<DeviceId>,
) -> Map<Author, Totals> {
  var tallies = Map<Author, Totals>()
  for change in changes {
    if change.key != key or change.amount == 0 { continue }
    owner = if change.author is :device(device) and departed.has(device) {
      Author.permanent(@departed[device].heir)
    } else {
      change.author
    }

    edit totals = tallies.get_or_insert(owner, Totals {})
    if change.amount > 0 { totals.raised += change.amount } else { totals.lowered -= change.amount }
  }

  tallies
}

// What's counted has seen each handoff whole or not at all. So has what's cleared, even if it was
// merged from the resets of several replicas.
fn check_handoffs(half: Half, key: Str, handoffs: Map<DeviceId, Frozen<Handoff>>) {
  for device, handoff in handoffs {
    (giver, heir) = (Author.device(device), Author.permanent(handoff.heir))
    (given, kept) = (counted(handoff.offered, key, giver), counted(handoff.kept, key, heir))
    if half.departed.has(device) {
      expect half.of(heir).covers(kept.plus(given))
    } else {
      expect given.covers(half.of(giver)) and kept.covers(half.of(heir))
    }
  }
}

fn counted(state: Map<Text, wire.Counter>, key: Str, author: Author) -> Totals {
  if state.get(key) is some(counter) { counter.counted.of(author) } else { Totals {} }
}

// Once the faults stop, every device can leave, and the hubs alone have every count.
fn World.finish(edit self) {
  var everything = Model {}
  for node in @nodes { everything.hear(node.model) }

  for at in @scale.hubs..@nodes.size {
    for hub, name in hub_names[..@scale.hubs] {
      offer = @nodes[at].hand_off(name, :saved) else continue
      receipt = @nodes[hub].receive(offer, :saved) else panic("the offer is for this hub")
      _ = @nodes[at].receive(receipt, :saved)
    }

    expect @nodes[at].has_left()
  }

  // News goes around the ring of hubs, and each has all of it from the end of the first lap.
  for turn in 1..2 * @scale.hubs - 1 {
    (from, to) = ((turn - 1) % @scale.hubs, turn % @scale.hubs)
    update = @nodes[from].share(:saved)
    _ = @nodes[to].receive(update, :saved)
    if turn >= @scale.hubs - 1 { @nodes[to].check_values(everything) }
  }

  @check()
}

fn agrees_with_model(scale: Scale, steps: [Step]) {
  var world = World(scale)
  for step in steps {
    world.run(step) catch DiskFailed(_) {}
    world.check()
  }

  world.finish()
}

test "replicas agree with a model that remembers every change" (steps: List<Step>) {
  for scale in Scale.all { agrees_with_model(scale, steps) }
}

// A few of the extremes take a sum beyond 64 bits, and a few more bring it back.
fn draw_amount(edit rng: random.Rng, low: Int, high: Int) -> Int {
  match rng.below(12) {
    0 => Int.max_value()
    1 => Int.min_value()
    else => low + rng.below(high - low)
  }
}

fn draw_outcome(edit rng: random.Rng) -> SaveOutcome {
  match rng.below(10) {
    0 => :lost
    1 => :saved_but_failed
    else => :saved
  }
}

// Generated lists are short, and seldom get through a handoff. These favor recent packets and add
// few devices, so that resets, handoffs and crashes keep running into each other.
fn busy_step(edit rng: random.Rng) -> Step {
  (node, pick) = (u8(rng.below(256)), u8(rng.below(256)))
  outcome = draw_outcome(edit rng)
  match rng.below(100) {
    0..=19 => :add(node, pick, draw_amount(edit rng, -50, 100))
    20..=27 => :reset(node, pick)
    28..=42 => :share(node, outcome)
    43..=44 => :enroll(node, outcome)
    45 => :start_unenrolled
    46..=50 => :hand_off(node, pick, outcome)
    51..=53 => :crash(node)
    54..=63 => :deliver(pick, node, outcome)
    else => :deliver(pick % 4, node, outcome)
  }
}

test "they agree through long, busy runs too" (seed: Int) {
  set_time_limit(120s)
  var rng = random.new(seed), steps: List<Step> = [:enroll(0, :saved), :enroll(1, :saved)]
  for _ in 0..250 { steps.push(busy_step(edit rng)) }
  for scale in Scale.all { agrees_with_model(scale, steps) }
}

// Busy runs seldom find a key wholly cleared. In these, every device makes its changes early, and
// then resets race with the handoffs, so that they arrive before, with and after them.
fn closing_step(edit rng: random.Rng, scale: Scale) -> Step {
  (node, pick) = (u8(rng.below(256)), u8(rng.below(256)))
  match rng.below(100) {
    0..=1 => :add(node, pick, draw_amount(edit rng, -2, 3))
    2..=11 => :reset(node, pick)
    12..=31 => :share(node, :saved)
    32..=43 => :hand_off(node, pick, :saved)
    44 => :crash(node)
    45..=54 => :deliver(pick, node, :saved)
    55..=74 => :deliver(pick % 4, node, :saved)
    else => :deliver(pick % 4, node % u8(scale.hubs), :saved)
  }
}

fn closing_run(seed: Int, scale: Scale) -> List<Step> {
  var rng = random.new(seed), steps = List<Step>()
  for at in 0..6 {
    device = u8(scale.hubs + at)
    steps.push(:enroll(u8(at), :saved))
    for key in 0..scale.keys {
      steps.push(:add(device, u8(key), draw_amount(edit rng, -2, 3)))
    }

    steps.push(:share(device, :saved))
    steps.push(:deliver(0, u8(rng.below(256)), :saved))
  }

  for _ in 0..100 { steps.push(closing_step(edit rng, scale)) }
  steps
}

test "and when the keys are closed while the devices leave" (seed: Int) {
  set_time_limit(120s)
  for scale in Scale.all { agrees_with_model(scale, closing_run(seed, scale)) }
}

// Most of the news goes by catch-ups and short offers in these, and crashes come often. An exchange
// is either followed through at once, or left on the network to arrive late.
fn catching_up_steps(edit rng: random.Rng, scale: Scale) -> List<Step> {
  (node, pick) = (u8(rng.below(256)), u8(rng.below(256)))
  outcome = draw_outcome(edit rng)
  match rng.below(100) {
    0..=24 => [:ask(node, pick), :route(0, outcome), :route(0, :saved)]
    25..=32 => [:ask(node, pick), :route(0, outcome)]
    33..=35 => [:ask(node, pick)]
    36..=39 => [:ask(node % u8(scale.hubs), pick), :route_to_leaver(0, outcome), :route(0, :saved)]
    40..=41 => [:route_to_leaver(pick % 16, outcome)]
    42..=56 => [:route(pick % 16, outcome)]
    57..=63 => [:crash(node)]
    64..=69 => [:reset(node, pick)]
    70..=79 => [:add(node, pick, draw_amount(edit rng, -2, 3))]
    else => [busy_step(edit rng)]
  }
}

test "and when they catch up, and leave by short offers" (seed: Int) {
  set_time_limit(120s)
  for scale in Scale.all {
    var rng = random.new(seed)
    var steps: List<Step> = [:enroll(0, :saved), :enroll(0, :saved), :enroll(1, :saved)]
    for _ in 0..120 { steps.append(catching_up_steps(edit rng, scale)) }
    agrees_with_model(scale, steps)
  }
}

// In those, most answers have news. In these, few replicas ask each other far more often than
// anything changes, so that a crash often follows an answer that didn't save.
fn idle_steps(edit rng: random.Rng, scale: Scale) -> List<Step> {
  (node, pick) = (u8(rng.below(256)), u8(rng.below(256)))
  outcome = draw_outcome(edit rng)
  there: List<Step> = [:ask(node, pick), :route(0, outcome), :route(0, :saved)]
  back: List<Step> = [:ask(pick, node), :route(0, outcome), :route(0, :saved)]
  match rng.below(100) {
    0..=29 => there + back
    30..=49 => there + back + [:crash(node), :add(node, pick, 1)] + back
    50..=59 => [:add(node, pick, 0), :share(pick, :saved), :deliver(0, node, :saved)] + back
    60..=69 => [:ask(node, pick), :route(0, outcome), :crash(pick)]
    else => catching_up_steps(edit rng, scale)
  }
}

test "and when they mostly have nothing to tell" (seed: Int) {
  set_time_limit(120s)
  var rng = random.new(seed), steps: List<Step> = [:enroll(0, :saved), :enroll(0, :saved)]
  for _ in 0..60 { steps.append(idle_steps(edit rng, :small)) }
  agrees_with_model(:small, steps)
}
