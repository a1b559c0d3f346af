// Nodes on a network that loses, repeats and reorders messages, and the steps that they can take.

import bytes
import counters { Device, Permanent }
import ../wire { Author }
import ./model { Change, Model, Snapshot, keys }
import ./node { Disk, Event, Node, Packet, SaveOutcome }

pub const hub_names: List<Text> = ["east", "west", "north", ""]

// How many of those hubs and keys a run uses. With few, steps run into each other more often.
pub table Scale | hubs: Size | keys: Size {
  small         | 2          | 2
  medium        | 3          | 1
  large         | 4          | 4
}

pub data World { scale: Scale, nodes: List<Node>, packets: List<Packet> = [], serial: Int = 0 }

// Each u8 picks one of the nodes, keys, hubs or packets that there are. A packet stays on the
// network after it's delivered.
pub type Step =
  | add(u8, u8, Int)
  | reset(u8, u8)
  | share(u8, SaveOutcome)
  | enroll(u8, SaveOutcome)
  | start_unenrolled
  | hand_off(u8, u8, SaveOutcome)
  | deliver(u8, u8, SaveOutcome)
  | crash(u8)
  | ask(u8, u8)
  // These deliver a packet to the replica that it's for. The second answers a request with an
  // offer.
  | route(u8, SaveOutcome)
  | route_to_leaver(u8, SaveOutcome)

pub fn World.new(scale: Scale) -> World {
  nodes = hub_names[..scale.hubs].map(name => {
    hub = Permanent(name)
    disk = Disk { contents: bytes.encode(hub), model: Model {} }
    Node { replica: :hub(hub), model: Model {}, disk }
  })

  World { scale, nodes }
}

fn World.join(edit self, take device: Device, model: Model) {
  expect not @nodes.any(node => node.replica is :device(other) and other.id == device.id)
  disk = Disk { contents: bytes.encode(device), model }
  @nodes.push(Node { replica: :device(device), model, disk })
}

fn World.node_at(self, pick: u8) -> Size { Int(pick) % @nodes.size }

fn World.hub_at(self, pick: u8) -> Size { Int(pick) % @scale.hubs }

fn World.key(self, pick: u8) -> Text { keys[Int(pick) % @scale.keys] }

pub fn World.run(edit self, step: Step) {
  @serial += 1
  match step {
    :add(node, key, amount) => {
      author = @nodes[@node_at(node)].author()
      change = Change { serial: @serial, author, key: @key(key), amount }
      @nodes[@node_at(node)].add(change)
      if amount != 0 { @note_event(@node_at(node)) }
    }
    :reset(node, key) => {
      if @nodes[@node_at(node)].counters().has(@key(key)) { @note_event(@node_at(node)) }
      @nodes[@node_at(node)].reset(@key(key))
    }
    :share(node, outcome) => @packets.push(@nodes[@node_at(node)].share(outcome))
    :enroll(hub, outcome) => {
      (device, model) = @nodes[@hub_at(hub)].enroll(outcome)
      first = @nodes[@hub_at(hub)].snapshot(@serial)
      caught_up: Map<Author, Snapshot> = Map.of_pairs([(:permanent(device.id.issuer), first)])
      @join(device, Model { ..model, caught_up, caught_up_saved: caught_up })
      @nodes[@nodes.size - 1].first = first
    }
    :start_unenrolled => @join(Device.unenrolled("kiosk {@nodes.size}"), Model {})
    :hand_off(node, hub, outcome) => {
      offer = @nodes[@node_at(node)].hand_off(hub_names[@hub_at(hub)], outcome)
      if offer is some(packet) { @packets.push(packet) }
    }
    :deliver(age, node, outcome) => if @packet(age) is some(packet) {
      @deliver(packet, @node_at(node), outcome)
    }
    :crash(node) => @nodes[@node_at(node)].restart()
    :ask(node, sender) => {
      name = @nodes[@node_at(sender)].author()
      @packets.push(@nodes[@node_at(node)].ask(name, @serial))
    }
    :route(age, outcome) => if @packet(age) is some(packet) and @addressee(packet) is some(at) {
      @deliver(packet, at, outcome)
    }
    :route_to_leaver(age, outcome) => if @packet(age) is some(packet)
        and @addressee(packet) is some(at) {
      if @nodes[at].hand_off_short(packet, outcome) is some(offer) { @packets.push(offer) }
    }
  }
}

fn World.packet(self, age: u8) -> Packet? {
  if @packets.is_empty() { none } else { @packets[@packets.size - 1 - Int(age) % @packets.size] }
}

fn World.addressee(self, packet: Packet) -> Int? {
  name: Author = match packet.message {
    :update(_) => return none
    :offer(offer) => :permanent(offer.recipient)
    :receipt(receipt) => :device(receipt.device)
    :request(request) => request.sender
    :catch_up(answer) => answer.asker
    :short_offer(offer) => :permanent(offer.recipient)
  }

  @nodes.find_where(node => node.author() == name)
}

fn World.deliver(edit self, packet: Packet, at: Int, outcome: SaveOutcome) {
  // A tally is taken even if the save then fails.
  if packet.message is :offer(_) | :short_offer(_) and @addressee(packet) == at { @note_event(at) }

  (counters, departures) = (@nodes[at].counters(), @nodes[at].model.departed.size)
  if @nodes[at].receive(packet, outcome, @serial) is some(reply) { @packets.push(reply) }
  if @nodes[at].model.departed.size != departures {
    @note_event(at)
  } else if @nodes[at].counters() != counters {
    @note_event(at, if packet.message is :catch_up(answer) { answer.sender } else { none })
  }
}

fn World.note_event(edit self, at: Int, source: Author? = none) {
  @nodes[at].events.push(Event { serial: @serial, source })
}
