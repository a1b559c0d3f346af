// Any number of replicas, making the public calls in any order. Every message stays on the network,
// so it can arrive anywhere, late, twice or never. Beside each state goes the plain counter for one
// key, which is any key. Only the proofs use this.

import ./counters { CatchUp, Device, Offer, Permanent, Receipt, ShortOffer, Update }
import ./history { Handoff, History, Twin }
import ./ids { DeviceId, ReplicaId }
import ./plain { Plain }
import ./stamps { Wanted }
import ./state { News, State }
import ./tallies { totals_of }

type Replica = hub(Permanent) | device(Device)
pub type Node { replica: Replica, pub readonly plain: Plain }
pub data SentUpdate { update: Update, plain: Plain }
pub data SentOffer { offer: Offer, plain: Plain }

pub type World {
  pub readonly history: History,
  pub readonly nodes: Map<ReplicaId, Node> = Map(),
  pub readonly updates: List<SentUpdate> = [],
  pub readonly offers: List<SentOffer> = [],
  receipts: List<Receipt> = [],
}
  // One history explains every state, at a replica or on the network.
  claim @history.is_sound()
  claim every _, node in @nodes { @history.explains(node.twin()) }
  claim every sent in @updates { @history.explains(sent.twin()) }
  claim every sent in @offers { @history.explains(sent.twin()) }
  // Each replica has all of its own changes, and of those handed to it.
  claim every id, node in @nodes { node.id() == id and @history.is_current(node.twin(), id) }
  claim every id: ReplicaId { @nodes.has(id) or @history.changes.of(id) == totals_of(0) }
  // An offer has a device's final tally, and only its one recipient takes that.
  claim every sent in @offers {
    @history.is_current(sent.twin(), :device(sent.offer.device))
      and has_chosen(@nodes, :device(sent.offer.device), :permanent(sent.offer.recipient))
  }
  claim every handoff in @history.handoffs {
    has_chosen(@nodes, handoff.giver, handoff.heir)
      and @nodes.has(handoff.heir)
      and handoff.changes.of(handoff.giver) == @history.changes.of(handoff.giver)
  }
  // Nobody is told that a handoff has happened until it has.
  claim every receipt in @receipts { @history.has_given(:device(receipt.device)) }
  claim every id, node in @nodes { not node.may_leave() or @history.has_given(id) }
  // A hub's next number is free.
  claim every id, _ in @nodes { is_issued(@nodes, id) }

// No handoff loses or doubles a count, and no reset clears more or less for one. Every replica has
// the value that it would have if offers were only updates, and no device ever left.
pub proof fn values_are_plain(world: World, id: ReplicaId) {
  require world.nodes.has(id)

  spec (twin, key) = (world.nodes[id].twin(), world.history.key)
  claim twin.state.net(key) == twin.plain.net()

  // So "wholly cleared", which the code tells from sums, means that every change has been cleared.
  claim twin.state.is_wholly_cleared(key) == twin.plain.is_wholly_cleared()

  history.has_plain_value(world.history, twin)
}

// A device that may leave has left all of its changes with the replica that it chose.
pub proof fn leavers_changes_are_kept(world: World, id: ReplicaId, heir: ReplicaId) {
  require world.nodes.has(id) and world.nodes[id].may_leave() and has_chosen(world.nodes, id, heir)
  claim world.nodes.get(heir) is some(hub)
    and hub.twin().state.has_left(id)
    and hub.plain.counted.of(id) == world.history.changes.of(id)

  // The device has handed off, which it can only have done to the replica that it chose.
  prove world.nodes.has(heir) and world.nodes[heir].twin().state.has_left(id)

  history.has_what_was_given(world.history, world.nodes[heir].twin())
}

spec fn Node.id(self) -> ReplicaId {
  match @replica {
    :hub(hub) => :permanent(hub.name)
    :device(device) => :device(device.id)
  }
}

pub fn Node.state(self) -> read State {
  match @replica {
    :hub(hub) => hub.state
    :device(device) => device.state
  }
}

pub spec fn Node.twin(self) -> Twin { Twin { state: @state(), plain: @plain } }

pub spec fn Node.is_counting(self) -> Bool {
  not (@replica is :device(device) and device.recipient() is not none)
}

spec fn Node.may_leave(self) -> Bool { @replica is :device(device) and device.may_leave() }

pub spec fn SentUpdate.twin(self) -> Twin { Twin { state: @update.state, plain: @plain } }
pub spec fn SentOffer.twin(self) -> Twin { Twin { state: @offer.state, plain: @plain } }

spec fn has_chosen(nodes: Map<ReplicaId, Node>, giver: ReplicaId, heir: ReplicaId) -> Bool {
  nodes.get(giver) is some(node)
    and node.replica is :device(device)
    and heir is :permanent(name)
    and device.recipient() == name
}

spec fn is_issued(nodes: Map<ReplicaId, Node>, replica: ReplicaId) -> Bool {
  :device(id) = replica else return true
  id.number == 0
    or (nodes.get(:permanent(id.issuer)) is some(node)
      and node.replica is :hub(hub)
      and id.number <= hub.enrolled)
}

pub fn World.new(key: Str) -> World { World { history: History { key } } }

// A name is only used once, as the README requires.
pub fn World.start_hub(edit self, name: Text) {
  if @nodes.has(:permanent(name)) { return }
  node = Node { replica: :hub(Permanent(name)), plain: Plain {} }
  proof history.explains_blank(@history, node.twin())
  @nodes[:permanent(name)] = node
}

pub fn World.start_unenrolled(edit self, name: Text) {
  device = Device.unenrolled(name)
  id = ReplicaId.device(device.id)
  if @nodes.has(id) { return }
  node = Node { replica: :device(device), plain: Plain {} }
  proof history.explains_blank(@history, node.twin())
  @nodes[id] = node
}

pub fn World.enroll(edit self, name: Text) {
  // The new device's id is one that no other has had.
  claim if (old @nodes).has(:permanent(name)) { @nodes.size == (old @nodes).size + 1 }

  edit node = @nodes.get(:permanent(name)) else return
  :hub(hub) = edit node.replica else return
  device = hub.enroll(_ => {})
  plain = copy node.plain
  id = ReplicaId.device(device.id)
  prove not (old @nodes).has(id)
  spec twin = Twin { state: device.state, plain }
  proof history.explains_same(@history, twin, node.twin())
  proof history.invents_nothing(@history, twin, id)
  @nodes[id] = Node { replica: :device(device), plain }
}

pub fn World.add(edit self, id: ReplicaId, key: Text, amount: Int) {
  edit node = @nodes.get(id) else return
  spec (earlier, before) = (@history, node.twin())
  match edit node.replica {
    :hub(hub) => hub.add(key, amount)
    :device(device) => device.add(key, amount) catch _ { return }
  }

  if key == @history.key {
    node.plain.add(id, amount)
    @history.changes.add(id, amount)
    proof history.explains_add(@history, node.twin(), earlier, before, id, amount)
  } else {
    proof history.explains_same(@history, node.twin(), before)
  }
}

pub fn World.reset(edit self, id: ReplicaId, key: Text) {
  edit node = @nodes.get(id) else return
  spec before = node.twin()
  match edit node.replica {
    :hub(hub) => hub.reset(key)
    :device(device) => device.reset(key) catch _ { return }
  }

  if key == @history.key {
    node.plain.reset()
    proof history.explains_reset(@history, node.twin(), before)
  } else {
    proof history.explains_same(@history, node.twin(), before)
  }
}

pub fn World.share(edit self, id: ReplicaId) {
  node = @nodes.get(id) else return
  update = match node.replica {
    :hub(hub) => hub.share(_ => {})
    :device(device) => device.share(_ => {})
  }

  @updates.push(SentUpdate { update, plain: node.plain })
}

pub fn World.merge(edit self, id: ReplicaId, at: Int) {
  sent = @updates.get(at) else return
  edit node = @nodes.get(id) else return
  spec before = node.twin()
  match edit node.replica {
    :hub(hub) => hub.merge(sent.update)
    :device(device) => device.merge(sent.update)
  }

  node.plain.merge(sent.plain)
  proof history.explains_merge(@history, node.twin(), before, sent.twin())
}

pub fn World.hand_off(edit self, id: DeviceId, recipient: Text) {
  edit node = @nodes.get(:device(id)) else return
  :device(device) = edit node.replica else return
  offer = device.hand_off(recipient, _ => {}) catch _ { return }
  @offers.push(SentOffer { offer, plain: node.plain })
}

// To the plain counter, an offer is just another update.
pub fn World.accept(edit self, name: Text, at: Int) {
  sent = @offers.get(at) else return
  edit node = @nodes.get(:permanent(name)) else return
  spec (earlier, before) = (@history, node.twin())
  :hub(hub) = edit node.replica else return
  receipt = hub.accept(sent.offer, _ => {}) catch _ { return }
  node.plain.merge(sent.plain)
  @history.note_handoff(receipt.device, name)
  proof history.explains_accept(
    @history,
    node.twin(),
    earlier,
    before,
    sent.twin(),
    receipt.device,
    name,
  )
  @receipts.push(receipt)
}

pub fn World.confirm(edit self, id: DeviceId, at: Int) {
  receipt = @receipts.get(at) else return
  edit node = @nodes.get(:device(id)) else return
  :device(device) = edit node.replica else return
  device.confirm(receipt) catch _ {}
}

// An answer stands for the update or the offer that its sender could have made at the same moment.
// These two steps suppose that its taker has all that it leaves out, which link.stet shows.

spec fn Node.can_take(self, news: News, sender: State, wanted: Wanted, key: Text) -> Bool {
  news.is_from(sender, wanted) and @state().has_all_but(sender, wanted, key)
}

// To the plain counter, it's that whole update.
pub fn World.catch_up(edit self, id: ReplicaId, at: Size, answer: CatchUp, wanted: Wanted) {
  proved require at < @updates.size and @nodes.has(id)
  proved require @nodes[id].can_take(answer.news, @updates[at].update.state, wanted, @history.key)

  sent = @updates[at]
  edit node = @nodes[id]
  spec before = node.twin()
  whole = merged(node.state(), sent.update.state)
  match edit node.replica {
    :hub(hub) => hub.catch_up(answer) catch _ { return }
    :device(device) => device.catch_up(answer) catch _ { return }
  }

  node.plain.merge(sent.plain)
  proof history.explains_catch_up(
    @history,
    node.twin(),
    before,
    sent.twin(),
    answer.news,
    wanted,
    whole,
  )
}

pub fn World.accept_short(edit self, name: Text, at: Size, offer: ShortOffer, wanted: Wanted) {
  proved require at < @offers.size and @nodes.has(:permanent(name))
  proved require offer.device == @offers[at].offer.device
    and offer.recipient == @offers[at].offer.recipient
  proved require @nodes[:permanent(name)].can_take(
    offer.news,
    @offers[at].offer.state,
    wanted,
    @history.key,
  )

  sent = @offers[at]
  prove has_chosen(@nodes, :device(offer.device), :permanent(offer.recipient))
  spec nodes = @nodes
  edit node = @nodes[:permanent(name)]
  spec (earlier, before) = (@history, node.twin())
  (heard, whole) = (merged(node.state(), offer.news.state), merged(node.state(), sent.offer.state))
  :hub(hub) = edit node.replica else return
  is_repeat = hub.state.has_departed(:device(offer.device))
  receipt = hub.accept_short(offer, _ => {}) catch _ { return }
  if is_repeat {
    proof history.invents_nothing(@history, before, :device(offer.device))
  } else {
    node.plain.merge(sent.plain)
    @history.note_handoff(receipt.device, name)
    proof {
      in_full = Twin { state: heard, plain: node.plain }
      history.explains_news(earlier, in_full, before, sent.twin(), offer.news, wanted, whole)
      history.explains_short_accept(
        @history,
        node.twin(),
        earlier,
        before,
        in_full,
        offer.news,
        receipt.device,
        name,
      )
    }
  }

  // Only the hub has changed, so every device's choice stands.
  prove every giver: ReplicaId {
    every heir: ReplicaId {
      not has_chosen(nodes, giver, heir) or has_chosen(@nodes, giver, heir)
    }
  }

  @receipts.push(receipt)
}

pub fn merged(a: State, b: State) -> State {
  claim result.is_merge_of(a, b)

  var both = copy a
  both.merge(b)
  both
}
