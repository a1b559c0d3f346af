// One real replica with its disk, and its model beside it. Each call is made on both.

import big { Integer }
import bytes { Bytes }
import counters {
  CatchUp, CatchUpError, Device, HandoffError, Leaving, Offer, Permanent, Receipt, Request,
  ShortOffer, Update,
}
import ../helpers { decoded, read_back }
import ../wire { Author }
import ./checks {
  check_closed_keys, check_full_effect, check_is_short, has_nothing_to_tell, may_refuse,
}
import ./model { Change, Handoff, Model, Snapshot }

pub type Replica = hub(Permanent) | device(Device)

pub type Message =
  | update(Update)
  | offer(Offer)
  | receipt(Receipt)
  | request(Request)
  | catch_up(CatchUp)
  | short_offer(ShortOffer)

pub Message is Bytes

// The model goes wherever the real state does: to the disk, and over the network.
pub data Disk { contents: List<u8>, model: Model }

pub data Packet {
  message: Message,
  model: Model,
  // The serial of the request that this is or answers.
  request: Int = 0,
  // What an answer stands for: its sender's tallies, and the whole message.
  snapshot: Snapshot? = none,
  whole: Message? = none,
  is_saved: Bool = true,
}

// `final` is what a device had heard when it made its first offer, and `first` what it started
// with.
pub data Node {
  replica: Replica,
  model: Model,
  disk: Disk,
  final: Model? = none,
  first: Snapshot? = none,
  events: List<Event> = [],
}

// A step that may have given a replica something to tell. It has a `source` if it only took changes
// to counters from that replica's catch-up.
pub data Event { serial: Int, source: Author? = none }

pub data DiskFailed {}

// A save that reports a failure may still have reached the disk.
pub type SaveOutcome = saved | lost | saved_but_failed

fn Disk.save(edit self, take contents: List<u8>, model: Model, outcome: SaveOutcome) {
  if outcome is not :lost { self = Disk { contents, model } }
  if outcome is not :saved { fail DiskFailed {} }
}

fn Replica.opened_from(self, disk: Disk) -> Replica {
  match self {
    :hub(_) => :hub(decoded<Permanent>(disk.contents))
    :device(_) => :device(decoded<Device>(disk.contents))
  }
}

pub fn Node.add(edit self, change: Change) {
  match edit @replica {
    :hub(hub) => hub.add(change.key, change.amount)
    :device(device) => if device.recipient() is none {
      device.add(change.key, change.amount)
    } else {
      expect device.add(change.key, change.amount) fails Leaving {}
      return
    }
  }

  @model.heard.add(change)
}

pub fn Node.reset(edit self, key: Str) {
  match edit @replica {
    :hub(hub) => hub.reset(key)
    :device(device) => if device.recipient() is none {
      device.reset(key)
    } else {
      expect device.reset(key) fails Leaving {}
      return
    }
  }

  @model.reset(key)
}

pub fn Node.share(edit self, outcome: SaveOutcome) -> Packet {
  update = match @replica {
    :hub(hub) => hub.share(saved => @disk.save(bytes.encode(saved), @model, outcome))
    :device(device) => device.share(saved => @disk.save(bytes.encode(saved), @model, outcome))
  }

  Packet { message: :update(update), model: @model }
}

pub fn Node.enroll(edit self, outcome: SaveOutcome) -> (Device, Model) {
  :hub(hub) = edit @replica else panic("the first nodes are hubs")
  (hub.enroll(saved => @disk.save(bytes.encode(saved), @model, outcome)), @model)
}

pub fn Node.hand_off(edit self, recipient: Str, outcome: SaveOutcome) -> Packet? {
  :device(device) = edit @replica else return none
  if device.recipient() is some(chosen) and chosen != recipient {
    expect device.hand_off(recipient, _ => {}) fails :already_offered_to(_)
    return none
  }

  if device.recipient() is none { @final = @model }
  offer = device.hand_off(recipient, saved => @disk.save(bytes.encode(saved), @model, outcome))
  Packet { message: :offer(offer), model: @model }
}

pub fn Node.receive(edit self, packet: Packet, outcome: SaveOutcome, serial: Int = 0) -> Packet? {
  match read_back(packet.message) {
    :update(update) => {
      match edit @replica {
        :hub(hub) => hub.merge(update)
        :device(device) => device.merge(update)
      }

      @model.hear(packet.model)
    }
    :offer(offer) => if edit @replica is :hub(hub) {
      if offer.recipient != hub.name {
        expect hub.accept(offer, _ => {}) fails :offer_is_for(_)
        return none
      }

      (offered, kept) = (wire.counters_in_offer(offer), wire.counters_in(hub.share(_ => {})))
      @model.accept(offer.device, packet.model, Handoff { heir: hub.name, offered, kept })
      receipt = hub.accept(offer, saved => @disk.save(bytes.encode(saved), @model, outcome))
      check_closed_keys(@model, wire.counters_in(hub.share(_ => {})))
      return Packet { message: :receipt(receipt), model: Model {} }
    }
    :receipt(receipt) => if edit @replica is :device(device) {
      if receipt.device == device.id {
        device.confirm(receipt)
      } else {
        expect device.confirm(receipt) fails :wrong_receipt
      }
    }
    :request(request) => return @answer(request, packet, outcome, serial)
    :catch_up(answer) => @catch_up(answer, packet)
    :short_offer(offer) => return @accept_short(offer, packet, outcome)
  }

  none
}

pub fn Node.ask(edit self, sender: Author, serial: Int) -> Packet {
  request = match @replica {
    :hub(hub) => hub.request(sender)
    :device(device) => device.request(sender)
  }

  @model.asked.add(serial)
  Packet { message: :request(request), model: @model, request: serial }
}

fn Node.answer(
  edit self,
  request: Request,
  packet: Packet,
  outcome: SaveOutcome,
  serial: Int,
) -> Packet? {
  @model.answered.add(serial)
  var saves = 0
  may_save = not has_nothing_to_tell(self, request, packet.model)
  answer = match @replica {
    :hub(hub) => hub.answer(request, saved => {
      saves += 1
      expect may_save
      @disk.save(bytes.encode(saved), @model, outcome)
    })
    :device(device) => device.answer(request, saved => {
      saves += 1
      expect may_save
      @disk.save(bytes.encode(saved), @model, outcome)
    })
  } catch CatchUpError(refusal) {
    expect request.sender != @author() and refusal == :meant_for(request.sender) and saves == 0
    return none
  }

  expect request.sender == @author()
  if wire.tells_anything(answer) {
    expect saves == 1 and @disk.contents == @saved()
  } else {
    expect saves == 0
  }

  check_is_short(self, answer, packet.model)
  Packet {
    message: :catch_up(answer),
    model: @model,
    request: packet.request,
    snapshot: @snapshot(serial),
    whole: :update(@update()),
    is_saved: saves > 0,
  }
}

fn Node.catch_up(edit self, answer: CatchUp, packet: Packet) {
  var twin = @twin()
  is_told = match edit @replica {
    :hub(hub) => hub.catch_up(answer)
    :device(device) => device.catch_up(answer)
  } catch refusal {
    expect @saved() == twin.saved()
    if answer.asker == @author() {
      expect refusal == :ask_again and may_refuse(self, answer.sender, packet)
    } else {
      expect refusal == :meant_for(answer.asker)
    }

    return
  }

  expect answer.asker == @author() and is_told == wire.tells_anything(answer)
  expect is_told or @counters() == twin.counters()
  check_full_effect(edit self, twin, packet)
  snapshot = packet.snapshot else panic("an answer has one")
  keep_later(edit @model.caught_up, answer.sender, snapshot)
  if packet.is_saved {
    keep_later(edit @model.caught_up_saved, answer.sender, snapshot)
  }
}

pub fn Node.hand_off_short(edit self, packet: Packet, outcome: SaveOutcome) -> Packet? {
  :request(request) = packet.message else return none
  :device(device) = edit @replica else return none
  :permanent(recipient) = request.asker else {
    expect device.hand_off_short(request, _ => {}) fails CatchUpError.asker_is_a_device
    return none
  }

  if device.recipient() is some(chosen) and chosen != recipient {
    expect device.hand_off_short(request, _ => {}) fails HandoffError.already_offered_to(chosen)
    return none
  }

  if device.recipient() is none { @final = @model }
  offer = device.hand_off_short(request, saved => @disk.save(bytes.encode(saved), @model, outcome))
  whole = Message.offer(device.hand_off(recipient, _ => {}))
  Packet { message: :short_offer(offer), model: @model, request: packet.request, whole }
}

fn Node.accept_short(
  edit self,
  offer: ShortOffer,
  packet: Packet,
  outcome: SaveOutcome,
) -> Packet? {
  twin = @twin()
  :hub(hub) = edit @replica else return none
  if offer.recipient != hub.name {
    expect hub.accept_short(offer, _ => {}) fails HandoffError.offer_is_for(offer.recipient)
    return none
  }

  // The model has to be brought up to date before it goes to the disk.
  var saved: List<u8>? = none
  receipt = hub.accept_short(offer, replica => {
    saved = bytes.encode(replica)
  }) catch CatchUpError(refusal) {
    expect refusal == :ask_again and not @model.asked.has(packet.request)
    expect saved is none and @saved() == twin.saved() and not @model.departed.has(offer.device)
    return none
  }

  if @model.departed.has(offer.device) {
    expect @saved() == twin.saved()
  } else {
    check_full_effect(edit self, twin, packet)
    check_closed_keys(@model, @counters())
  }

  expect saved == @saved()
  @disk.save(@saved(), @model, outcome)
  Packet { message: :receipt(receipt), model: Model {} }
}

fn Node.saved(self) -> List<u8> {
  match @replica {
    :hub(hub) => bytes.encode(hub)
    :device(device) => bytes.encode(device)
  }
}

fn Node.twin(self) -> Node {
  disk = Disk { contents: @saved(), model: @model }
  Node { replica: @replica.opened_from(disk), model: @model, disk }
}

pub fn Node.snapshot(self, serial: Int) -> Snapshot {
  Snapshot { serial, counters: Frozen.of(@counters()) }
}

pub fn Node.restart(edit self) {
  @model = @disk.model
  @replica = @replica.opened_from(@disk)
}

pub fn Node.value(self, key: Str) -> Int {
  match @replica {
    :hub(hub) => hub.value(key)
    :device(device) => device.value(key)
  }
}

pub fn Node.exact_value(self, key: Str) -> Integer {
  match @replica {
    :hub(hub) => hub.exact_value(key)
    :device(device) => device.exact_value(key)
  }
}

pub fn Node.keys(self) -> List<Text> {
  match @replica {
    :hub(hub) => hub.keys()
    :device(device) => device.keys()
  }
}

pub fn Node.author(self) -> Author {
  match @replica {
    :hub(hub) => :permanent(hub.name)
    :device(device) => :device(device.id)
  }
}

fn Node.update(self) -> Update {
  match @replica {
    :hub(hub) => hub.share(_ => {})
    :device(device) => device.share(_ => {})
  }
}

pub fn Node.counters(self) -> Map<Text, wire.Counter> { wire.counters_in(@update()) }

pub fn Node.has_left(self) -> Bool { @replica is :device(device) and device.may_leave() }

fn keep_later(edit snapshots: Map<Author, Snapshot>, sender: Author, snapshot: Snapshot) {
  edit latest = snapshots.get_or_insert(sender, snapshot)
  if snapshot.serial > latest.serial { latest = snapshot }
}
