// Why a counter always has its plain value. Its tallies are the plain ones, except that those of
// the devices that it knows have left are under their heirs' names. Only the proofs use this.

part history_calls, history_news

import ./ids { DeviceId, ReplicaId }
import ./plain { Plain }
import ./stamps { Wanted }
import ./state { Entry, News, State }
import ./tallies { Tallies, Totals, totals_of }

// All that has happened to one key, at any replica. The handoffs are in the order they happened.
pub data History { key: Text, changes: Tallies = Tallies.new(), handoffs: List<Handoff> = [] }

// `changes` has all that had been made by then.
pub data Handoff { giver: ReplicaId, heir: ReplicaId, changes: Tallies }

spec fn Handoff.given(self) -> Totals { @changes.of(@giver) }

pub spec fn History.has_given(self, replica: ReplicaId) -> Bool {
  any handoff in @handoffs { handoff.giver == replica }
}

// A repeat isn't noted.
pub fn History.note_handoff(edit self, device: DeviceId, heir: Text) {
  claim @has_noted(old self, device, heir)

  if @handoffs.any(handoff => handoff.giver == :device(device)) { return }
  @handoffs.push(Handoff { giver: :device(device), heir: :permanent(heir), changes: @changes })
}

// A device hands off only once, and to a permanent replica.
pub spec fn History.is_sound(self) -> Bool { are_sound(@handoffs) }

spec fn are_sound(handoffs: [Handoff]) -> Bool {
  handoffs.all_distinct(handoff => handoff.giver) and every handoff in handoffs {
    handoff.giver is :device(_) and handoff.heir is :permanent(_)
  }
}

// A real state, and the plain counter that the same calls would have made for one of its keys.
pub spec data Twin { state: State, plain: Plain }

// What a twin has counted, or what it has cleared. The same is true of both, since what's cleared
// was once counted somewhere.
spec data Half { state: State, key: Text, is_cleared: Bool, plain: Tallies }

spec fn History.counted(self, twin: Twin) -> Half {
  Half { state: twin.state, key: @key, is_cleared: false, plain: twin.plain.counted }
}

spec fn History.cleared(self, twin: Twin) -> Half {
  Half { state: twin.state, key: @key, is_cleared: true, plain: twin.plain.cleared }
}

spec fn Half.of(self, replica: ReplicaId) -> Entry {
  if @is_cleared { @state.cleared(@key, replica) } else { @state.counted(@key, replica) }
}

spec fn Half.tallies(self) -> Tallies {
  if @is_cleared { @state.all_cleared(@key) } else { @state.all_counted(@key) }
}

spec fn Half.has_seen(self, handoff: Handoff) -> Bool { @of(handoff.giver).has_left }

// What a replica was given, in those of the handoffs that this half has seen.
spec fn Half.inherited(self, handoffs: [Handoff], heir: ReplicaId) -> Totals {
  claim result.covers(totals_of(0))
  claim if every handoff in handoffs { handoff.heir != heir or not @has_seen(handoff) } {
    result == totals_of(0)
  }

  last = handoffs.last() else return totals_of(0)
  earlier = @inherited(handoffs[..handoffs.size - 1], heir)
  if last.heir == heir and @has_seen(last) { earlier.plus(last.given()) } else { earlier }
}

// Whether a twin's state is what this history's handoffs make of its plain counter.
pub spec fn History.explains(self, twin: Twin) -> Bool {
  opaque
  @explains_half(@counted(twin)) and @explains_half(@cleared(twin)) and every replica: ReplicaId {
    twin.plain.counted.of(replica).covers(twin.plain.cleared.of(replica))
  }
}

// Whether this history explains all that an earlier one did.
pub spec fn History.extends(self, earlier: History) -> Bool {
  every twin: Twin { not earlier.explains(twin) or @explains(twin) }
}

// Whether a twin has all of one replica's changes, and has seen each handoff to it.
pub spec fn History.is_current(self, twin: Twin, replica: ReplicaId) -> Bool {
  twin.plain.counted.of(replica) == @changes.of(replica) and every handoff in @handoffs {
    handoff.heir != replica or twin.state.has_left(handoff.giver)
  }
}

spec fn History.explains_half(self, half: Half) -> Bool {
  opaque
  (every replica: ReplicaId { @explains_entry(half, replica) })
    and (every handoff in @handoffs { half.sees_all_or_none(handoff) })
    and half.sees_in_order(@handoffs)
}

spec fn History.explains_entry(self, half: Half, replica: ReplicaId) -> Bool {
  @changes.of(replica).covers(half.plain.of(replica))
    and if half.of(replica).has_left {
      @has_given(replica) and half.of(replica).totals == totals_of(0)
    } else {
      half.of(replica).totals == half.plain.of(replica).plus(half.inherited(@handoffs, replica))
    }
}

// Every message that's taken has the effect of its sender's whole state. So a state that knows of a
// handoff knows all that its two replicas did before it, and one that doesn't knows nothing that
// they did after.
spec fn Half.sees_all_or_none(self, handoff: Handoff) -> Bool {
  (given, own) = (handoff.given(), handoff.changes.of(handoff.heir))
  if @has_seen(handoff) {
    @plain.of(handoff.giver) == given and @plain.of(handoff.heir).covers(own)
  } else {
    given.covers(@plain.of(handoff.giver)) and own.covers(@plain.of(handoff.heir))
  }
}

spec fn Half.sees_in_order(self, handoffs: [Handoff]) -> Bool {
  every later in 0..handoffs.size {
    every earlier in 0..later {
      if handoffs[earlier].heir == handoffs[later].heir and @has_seen(handoffs[later]) {
        @has_seen(handoffs[earlier])
      }
    }
  }
}

// A state that's explained has the plain value, and is wholly cleared just when that is.
pub proof fn has_plain_value(history: History, twin: Twin) {
  require history.is_sound() and history.explains(twin)
  claim twin.state.net(history.key) == twin.plain.net()
  claim twin.state.is_wholly_cleared(history.key) == twin.plain.is_wholly_cleared()

  has_plain_gross(history, history.counted(twin))
  has_plain_gross(history, history.cleared(twin))
  tallies.gross_grows(twin.plain.counted, twin.plain.cleared)
  if twin.plain.is_wholly_cleared() { tallies.gross_grows(twin.plain.cleared, twin.plain.counted) }
}

// Nobody knows of a change or a handoff that hasn't happened.
pub proof fn invents_nothing(history: History, twin: Twin, replica: ReplicaId) {
  require history.explains(twin)
  claim history.changes.of(replica).covers(twin.plain.counted.of(replica))
  claim if twin.state.has_left(replica) { history.has_given(replica) }
}

// A twin that knows of a handoff has just the changes that were handed off.
pub proof fn has_what_was_given(history: History, twin: Twin) {
  require history.explains(twin)
  claim every handoff in history.handoffs {
    if twin.state.has_left(handoff.giver) {
      twin.plain.counted.of(handoff.giver) == handoff.changes.of(handoff.giver)
    }
  }
}

// Handoffs only move tallies. So among replicas that include every giver and heir, none is gained.
proof fn has_plain_gross(history: History, half: Half) {
  require history.is_sound() and history.explains_half(half)
  claim half.tallies().gross() == half.plain.gross()

  handoffs = history.handoffs
  givers = handoffs.map(handoff => handoff.giver)
  heirs = handoffs.map(handoff => handoff.heir)
  replicas = SpecSet.of(half.tallies().replicas() + half.plain.replicas() + givers + heirs).keys()

  // So whatever one of these replicas gave, another of them gained.
  prove every at in 0..handoffs.size { givers.has(givers[at]) and heirs.has(heirs[at]) }
  prove every replica: ReplicaId {
    half.tallies().of(replica) == half.plain.of(replica).plus(half.gained(handoffs, [replica]))
  } by {
    gained_by_one(half, handoffs, replica)
  }

  gained_by_each(half, handoffs, replicas)
  tallies.gross_is_among(half.tallies(), replicas)
  tallies.gross_is_among(half.plain, replicas)
}

// What some replicas were given, less what they gave.
spec fn Half.gained(self, handoffs: [Handoff], replicas: [ReplicaId]) -> Totals {
  claim if every handoff in handoffs { replicas.has(handoff.giver) == replicas.has(handoff.heir) } {
    result == totals_of(0)
  }

  last = handoffs.last() else return totals_of(0)
  earlier = @gained(handoffs[..handoffs.size - 1], replicas)
  moved = if @has_seen(last) { last.given() } else { totals_of(0) }
  more = if replicas.has(last.heir) { earlier.plus(moved) } else { earlier }
  if replicas.has(last.giver) { more.minus(moved) } else { more }
}

proof fn gained_by_one(half: Half, handoffs: [Handoff], replica: ReplicaId) {
  require are_sound(handoffs)
  require every handoff in handoffs { half.sees_all_or_none(handoff) }
  claim half.gained(handoffs, [replica])
    == if half.of(replica).has_left and any handoff in handoffs { handoff.giver == replica } {
      totals_of(0).minus(half.plain.of(replica))
    } else {
      half.inherited(handoffs, replica)
    }

  if handoffs.size > 0 { gained_by_one(half, handoffs[..handoffs.size - 1], replica) }
}

proof fn gained_by_each(half: Half, handoffs: [Handoff], replicas: [ReplicaId]) {
  require replicas.all_distinct(replica => replica)
  require every replica: ReplicaId {
    half.tallies().of(replica) == half.plain.of(replica).plus(half.gained(handoffs, [replica]))
  }

  claim half.tallies().gross_among(replicas)
    == half.plain.gross_among(replicas).plus(half.gained(handoffs, replicas))

  if replicas.size > 0 {
    gained_by_each(half, handoffs, replicas[..replicas.size - 1])
    gained_with_last(half, handoffs, replicas)
  }
}

proof fn gained_with_last(half: Half, handoffs: [Handoff], replicas: [ReplicaId]) {
  require replicas.size > 0 and replicas.all_distinct(replica => replica)
  claim half.gained(handoffs, replicas)
    == half.gained(handoffs, replicas[..replicas.size - 1])
      .plus(half.gained(handoffs, [replicas[replicas.size - 1]]))

  if handoffs.size > 0 {
    gained_with_last(half, handoffs[..handoffs.size - 1], replicas)
  }
}
