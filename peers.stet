// The replicas that this one has caught up from, and how far.
//
// It's saved with the state, so after a restart it still says just what that state has. That's why
// taking a catch-up needs no save, and why a sender needn't remember who has asked.

import bytes { Bytes }
import ./ids { ReplicaId }
import ./stamps { PeerNumber, Stamp, Version, Wanted, no_peer }
import ./state { News, State }

// `number` is the version that its first catch-up had here, so no other peer ever has it.
data Peer { number: PeerNumber, heard_until: Version = 0 }

pub type Peers { by_id: Map<ReplicaId, Peer> = Map() }

pub Peers is Bytes

pub fn Peers.new() -> Peers { Peers {} }

// Returns the first of a sender's versions that this replica may lack.
pub fn Peers.heard_until(self, sender: ReplicaId) -> Version {
  @by_id.get(sender)?.heard_until else 0
}

pub fn Peers.number_of(self, peer: ReplicaId) -> PeerNumber {
  @by_id.get(peer)?.number else no_peer
}

// What came in the asker's own catch-ups is left out. It saved that first, so it still has it.
pub fn Peers.news_for(self, state: State, asker: ReplicaId, since: Version) -> News {
  spec wanted = Wanted { since, asker: @number_of(asker) }
  claim result.is_from(state, wanted) and result.state.is_blank() != state.has_news(wanted)

  state.news(Wanted { since, asker: @number_of(asker) })
}

// Whether this replica has all that the news leaves out.
pub fn Peers.can_take(self, sender: ReplicaId, news: News) -> Bool {
  news.since <= @heard_until(sender)
}

pub fn Peers.drop(edit self, peer: ReplicaId) {
  claim @is_among(old self)
  claim every other: ReplicaId { @has(other) == (other != peer and (old self).has(other)) }

  @by_id.swap_remove(peer)
}

// These three keep a replica's state and its peers in step.

// Returns a new device's state and peers, which are as if it had caught up from the hub. So the hub
// needn't remember the device, for either to send the other only what has changed since.
pub fn enrolled_by(hub: Str, state: State) -> (State, Peers) {
  claim Side { state: result.0, peers: result.1 }.is_enrolled_by(:permanent(hub), state)

  peer = Peer { number: 1, heard_until: state.next_version }
  by_id: Map<ReplicaId, Peer> = Map.of_pairs([(:permanent(hub), peer)])
  (state.stamped_all(Stamp { version: peer.number, source: peer.number }), Peers { by_id })
}

// Merges another state into this replica's, and drops the peers that it then knows have left.
// Returns whether it heard of any departure.
pub fn hear_state(
  edit state: State,
  edit peers: Peers,
  other: State,
  source: PeerNumber = no_peer,
) -> ignorable Bool {
  claim state.is_merge_of(old state, other) and state.follows(old state, source, other)
  claim state.next_version > old state.next_version
  claim peers.is_among(old peers) and every peer: ReplicaId {
    if (old peers).has(peer) {
      if peers.has(peer) {
        state.has_left(peer) == (old state).has_left(peer) or not state.has_left(peer)
      } else {
        state.has_left(peer)
      }
    }
  }

  has_departures = state.merge(other, source)
  if has_departures {
    peers.by_id.retain((peer, _) => not state.has_departed(peer))
  }

  has_departures
}

// Merges a sender's news in the same way, and notes how far this replica has now heard from it.
pub fn hear_news(edit state: State, edit peers: Peers, sender: ReplicaId, news: News) {
  proved require peers.can_take(sender, news)
  claim Side { state, peers }.is_after_news(
    Side { state: old state, peers: old peers },
    sender,
    news,
  )

  edit peer = peers.by_id.get_or_insert(sender, Peer { number: state.next_version })
  peer.heard_until = max(peer.heard_until, news.until)
  has_departures = hear_state(edit state, edit peers, news.state, peer.number)
  spec heard = state
  if has_departures { state.share_latest_roster() }
  prove state.is_after_changing_only_rosters(heard)
  if state.has_departed(sender) { peers.drop(sender) }
}

// The claims are written in terms of these definitions, which are never compiled.

pub spec fn Peers.has(self, peer: ReplicaId) -> Bool { @by_id.has(peer) }

// Whether some peers may have been dropped, and the others are as they were.
pub spec fn Peers.is_among(self, before: Peers) -> Bool {
  every peer: ReplicaId { not @has(peer) or @by_id.get(peer) == before.by_id.get(peer) }
}

// A replica of either kind.
pub spec data Side { state: State, peers: Peers }

pub spec fn Side.has_no_departed_peer(self) -> Bool {
  every peer: ReplicaId { not (@peers.has(peer) and @state.has_left(peer)) }
}

pub spec fn Side.is_new(self) -> Bool {
  @state.is_blank()
    and @state.next_version == 1
    and @state.departed_stamp == Stamp {}
    and every peer: ReplicaId { not @peers.has(peer) }
}

pub spec fn Side.is_enrolled_by(self, hub: ReplicaId, state: State) -> Bool {
  @state.is_copy_of(state)
    and @state.next_version == 2
    and @state.departed_stamp == Stamp { version: 1, source: 1 }
    and (every key: Text { @state.has_only_stamp(key, @state.departed_stamp) })
    and (every peer: ReplicaId { @peers.has(peer) == (peer == hub) })
    and @peers.number_of(hub) == 1
    and @peers.heard_until(hub) == state.next_version
}

// What any call does, other than taking a catch-up. A peer is dropped just when it has left.
pub spec fn Side.is_after_change(self, before: Side) -> Bool {
  @state.is_after_change(before.state)
    and @peers.is_among(before.peers)
    and (every peer: ReplicaId {
      @peers.has(peer) or not before.peers.has(peer) or @state.has_left(peer)
    })
    and (@has_no_departed_peer() or not before.has_no_departed_peer())
}

pub spec fn Side.is_after_news(self, before: Side, sender: ReplicaId, news: News) -> Bool {
  number = if before.peers.has(sender) {
    before.peers.number_of(sender)
  } else {
    before.state.next_version
  }

  @state.has_taken(before.state, news)
    and @state.has_heard(before.state)
    and @state.has_heard(news.state)
    and @state.follows(before.state, number, news.state)
    and @state.next_version > before.state.next_version
    and (@has_no_departed_peer() or not before.has_no_departed_peer())
    and every peer: ReplicaId {
      if not @peers.has(peer) {
        @state.has_left(peer) or (peer != sender and not before.peers.has(peer))
      } else if peer == sender {
        @peers.by_id[peer]
          == Peer { number, heard_until: max(before.peers.heard_until(sender), news.until) }
      } else {
        @peers.by_id.get(peer) == before.peers.by_id.get(peer)
      }
    }
}
