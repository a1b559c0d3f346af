// The replicas that this one has caught up from, and how far.
//
// It's saved with the state, so after a restart it still says just what that state has. That's why
// taking a catch-up needs no save, and why a sender needn't remember who has asked.

import bytes { Bytes }
import ./ids { ReplicaId }
import ./stamps { PeerNumber, Stamp, Version, Wanted, no_peer }
import ./state { News, State }

// `number` is the version that its first catch-up had here, so no other peer ever has it.
data Peer { number: PeerNumber, heard_until: Version = 0 }

pub type Peers { by_id: Map<ReplicaId, Peer> = Map() }

pub Peers is Bytes

pub fn Peers.new() -> Peers { Peers {} }

// Returns a new device's state and peers, which are as if it had caught up from the hub. So the hub
// needn't remember the device, for either to send the other only what has changed since.
pub fn enrolled_by(hub: Str, state: State) -> (State, Peers) {
  peer = Peer { number: 1, heard_until: state.next_version }
  by_id: Map<ReplicaId, Peer> = Map.of_pairs([(:permanent(hub), peer)])
  (state.stamped_all(Stamp { version: peer.number, source: peer.number }), Peers { by_id })
}

// Returns the first of a sender's versions that this replica may lack.
pub fn Peers.heard_until(self, sender: ReplicaId) -> Version {
  @by_id.get(sender)?.heard_until else 0
}

pub fn Peers.number_of(self, peer: ReplicaId) -> PeerNumber {
  @by_id.get(peer)?.number else no_peer
}

// What came in the asker's own catch-ups is left out. It saved that first, so it still has it.
pub fn Peers.news_for(self, state: State, asker: ReplicaId, since: Version) -> News {
  state.news(Wanted { since, asker: @number_of(asker) })
}

// Whether this replica has all that the news leaves out.
pub fn Peers.can_take(self, sender: ReplicaId, news: News) -> Bool {
  news.since <= @heard_until(sender)
}

pub fn Peers.take_news(edit self, edit state: State, sender: ReplicaId, news: News) {
  proved require @can_take(sender, news)

  edit peer = @by_id.get_or_insert(sender, Peer { number: state.next_version })
  peer.heard_until = max(peer.heard_until, news.until)
  if @merge(edit state, news.state, peer.number) { state.share_latest_roster() }
  if state.has_departed(sender) { @drop(sender) }
}

// Merges another state into this replica's, and drops the peers that it then knows have left.
// Returns whether it heard of any departure.
pub fn Peers.merge(
  edit self,
  edit state: State,
  other: State,
  source: PeerNumber = no_peer,
) -> ignorable Bool {
  has_departures = state.merge(other, source)
  if has_departures { @by_id.retain((peer, _) => not state.has_departed(peer)) }
  has_departures
}

pub fn Peers.drop(edit self, peer: ReplicaId) { @by_id.swap_remove(peer) }
