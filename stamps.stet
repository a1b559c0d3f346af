// When each of a replica's entries last changed there, and who told it. That's how it finds what
// another replica lacks. A stamp only has a meaning at the replica that made it, and is never sent.

// A replica numbers its changes from 1. What it had before it kept stamps has the version 0.
pub type Version = Size

// Stands for a replica that this one has caught up from.
pub type PeerNumber = Size

pub const no_peer: PeerNumber = 0

// `source` is a peer whose catch-up had all of the entry, so that it needn't be sent back there.
pub data Stamp { version: Version = 0, source: PeerNumber = no_peer }

pub fn Stamp.without_source(self) -> Stamp { Stamp { version: @version } }

// Whether this may be an entry's stamp after the given change, or a later one that had no source.
// `is_told` says whether that change's source had all of the entry.
pub spec fn Stamp.is_from(self, change: Stamp, is_told: Bool) -> Bool {
  @version >= change.version and (@source == no_peer or (@source == change.source and is_told))
}

// The entries that an asker may lack: those from a version on, unless they came from that asker.
pub data Wanted { since: Version, asker: PeerNumber = no_peer }

pub fn Wanted.has(self, stamp: Stamp) -> Bool {
  stamp.version >= @since and (@asker == no_peer or stamp.source != @asker)
}
