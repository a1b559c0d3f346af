// How replicas are told apart.

// A permanent replica numbers the devices that it enrolls from 1. A device that nobody enrolled is
// its own issuer, with the number 0.
pub data DeviceId { issuer: Text, number: Int } where number >= 0

pub type ReplicaId = permanent(Text) | device(DeviceId)
