// Written by the last build that had no catch-ups or stamps, before commit 51e63e8.

// H enrolled A, which added 5 to "x", and H added 1. Both were saved. Then H heard from A and
// shared, and A handed off.
pub const hub: List<Text> = [
  "83df30c74a8fdd414884d103e9075a883dd362417883c95c26a51af481fb5062c1cf5b414882bc4ab54c4130",
  "41310081fb5060a10204a9b2aee081214260608121426001",
]

pub const device: List<Text> = [
  "837712c74ad85dc0167384d103e9075a883dd362417883c95c26a51af481fb5062c183a682766bd983014148",
  "82bc4ab54c413041350081fb5060a10204a9b2aee081214260608121426082766bd983014148",
]

pub const update: List<Text> = [
  "81c74a84d103e9075a883dd362417883c95c26a51af481fb5064c1cf5b414882bc4ab54c41304131c183a682",
  "766bd98301414882bc4ab54c413041350081fb5060a10204a9b2aee0812142606081214260",
]

pub const offer: List<Text> = [
  "83b805c74a83a6414884d103e9075a883dd362417883c95c26a51af481fb5062c183a682766bd98301414882",
  "bc4ab54c413041350081fb5060a10204a9b2aee081214260608121426082766bd983014148",
]

pub const receipt: List<Text> = ["8283a619b082766bd9830141484148"]
