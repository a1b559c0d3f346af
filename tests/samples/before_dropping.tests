// Written by the last build whose handoffs dropped no cleared entries, before commit 05168bd.

// Ann added 5 votes, and Bo 2 votes and 7 views. The hub H heard of those and reset "votes", and
// then Ann left. The offer is Bo's.
pub const hub: List<Text> = [
  "83df30c74a8fdd414883d1035a883dd36445766f74657383c95c26a51af481fb5064c183a682766bd9830241",
  "4882bc4ab54c41304132c1cf5b414882bc4ab54c413041350081fb5064c183a682766bd98301414882bc4ab5",
  "4c41304135c183a682766bd98302414882bc4ab54c4130413245766965777383c95c26a51af481fb5062c183",
  "a682766bd98302414882bc4ab54c413041370081fb5060a1012142608121426241488109f7a102c090f8bb01",
  "0102",
]

pub const update: List<Text> = [
  "81c74a83d1035a883dd36445766f74657383c95c26a51af481fb5064c183a682766bd98302414882bc4ab54c",
  "41304132c1cf5b414882bc4ab54c413041350081fb5064c183a682766bd98301414882bc4ab54c41304135c1",
  "83a682766bd98302414882bc4ab54c4130413245766965777383c95c26a51af481fb5062c183a682766bd983",
  "02414882bc4ab54c413041370081fb5060a1012142608121426241488109f7a102c090f8bb0101",
]

pub const offer: List<Text> = [
  "83b805c74a83a6414883d1035a883dd36445766f74657383c95c26a51af481fb5062c183a682766bd9830241",
  "4882bc4ab54c413041320081fb506045766965777383c95c26a51af481fb5062c183a682766bd98302414882",
  "bc4ab54c413041370081fb5060a1012142608121426082766bd983024148",
]
