// Written by the last build that wrote each key's departed ids whole, before commit bbc2df7.

// A, B and C added 1, 10 and 100 to each of three keys. H reset one key after each of their
// handoffs, and added 1 to it. G reset all three, having heard just B's update.
pub const billed_hub: List<Text> = [
  "83df30c74a8fdd414883d1035a883dd366417883c95c26a51af481fb5062c1cf5b414882bc4ab54c41304331",
  "31320081fb5062c1cf5b414882bc4ab54c41304131417983c95c26a51af481fb5062c1cf5b414882bc4ab54c",
  "4130433131320181fb5062c1cf5b414882bc4ab54c4130423131417a83c95c26a51af481fb5062c1cf5b4148",
  "82bc4ab54c4130433131320281fb5062c1cf5b414882bc4ab54c413043313131a30121426241488109f7a102",
  "c090f8bb01016241488109f7a102c090f8bb01026241488109f7a102c090f8bb01038121426241488109f7a1",
  "02c090f8bb010303",
]

// The same hub, had it added 1,000 after each reset.
pub const hub_billed_1000: List<Text> = [
  "83df30c74a8fdd414883d1035a883dd366417883c95c26a51af481fb5062c1cf5b414882bc4ab54c41304431",
  "3131310081fb5062c1cf5b414882bc4ab54c41304131417983c95c26a51af481fb5062c1cf5b414882bc4ab5",
  "4c413044313131310181fb5062c1cf5b414882bc4ab54c4130423131417a83c95c26a51af481fb5062c1cf5b",
  "414882bc4ab54c413044313131310281fb5062c1cf5b414882bc4ab54c413043313131a30121426241488109",
  "f7a102c090f8bb01016241488109f7a102c090f8bb01026241488109f7a102c090f8bb010381214262414881",
  "09f7a102c090f8bb010303",
]

pub const late_resets: List<Text> = [
  "81c74a83d1035a883dd366417883c95c26a51af481fb5062c183a682766bd98302414882bc4ab54c41304231",
  "300081fb5062c183a682766bd98302414882bc4ab54c4130423130417983c95c26a51af481fb5062c183a682",
  "766bd98302414882bc4ab54c41304231300081fb5062c183a682766bd98302414882bc4ab54c413042313041",
  "7a83c95c26a51af481fb5062c183a682766bd98302414882bc4ab54c41304231300081fb5062c183a682766b",
  "d98302414882bc4ab54c4130423130a10121426081214260",
]

pub const stale_update: List<Text> = [
  "81c74a83d1035a883dd366417883c95c26a51af481fb5062c183a682766bd98302414882bc4ab54c41304231",
  "300081fb5060417983c95c26a51af481fb5062c183a682766bd98302414882bc4ab54c41304231300081fb50",
  "60417a83c95c26a51af481fb5062c183a682766bd98302414882bc4ab54c41304231300081fb5060a1012142",
  "6081214260",
]

// A added 5, which H heard of and reset. Then A added 2, and made its offer.
pub const waiting_hub: List<Text> = [
  "83df30c74a8fdd414883d1035a883dd362417883c95c26a51af481fb5062c183a682766bd98301414882bc4a",
  "b54c413041350081fb5062c183a682766bd98301414882bc4ab54c41304135a1012142608121426001",
]

pub const leaving_device: List<Text> = [
  "837712c74ad85dc1c1f6414883d1035a883dd362417883c95c26a51af481fb5062c183a682766bd983014148",
  "82bc4ab54c413041370081fb5060a1012142608121426082766bd983014148",
]

pub const pending_offer: List<Text> = [
  "83b805c74a83a6414883d1035a883dd362417883c95c26a51af481fb5062c183a682766bd98301414882bc4a",
  "b54c413041370081fb5060a1012142608121426082766bd983014148",
]
