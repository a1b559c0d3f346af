// Written by the last build in which every answer saved, before commit a17b19b.

// H enrolled A, and added 5 to "x". A caught up from H. Then H reset "y", and answered another
// request.
pub const request: List<Text> = ["83ab1c3a741ae601c1cf5b4148c183a682766bd983014148"]

pub const answer: List<Text> = [
  "833a741ae681f7c1cf5b4148c183a682766bd98301414883ab1cc74afa9b0184d103e9075a883dd362417883",
  "c95c26a51af481fb5062c1cf5b414882bc4ab54c413041350081fb5060a10204a9b2aee08121426060812142",
  "6002",
]

pub const empty_answer: List<Text> = [
  "833a741ae681f7c1cf5b4148c183a682766bd98301414883ab1cc74afa9b0284d103e9075a883dd360606081",
  "21426003",
]
