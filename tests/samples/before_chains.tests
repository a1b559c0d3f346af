// Written by the last build that kept each key's departed ids whole in memory, before commit
// a2d10a9.

// Their history is the test of resets from two hubs, in earlier_builds.tests.
pub const listener_of_two_hubs: List<Text> = [
  "8577127226c74ad85d68fbc016738315943dd3abed03821732e6e80002a6021732e6e8010100020101000201",
  "01000284d103e9075a883dd364417883c95c26a51af481fb5064c1cf5b414882bc4ab54c41304431303031c1",
  "cf5b414782bc4ab54c4130433130300181fb5064c1cf5b414882bc4ab54c41304131c1cf5b414782bc4ab54c",
  "413043313030417983c95c26a51af481fb5064c1cf5b414882bc4ab54c41304131c1cf5b414782bc4ab54c41",
  "30433130300081fb5060a20204a9b2aee081214260e08121426441488109f7a102c090f8bb010141478109f7",
  "a102c090f8bb0101608121426441488109f7a102c090f8bb010141478109f7a102c090f8bb010182766bd983",
  "0341488183ff62c1cf5b414882766b51fd0106",
]

pub const first_hubs_update: List<Text> = [
  "81c74a84d103e9075a883dd364417883c95c26a51af481fb5062c1cf5b414882bc4ab54c4130443130313100",
  "81fb5062c1cf5b414882bc4ab54c41304131417983c95c26a51af481fb5062c1cf5b414882bc4ab54c413044",
  "313031310181fb5062c1cf5b414882bc4ab54c4130423131a20204a9b2aee08121426241488109f7a102c090",
  "f8bb0101e08121426241488109f7a102c090f8bb0102608121426241488109f7a102c090f8bb0102",
]

pub const listeners_answer: List<Text> = [
  "833a741ae681f7c183a682766bd983034148c1cf5b414783ab1cc74afa9b0084d103e9075a883dd364417883",
  "c95c26a51af481fb5062c1cf5b414882bc4ab54c413044313031310081fb5064c1cf5b414882bc4ab54c4130",
  "4131c1cf5b414782bc4ab54c413043313030417983c95c26a51af481fb5064c1cf5b414882bc4ab54c413044",
  "31303131c1cf5b414782bc4ab54c4130433130300181fb5062c1cf5b414882bc4ab54c4130423131a20204a9",
  "b2aee08121426441488109f7a102c090f8bb010141478109f7a102c090f8bb0101e08121426241488109f7a1",
  "02c090f8bb0102608121426441488109f7a102c090f8bb010241478109f7a102c090f8bb010104",
]

pub const listeners_offer: List<Text> = [
  "83b805c74a83a6414884d103e9075a883dd364417883c95c26a51af481fb5064c1cf5b414882bc4ab54c4130",
  "4431303131c1cf5b414782bc4ab54c4130433130300081fb5064c1cf5b414882bc4ab54c41304131c1cf5b41",
  "4782bc4ab54c413043313030417983c95c26a51af481fb5064c1cf5b414882bc4ab54c41304431303131c1cf",
  "5b414782bc4ab54c4130433130300181fb5062c1cf5b414882bc4ab54c4130423131a20204a9b2aee0812142",
  "6441488109f7a102c090f8bb010141478109f7a102c090f8bb0101e08121426241488109f7a102c090f8bb01",
  "02608121426441488109f7a102c090f8bb010241478109f7a102c090f8bb010182766bd983034148",
]
