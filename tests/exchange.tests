// Helpers that take each message of an exchange through bytes.

import bytes
import counters { CatchUp, CatchUpError, Device, Permanent, ReplicaId, Request }

pub trait Replica {
  address(self) -> ReplicaId
  ask(self, sender: ReplicaId) -> Request
  reply(self, request: Request, edit saves: Int) -> CatchUp fails CatchUpError
  hear(edit self, answer: CatchUp) fails CatchUpError
}

pub Permanent is Replica {
  fn address(self) -> ReplicaId { :permanent(@name) }
  fn ask(self, sender: ReplicaId) -> Request { @request(sender) }

  fn reply(self, request: Request, edit saves: Int) -> CatchUp fails CatchUpError {
    @answer(request, _ => { saves += 1 })
  }

  fn hear(edit self, answer: CatchUp) fails CatchUpError { @catch_up(answer) }
}

pub Device is Replica {
  fn address(self) -> ReplicaId { :device(@id) }
  fn ask(self, sender: ReplicaId) -> Request { @request(sender) }

  fn reply(self, request: Request, edit saves: Int) -> CatchUp fails CatchUpError {
    @answer(request, _ => { saves += 1 })
  }

  fn hear(edit self, answer: CatchUp) fails CatchUpError { @catch_up(answer) }
}

pub fn read_back<T: bytes.Bytes<bytes.Anywhere> + Owned>(value: T) -> T {
  bytes.try_decode<T>(bytes.encode(value)) else panic("what was written can be read")
}

pub fn size_of<T: bytes.Bytes<bytes.Anywhere>>(value: T) -> Int { bytes.encode(value).size }

// The size of an answer, and how often its sender saved.
pub data Cost { size: Int, saves: Int }

pub fn cost_of_catch_up<Asker: Replica, Sender: Replica>(
  edit asker: Asker,
  sender: Sender,
) -> Cost {
  request = asker.ask(sender.address())
  expect size_of(request) < 200
  var saves = 0
  answer = sender.reply(read_back(request), edit saves)
  asker.hear(read_back(answer))
  Cost { size: size_of(answer), saves }
}

// Returns the size of the answer.
pub fn catch_up<Asker: Replica, Sender: Replica>(
  edit asker: Asker,
  sender: Sender,
) -> ignorable Int {
  cost_of_catch_up(edit asker, sender).size
}

pub fn enroll(edit hub: Permanent, count: Size) -> List<Device> {
  var phones = List<Device>()
  for _ in 0..count {
    phones.push(read_back(hub.enroll(_ => {})))
  }

  phones
}
