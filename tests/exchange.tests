// Helpers that take each message of an exchange through bytes.

import counters { CatchUp, CatchUpError, Device, Permanent, ReplicaId, Request, ShortOffer }
import ./helpers { read_back, size_of }

pub trait Replica {
  address(self) -> ReplicaId
  ask(self, sender: ReplicaId) -> Request
  reply(self, request: Request, edit saves: Int) -> CatchUp fails CatchUpError
  hear(edit self, answer: CatchUp) -> Bool fails CatchUpError
}

pub Permanent is Replica {
  fn address(self) -> ReplicaId { :permanent(@name) }
  fn ask(self, sender: ReplicaId) -> Request { @request(sender) }

  fn reply(self, request: Request, edit saves: Int) -> CatchUp fails CatchUpError {
    @answer(request, _ => { saves += 1 })
  }

  fn hear(edit self, answer: CatchUp) -> Bool fails CatchUpError { @catch_up(answer) }
}

pub Device is Replica {
  fn address(self) -> ReplicaId { :device(@id) }
  fn ask(self, sender: ReplicaId) -> Request { @request(sender) }

  fn reply(self, request: Request, edit saves: Int) -> CatchUp fails CatchUpError {
    @answer(request, _ => { saves += 1 })
  }

  fn hear(edit self, answer: CatchUp) -> Bool fails CatchUpError { @catch_up(answer) }
}

// The size of an answer, how often its sender saved, and whether its taker got a yes.
pub data Outcome { size: Int, saves: Int, is_told: Bool }

pub fn outcome_of_catch_up<Asker: Replica, Sender: Replica>(
  edit asker: Asker,
  sender: Sender,
) -> Outcome {
  request = asker.ask(sender.address())
  expect size_of(request) < 200
  var saves = 0
  answer = sender.reply(read_back(request), edit saves)
  is_told = asker.hear(read_back(answer))
  Outcome { size: size_of(answer), saves, is_told }
}

// Returns the size of the answer.
pub fn catch_up<Asker: Replica, Sender: Replica>(
  edit asker: Asker,
  sender: Sender,
) -> ignorable Int {
  outcome_of_catch_up(edit asker, sender).size
}

pub fn short_offer(edit phone: Device, hub: Permanent) -> ShortOffer {
  request = hub.request(phone.address())
  expect size_of(request) < 200
  read_back(phone.hand_off_short(read_back(request), _ => {}))
}

pub fn leave(edit phone: Device, edit hub: Permanent) {
  phone.confirm(read_back(hub.accept_short(short_offer(edit phone, hub), _ => {})))
  expect phone.may_leave()
}
