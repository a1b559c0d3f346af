// Catching up, in which one replica asks another for just what it lacks.

part of counters

// One replica's request to hear what it lacks of another's state.
pub type Request {
  pub readonly asker: ReplicaId,
  pub readonly sender: ReplicaId,
  internal readonly since: Version,
}

// The answer to a request. Only its asker can take it.
pub type CatchUp {
  pub readonly asker: ReplicaId,
  pub readonly sender: ReplicaId,
  internal readonly news: News,
}

// An offer that has only what its recipient lacks.
pub type ShortOffer {
  pub readonly device: DeviceId,
  pub readonly recipient: Text,
  internal readonly news: News,
}

pub Request is Bytes
pub CatchUp is Bytes
pub ShortOffer is Bytes

// `ask_again` means that the answer to a fresh request will be taken.
pub type CatchUpError = meant_for(ReplicaId) | ask_again | asker_is_a_device

CatchUpError is Shown {
  fn text(self) -> Text {
    match self {
      :meant_for(:permanent(name)) => "the message is for another replica, {name}"
      :meant_for(:device(id)) =>
        "the message is for another replica, device {id.number} of {id.issuer}"
      :ask_again => "the answer leaves out more than this replica has, so make a fresh request"
      :asker_is_a_device => "only a permanent replica can be offered a tally"
    }
  }
}

fn check_address(address: ReplicaId, reached: ReplicaId) fails CatchUpError {
  if address != reached { fail CatchUpError.meant_for(address) }
}

// Returns a request for the replica of that id to answer. It needs no save.
pub fn Permanent.request(self, sender: ReplicaId) -> Request {
  Request { asker: :permanent(@name), sender, since: @peers.heard_until(sender) }
}

// Saves this replica, and returns what the asker lacks of all that it has heard.
pub fn Permanent.answer<E>(self, request: Request, save: fn(Permanent) fails E) -> CatchUp
    fails CatchUpError | E {
  check_address(request.sender, :permanent(@name))
  call_save(self, save)
  request.answer(@state, @peers)
}

// Takes the answer to any of this replica's requests, which has the effect of the sender's update.
pub fn Permanent.catch_up(edit self, answer: CatchUp) fails CatchUpError {
  answer.deliver(:permanent(@name), edit @state, edit @peers)
}

// Returns a request for the replica of that id to answer. It needs no save.
pub fn Device.request(self, sender: ReplicaId) -> Request {
  Request { asker: :device(@id), sender, since: @peers.heard_until(sender) }
}

// Saves this device, and returns what the asker lacks of all that it has heard.
pub fn Device.answer<E>(self, request: Request, save: fn(Device) fails E) -> CatchUp
    fails CatchUpError | E {
  check_address(request.sender, :device(@id))
  call_save(self, save)
  request.answer(@state, @peers)
}

// Takes the answer to any of this device's requests, which has the effect of the sender's update.
pub fn Device.catch_up(edit self, answer: CatchUp) fails CatchUpError {
  answer.deliver(:device(@id), edit @state, edit @peers)
}

// Like `hand_off`, for the permanent replica that made this request. If that refuses the offer,
// answer a fresh request, or use `hand_off`.
pub fn Device.hand_off_short<E>(edit self, request: Request, save: fn(Device) fails E) -> ShortOffer
    fails CatchUpError | HandoffError | E {
  check_address(request.sender, :device(@id))
  :permanent(recipient) = request.asker else fail CatchUpError.asker_is_a_device
  @stage.choose(recipient)
  call_save(self, save)
  ShortOffer { device: @id, recipient, news: @peers.news_for(@state, request.asker, request.since) }
}

// Like `accept`, but it refuses an offer that leaves out anything that this replica may lack. Once
// it has the device's tally, it just saves and returns another receipt.
pub fn Permanent.accept_short<E>(
  edit self,
  offer: ShortOffer,
  save: fn(Permanent) fails E,
) -> Receipt fails CatchUpError | HandoffError | E {
  if offer.recipient != @name { fail HandoffError.offer_is_for(offer.recipient) }
  if not @state.has_departed(:device(offer.device)) {
    if not @peers.can_take(:device(offer.device), offer.news) { fail CatchUpError.ask_again }
    @take_over(offer.device, offer.news.state)
  }

  call_save(self, save)
  Receipt { device: offer.device, keeper: @name }
}

fn Request.answer(self, state: State, peers: Peers) -> CatchUp {
  CatchUp { asker: @asker, sender: @sender, news: peers.news_for(state, @asker, @since) }
}

fn CatchUp.deliver(self, taker: ReplicaId, edit state: State, edit peers: Peers)
    fails CatchUpError {
  check_address(@asker, taker)
  if not peers.can_take(@sender, @news) { fail CatchUpError.ask_again }
  peers.take_news(edit state, @sender, @news)
}
