// Catching up, in which one replica asks another for just what it lacks.

part of counters

// One replica's request to hear what it lacks of another's state.
pub type Request {
  pub readonly asker: ReplicaId,
  pub readonly sender: ReplicaId,
  internal readonly since: Version,
}

// The answer to a request. Only its asker can take it.
pub type CatchUp {
  pub readonly asker: ReplicaId,
  pub readonly sender: ReplicaId,
  internal readonly news: News,
}

// An offer that has only what its recipient lacks.
pub type ShortOffer {
  pub readonly device: DeviceId,
  pub readonly recipient: Text,
  internal readonly news: News,
}

pub Request is Bytes
pub CatchUp is Bytes
pub ShortOffer is Bytes

// `ask_again` means that the answer to a fresh request will be taken.
pub type CatchUpError = meant_for(ReplicaId) | ask_again | asker_is_a_device

CatchUpError is Shown {
  fn text(self) -> Text {
    match self {
      :meant_for(:permanent(name)) => "the message is for another replica, {name}"
      :meant_for(:device(id)) =>
        "the message is for another replica, device {id.number} of {id.issuer}"
      :ask_again => "the answer leaves out more than this replica has, so make a fresh request"
      :asker_is_a_device => "only a permanent replica can be offered a tally"
    }
  }
}

fn check_address(address: ReplicaId, reached: ReplicaId) fails CatchUpError {
  if address != reached { fail CatchUpError.meant_for(address) }
}

// Returns a request for the replica of that id to answer. It needs no save.
pub fn Permanent.request(self, sender: ReplicaId) -> Request {
  claim result.asker == :permanent(@name)
    and result.sender == sender
    and result.since == @peers.heard_until(sender)

  Request { asker: :permanent(@name), sender, since: @peers.heard_until(sender) }
}

// Returns what the asker lacks of all that this replica has heard. It saves first, unless it has
// nothing to tell.
pub fn Permanent.answer<E>(self, request: Request, save: fn(Permanent) fails E) -> CatchUp
    fails CatchUpError | E {
  claim before call_save<Permanent>(saved, _) { identical(saved, self) }
  spec is_addressed = request.sender == :permanent(@name)
  claim (call_save called) == (is_addressed and @state.has_news(request.wanted(@peers)))
  claim succeeds == (if call_save called { call_save returned _ } else { is_addressed })
  claim if succeeds { (call_save called) != result.news.state.is_blank() }
  claim if succeeds {
    result.asker == request.asker
      and result.sender == request.sender
      and result.news.is_from(@state, request.wanted(@peers))
  }

  request.answer(:permanent(@name), @state, @peers, self, save)
}

// Takes the answer to any of this replica's requests, which has the effect of the sender's update.
// Returns whether it had anything to tell, even as a repeat. If so, save this replica.
pub fn Permanent.catch_up(edit self, answer: CatchUp) -> ignorable Bool fails CatchUpError {
  claim succeeds
    == (answer.asker == :permanent(@name)
      and answer.news.since <= (old @peers).heard_until(answer.sender))
  claim if succeeds {
    @side().is_after_news((old self).side(), answer.sender, answer.news)
  } else {
    identical(self, old self)
  }

  claim if succeeds { result != answer.news.state.is_blank() }

  answer.deliver(:permanent(@name), edit @state, edit @peers)
}

// Returns a request for the replica of that id to answer. It needs no save.
pub fn Device.request(self, sender: ReplicaId) -> Request {
  claim result.asker == :device(@id)
    and result.sender == sender
    and result.since == @peers.heard_until(sender)

  Request { asker: :device(@id), sender, since: @peers.heard_until(sender) }
}

// Returns what the asker lacks of all that this device has heard. It saves first, unless it has
// nothing to tell.
pub fn Device.answer<E>(self, request: Request, save: fn(Device) fails E) -> CatchUp
    fails CatchUpError | E {
  claim before call_save<Device>(saved, _) { identical(saved, self) }
  spec is_addressed = request.sender == :device(@id)
  claim (call_save called) == (is_addressed and @state.has_news(request.wanted(@peers)))
  claim succeeds == (if call_save called { call_save returned _ } else { is_addressed })
  claim if succeeds { (call_save called) != result.news.state.is_blank() }
  claim if succeeds {
    result.asker == request.asker
      and result.sender == request.sender
      and result.news.is_from(@state, request.wanted(@peers))
  }

  request.answer(:device(@id), @state, @peers, self, save)
}

// Takes the answer to any of this device's requests, which has the effect of the sender's update.
// Returns whether it had anything to tell, even as a repeat. If so, save this device.
pub fn Device.catch_up(edit self, answer: CatchUp) -> ignorable Bool fails CatchUpError {
  claim succeeds
    == (answer.asker == :device(@id)
      and answer.news.since <= (old @peers).heard_until(answer.sender))
  claim if succeeds {
    @side().is_after_news((old self).side(), answer.sender, answer.news)
  } else {
    identical(self, old self)
  }

  claim if succeeds { result != answer.news.state.is_blank() }

  answer.deliver(:device(@id), edit @state, edit @peers)
}

// Like `hand_off`, for the permanent replica that made this request. If that refuses the offer,
// answer a fresh request, or use `hand_off`.
pub fn Device.hand_off_short<E>(edit self, request: Request, save: fn(Device) fails E) -> ShortOffer
    fails CatchUpError | HandoffError | E {
  claim before call_save<Device>(saved, _) {
    request.asker is :permanent(name)
      and saved.recipient() == name
      and saved.id == old @id
      and saved.may_leave() == (old self).may_leave()
      and identical(saved.state, old @state)
      and identical(saved.peers, old @peers)
  }

  claim if request.sender == :device(@id)
      and request.asker is :permanent(name)
      and ((old self).recipient() else name) == name {
    call_save called and @recipient() == name
  } else {
    fails and identical(self, old self)
  }

  claim identical(@state, old @state)
  claim succeeds == (call_save returned _)
  claim if succeeds {
    result.device == @id
      and request.asker == :permanent(result.recipient)
      and result.news.is_from(@state, request.wanted(@peers))
  }

  check_address(request.sender, :device(@id))
  :permanent(recipient) = request.asker else fail CatchUpError.asker_is_a_device
  @stage.choose(recipient)
  call_save(self, save)
  ShortOffer { device: @id, recipient, news: request.news(@state, @peers) }
}

// Like `accept`, but it refuses an offer that leaves out anything that this replica may lack. Once
// it has the device's tally, it just saves and returns another receipt.
pub fn Permanent.accept_short<E>(
  edit self,
  offer: ShortOffer,
  save: fn(Permanent) fails E,
) -> Receipt fails CatchUpError | HandoffError | E {
  spec giver = ReplicaId.device(offer.device)

  // There's no receipt until a replica that has the tally has been saved.
  claim before call_save<Permanent>(saved, _) { saved.state.has_left(:device(offer.device)) }
  claim succeeds == (call_save returned _)
  claim if succeeds {
    (last call_save<Permanent>(saved, _) returned _ and identical(saved, self))
      and result.device == offer.device
      and result.keeper == @name
  }

  claim if offer.recipient != @name {
    fails and identical(self, old self)
  } else if (old @state).has_left(giver) {
    call_save called and identical(self, old self)
  } else if offer.news.since > (old @peers).heard_until(giver) {
    fails and identical(self, old self)
  } else {
    call_save called
      and @state.is_after_accepting(old @state, offer.news.state, offer.device, @name)
      and @state.keeps_nothing_spare(offer.device)
  }

  if offer.recipient != @name { fail HandoffError.offer_is_for(offer.recipient) }
  if not @state.has_departed(:device(offer.device)) {
    if not @peers.can_take(:device(offer.device), offer.news) { fail CatchUpError.ask_again }
    @take_over(offer.device, offer.news.state)
  }

  call_save(self, save)
  Receipt { device: offer.device, keeper: @name }
}

internal spec fn Request.wanted(self, peers: Peers) -> Wanted {
  Wanted { since: @since, asker: peers.number_of(@asker) }
}

// What the asker lacks, for a catch-up or a short offer.
fn Request.news(self, state: State, peers: Peers) -> News { peers.news_for(state, @asker, @since) }

// Answers for either kind of replica. The id, the state and the peers are that replica's.
fn Request.answer<Replica: Any, E>(
  self,
  id: ReplicaId,
  state: State,
  peers: Peers,
  replica: Replica,
  save: fn(Replica) fails E,
) -> CatchUp fails CatchUpError | E {
  check_address(@sender, id)
  news = @news(state, peers)
  if news.has_something_to_tell() { call_save(replica, save) }
  CatchUp { asker: @asker, sender: @sender, news }
}

fn CatchUp.deliver(self, taker: ReplicaId, edit state: State, edit peers: Peers) -> Bool
    fails CatchUpError {
  check_address(@asker, taker)
  if not peers.can_take(@sender, @news) { fail CatchUpError.ask_again }
  hear_news(edit state, edit peers, @sender, @news)
  @news.has_something_to_tell()
}
