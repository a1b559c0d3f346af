// Why a catch-up leaves out nothing that its taker lacks. This follows any two replicas, a sender
// and a taker, through their calls, saves and restarts, for one key, which is any key. Each lemma
// is one step, and asks only what the calls in counters.stet claim. Only the proofs use this.

import ./ids { ReplicaId }
import ./peers { Side }
import ./stamps { PeerNumber, Version, Wanted, no_peer }
import ./state { News, State }
import ./tallies { Tallies, totals_of }

// `latest` is the position in `answered` of the newest answer that it has taken.
pub spec data Taker { side: Side, latest: Int = 0 }

// A request. `since` is where the answer at the position `latest` ended, unless it's 0.
pub spec data Asked { since: Version, latest: Int }

// An answer that had nothing to tell, and the sender as it then was, which a crash may undo.
pub spec data Unsaved { request: Asked, sender: Side }

pub spec data Link {
  key: Text,
  sender_id: ReplicaId,
  taker_id: ReplicaId,
  sender: Side,
  saved_sender: Side,
  taker: Taker,
  saved_taker: Taker,
  // The sender as it was at each answer that it saved for, and what the taker has sent back. Any of
  // these may arrive at any time, and may answer any request, even one from before a restart.
  answered: List<Side> = [],
  sent_back: List<State> = [],
  // So may the taker's requests, and the sender's other answers.
  asked: List<Asked> = [],
  unsaved: List<Unsaved> = [],
}

pub spec fn Link.is_sound(self) -> Bool {
  descends(@sender.state, @saved_sender.state, @key)
    and @taker.side.state.has_heard(@saved_taker.side.state)
    and (every state in @sent_back { @saved_taker.side.state.has_heard(state) })
    and @fits_sender(@sender)
    and @fits_sender(@saved_sender)
    and @fits_taker(@taker)
    and @fits_taker(@saved_taker)
    and (every request in @asked { @fits_request(request) })
    and (every answer in @unsaved { @fits_unsaved(answer) })
    and every later in 0..@answered.size {
      @has_saved_own(@answered[later])
        and descends(@saved_sender.state, @answered[later].state, @key)
        and every earlier in 0..=later {
          descends(@answered[later].state, @answered[earlier].state, @key)
        }
    }
}

spec fn Link.fits_sender(self, sender: Side) -> Bool {
  numbers_are_used_once(sender, @taker_id, @key) and @has_saved_own(sender)
}

// The taker's disk has all that the sender says came from it.
spec fn Link.has_saved_own(self, sender: Side) -> Bool {
  has_own(@saved_taker.side.state, sender, @taker_id, @key)
}

spec fn has_own(taker: State, sender: Side, taker_id: ReplicaId, key: Text) -> Bool {
  taker.has_all_but(sender.state, Wanted { since: 0, asker: sender.peers.number_of(taker_id) }, key)
}

// The taker has all of the answer that its record says it has heard up to.
spec fn Link.fits_taker(self, taker: Taker) -> Bool {
  until = taker.side.peers.heard_until(@sender_id)
  until == 0
    or (0 <= taker.latest < @answered.size
      and until == @answered[taker.latest].state.next_version
      and taker.side.state.has_entries_of(@answered[taker.latest].state, @key))
}

spec fn Link.fits_request(self, request: Asked) -> Bool {
  request.since == 0
    or (0 <= request.latest < @answered.size
      and request.since == @answered[request.latest].state.next_version)
}

spec fn Link.fits_unsaved(self, answer: Unsaved) -> Bool {
  request = answer.request
  @fits_request(request)
    and @has_saved_own(answer.sender)
    and (request.since == 0 or descends(answer.sender.state, @answered[request.latest].state, @key))
}

// No stamp or peer has a number that's yet to be given out, and no other peer has the taker's.
pub spec fn numbers_are_used_once(sender: Side, taker_id: ReplicaId, key: Text) -> Bool {
  (state, peers) = (sender.state, sender.peers)
  has_early_sources(state, key) and every replica: ReplicaId {
    peers.number_of(replica) < state.next_version
      and (replica == taker_id
        or peers.number_of(taker_id) == no_peer
        or peers.number_of(replica) != peers.number_of(taker_id))
  }
}

pub spec fn has_early_sources(state: State, key: Text) -> Bool {
  state.departed_stamp.source < state.next_version and every replica: ReplicaId {
    has_early_source(state.all_counted(key), replica, state.next_version)
      and has_early_source(state.all_cleared(key), replica, state.next_version)
  }
}

spec fn has_early_source(tallies: Tallies, replica: ReplicaId, next: Version) -> Bool {
  tallies.of(replica) == totals_of(0) or tallies.stamp_of(replica).source < next
}

// A replica's later state has forgotten nothing, and all that's new in it has a new version.
pub spec fn descends(later: State, earlier: State, key: Text) -> Bool {
  next = earlier.next_version
  later.has_heard(earlier) and later.next_version >= next and every replica: ReplicaId {
    (later.departed_stamp.version >= next
        or (later.departed_stamp == earlier.departed_stamp
          and later.has_left(replica) == earlier.has_left(replica)))
      and is_new_or_same(later.all_counted(key), earlier.all_counted(key), replica, next)
      and is_new_or_same(later.all_cleared(key), earlier.all_cleared(key), replica, next)
  }
}

spec fn is_new_or_same(
  later: Tallies,
  earlier: Tallies,
  replica: ReplicaId,
  next: Version,
) -> Bool {
  later.of(replica) == totals_of(0)
    or later.stamp_of(replica).version >= next
    or (later.of(replica) == earlier.of(replica)
      and later.stamp_of(replica) == earlier.stamp_of(replica))
}

// Whatever an answer that the taker doesn't refuse has left out, the taker has. Or else it has
// taken a newer answer, whose sender had heard all of this one.
pub proof fn nothing_is_missed(link: Link, at: Int, since: Version) {
  require link.is_sound() and 0 <= at < link.answered.size
  require since <= link.taker.side.peers.heard_until(link.sender_id)

  spec (taker, sender, latest) = (link.taker.side.state, link.answered[at], link.taker.latest)
  claim if since == 0 or at >= latest {
    taker.has_all_but(
      sender.state,
      Wanted { since, asker: sender.peers.number_of(link.taker_id) },
      link.key,
    )
  } else {
    latest < link.answered.size
      and taker.has_entries_of(link.answered[latest].state, link.key)
      and link.answered[latest].state.has_heard(sender.state)
  }
}

// The same goes for an answer that wasn't saved, even if the sender has since crashed. If it's been
// overtaken, the taker only needs the entries of the saved answer that its request followed.
pub proof fn nothing_unsaved_is_missed(link: Link, at: Int) {
  require link.is_sound() and 0 <= at < link.unsaved.size
  require link.unsaved[at].request.since <= link.taker.side.peers.heard_until(link.sender_id)

  spec (taker, latest) = (link.taker.side.state, link.taker.latest)
  spec (request, sender) = (link.unsaved[at].request, link.unsaved[at].sender)
  spec wanted = Wanted { since: request.since, asker: sender.peers.number_of(link.taker_id) }
  claim if request.since == 0 or request.latest >= latest {
    taker.has_all_but(sender.state, wanted, link.key)
  } else {
    followed = link.answered[request.latest].state
    latest < link.answered.size
      and taker.has_entries_of(link.answered[latest].state, link.key)
      and link.answered[latest].state.has_heard(followed)
      and if taker.has_entries_of(followed, link.key) {
        taker.has_all_but(sender.state, wanted, link.key)
      }
  }

  still_has_all(taker, link.saved_taker.side.state, sender, link.taker_id, link.key)
  if request.since > 0 {
    followed = link.answered[request.latest].state
    has_older(taker, sender.state, followed, wanted, link.key)
    if request.latest >= latest {
      descends_twice(sender.state, followed, link.answered[latest].state, link.key)
    }
  }
}

// A link starts when neither replica has a record of the other, or when one enrolls the other.

pub proof fn new_replica_fits(side: Side, taker_id: ReplicaId, key: Text) {
  require side.is_new() or any hub: ReplicaId {
    any state: State { side.is_enrolled_by(hub, state) }
  }

  claim numbers_are_used_once(side, taker_id, key) and descends(side.state, side.state, key)
}

pub proof fn strangers_start(link: Link) {
  require link.answered.is_empty() and link.is_quiet()
  require descends(link.sender.state, link.saved_sender.state, link.key)
  require link.taker.side.state.has_heard(link.saved_taker.side.state)
  require every side in [link.sender, link.saved_sender] {
    numbers_are_used_once(side, link.taker_id, link.key) and not side.peers.has(link.taker_id)
  }

  require not link.taker.side.peers.has(link.sender_id)
    and not link.saved_taker.side.peers.has(link.sender_id)
  claim link.is_sound()
}

spec fn Link.is_just_saved(self) -> Bool {
  identical(@saved_sender, @sender) and identical(@saved_taker, @taker) and @is_quiet()
}

spec fn Link.is_quiet(self) -> Bool {
  @sent_back.is_empty() and @asked.is_empty() and @unsaved.is_empty()
}

pub proof fn sender_enrolls(link: Link) {
  require link.is_just_saved()
    and identical(link.answered, [link.sender])
    and link.taker.latest == 0
  require numbers_are_used_once(link.sender, link.taker_id, link.key)
    and not link.sender.peers.has(link.taker_id)
  require link.taker.side.is_enrolled_by(link.sender_id, link.sender.state)
  claim link.is_sound()
}

pub proof fn taker_enrolls(link: Link) {
  require link.is_just_saved() and link.answered.is_empty()
  require not link.taker.side.peers.has(link.sender_id)
  require link.sender.is_enrolled_by(link.taker_id, link.taker.side.state)
  claim link.is_sound()
}

// These are the sender's steps.

pub proof fn sender_changes(link: Link, sender: Side) {
  require link.is_sound() and sender.is_after_change(link.sender)
  claim Link { ..link, sender }.is_sound()

  (now, was) = (sender.state, link.sender.state)
  still_descends(now, was, link.saved_sender.state, no_peer, was, link.key)
  sources_stay_early(now, was, no_peer, was, link.key)
  still_has_own(
    link.saved_taker.side.state, sender, link.sender, no_peer, was, link.taker_id, link.key,
  )
}

pub proof fn sender_catches_up(link: Link, sender: Side, from: ReplicaId, news: News) {
  require link.is_sound() and sender.is_after_news(link.sender, from, news)
  require from != link.taker_id
    or news.tells_nothing()
    or any state in link.sent_back { state.has_heard(news.state) }
  claim Link { ..link, sender }.is_sound()

  (now, was, peers) = (sender.state, link.sender.state, link.sender.peers)
  source = if peers.has(from) { peers.number_of(from) } else { was.next_version }
  still_descends(now, was, link.saved_sender.state, source, news.state, link.key)
  sources_stay_early(now, was, source, news.state, link.key)
  still_has_own(
    link.saved_taker.side.state, sender, link.sender, source, news.state, link.taker_id, link.key,
  )
}

pub proof fn sender_saves(link: Link) {
  require link.is_sound()
  claim Link { ..link, saved_sender: link.sender }.is_sound()

  prove every side in link.answered { descends(link.sender.state, side.state, link.key) } by {
    descends_twice(link.sender.state, link.saved_sender.state, side.state, link.key)
  }
}

pub proof fn sender_restarts(link: Link) {
  require link.is_sound()
  claim Link { ..link, sender: link.saved_sender }.is_sound()
}

pub proof fn sender_answers(link: Link) {
  require link.is_sound() and identical(link.saved_sender, link.sender)
  claim Link { ..link, answered: link.answered + [link.sender] }.is_sound()
}

pub proof fn sender_answers_unsaved(link: Link, request: Asked) {
  require link.is_sound() and link.asked.has(request)
  claim Link {
    ..link,
    unsaved: link.unsaved + [Unsaved { request, sender: link.sender }],
  }.is_sound()

  if request.since > 0 {
    followed = link.answered[request.latest].state
    descends_twice(link.sender.state, link.saved_sender.state, followed, link.key)
  }
}

// And these are the taker's.

pub proof fn taker_asks(link: Link) {
  require link.is_sound()

  spec since = link.taker.side.peers.heard_until(link.sender_id)
  claim Link { ..link, asked: link.asked + [Asked { since, latest: link.taker.latest }] }.is_sound()
}

pub proof fn taker_changes(link: Link, side: Side) {
  require link.is_sound()
  require side.is_after_change(link.taker.side) or any from: ReplicaId {
    any news: News {
      from != link.sender_id and side.is_after_news(link.taker.side, from, news)
    }
  }

  claim Link { ..link, taker: Taker { ..link.taker, side } }.is_sound()
}

pub proof fn taker_catches_up(link: Link, side: Side, at: Int, news: News) {
  require link.is_sound() and 0 <= at < link.answered.size
  require news.is_from(link.answered[at].state, Wanted {
    since: news.since,
    asker: link.answered[at].peers.number_of(link.taker_id),
  })

  require news.since <= link.taker.side.peers.heard_until(link.sender_id)
  require side.is_after_news(link.taker.side, link.sender_id, news)

  spec is_newer = news.until > link.taker.side.peers.heard_until(link.sender_id)
  claim Link {
    ..link,
    taker: Taker { side, latest: if is_newer { at } else { link.taker.latest } },
  }.is_sound()

  nothing_is_missed(link, at, news.since)
  if is_newer {
    sender = link.answered[at]
    wanted = Wanted { since: news.since, asker: sender.peers.number_of(link.taker_id) }
    news_fills_in(side.state, link.taker.side.state, sender.state, wanted, news, link.key)
  } else if link.taker.side.peers.heard_until(link.sender_id) > 0 {
    still_has_entries(
      side.state,
      link.taker.side.state,
      link.answered[link.taker.latest].state,
      link.key,
    )
  }
}

pub proof fn taker_hears_nothing(link: Link, side: Side, news: News) {
  require link.is_sound() and news.tells_nothing()
  require news.since <= link.taker.side.peers.heard_until(link.sender_id)
  require side.is_after_news(link.taker.side, link.sender_id, news)
  claim Link { ..link, taker: Taker { ..link.taker, side } }.is_sound()
}

pub proof fn taker_saves(link: Link) {
  require link.is_sound()
  claim Link { ..link, saved_taker: link.taker }.is_sound()
}

pub proof fn taker_restarts(link: Link) {
  require link.is_sound()
  claim Link { ..link, taker: link.saved_taker }.is_sound()
}

pub proof fn taker_answers(link: Link) {
  require link.is_sound() and identical(link.saved_taker, link.taker)
  claim Link { ..link, sent_back: link.sent_back + [link.taker.side.state] }.is_sound()
}

proof fn descends_twice(last: State, middle: State, first: State, key: Text) {
  require descends(last, middle, key) and descends(middle, first, key)
  claim descends(last, first, key)
}

proof fn still_descends(
  now: State,
  was: State,
  saved: State,
  source: PeerNumber,
  told: State,
  key: Text,
) {
  require now.has_heard(was) and now.follows(was, source, told) and descends(was, saved, key)
  claim descends(now, saved, key)

  descends_twice(now, was, saved, key)
}

proof fn sources_stay_early(now: State, was: State, source: PeerNumber, told: State, key: Text) {
  require now.follows(was, source, told)
    and has_early_sources(was, key)
    and source < now.next_version
  claim has_early_sources(now, key)
}

proof fn still_has_own(
  taker: State,
  now: Side,
  was: Side,
  source: PeerNumber,
  told: State,
  taker_id: ReplicaId,
  key: Text,
) {
  require has_own(taker, was, taker_id, key) and has_early_sources(was.state, key)
  require now.state.follows(was.state, source, told)

  // The taker's number is as it was, or has been dropped, or is new.
  spec number = now.peers.number_of(taker_id)

  require number == was.peers.number_of(taker_id)
    or number == no_peer
    or number == was.state.next_version
  require number == no_peer or source != number or taker.has_heard(told)

  claim has_own(taker, now, taker_id, key)
}

proof fn still_has_all(now: State, was: State, sender: Side, taker_id: ReplicaId, key: Text) {
  require now.has_heard(was) and has_own(was, sender, taker_id, key)
  claim has_own(now, sender, taker_id, key)
}

// An entry that's older than the request is as it was in an earlier state of the sender's.
proof fn has_older(taker: State, sender: State, earlier: State, wanted: Wanted, key: Text) {
  require descends(sender, earlier, key) and wanted.since <= earlier.next_version
  require taker.has_all_but(sender, Wanted { ..wanted, since: 0 }, key)
  claim if taker.has_entries_of(earlier, key) { taker.has_all_but(sender, wanted, key) }
}

proof fn still_has_entries(now: State, was: State, sender: State, key: Text) {
  require now.has_heard(was) and was.has_entries_of(sender, key)
  claim now.has_entries_of(sender, key)
}

proof fn news_fills_in(
  now: State,
  was: State,
  sender: State,
  wanted: Wanted,
  news: News,
  key: Text,
) {
  require was.has_all_but(sender, wanted, key) and news.is_from(sender, wanted)
  require now.has_heard(was) and now.has_heard(news.state)
  claim now.has_entries_of(sender, key)

  prove every replica: ReplicaId {
    now.counted(key, replica).covers(sender.counted(key, replica))
  }
}
