// News has the effect of the whole state that it's from, at a replica that has all that it leaves
// out. It may leave out a key's roster, so that takes the history too.

part of history

// The taker, once it has merged the news, is explained as if it had merged the whole state. It has
// the same entries too.
pub proof fn explains_news(
  history: History,
  heard: Twin,
  taker: Twin,
  sender: Twin,
  news: News,
  wanted: Wanted,
  whole: State,
) {
  require history.is_sound() and history.explains(taker) and history.explains(sender)
  require news.is_from(sender.state, wanted)
    and taker.state.has_all_but(sender.state, wanted, history.key)
  require heard.state.is_merge_of(taker.state, news.state)
    and heard.plain.is_merge_of(taker.plain, sender.plain)
  require whole.is_merge_of(taker.state, sender.state)
  claim history.explains(heard) and heard.state.has_same_totals(whole, history.key)
  claim every replica: ReplicaId {
    not history.is_current(sender, replica) or history.is_current(heard, replica)
  }

  (key, merged) = (history.key, Twin { ..heard, state: whole })
  explains_merge(history, merged, taker, sender)
  news_is_whole(heard.state, whole, taker.state, sender.state, news, wanted, key)
  same_halves(history, history.counted(heard), history.counted(merged))
  if every replica: ReplicaId {
    heard.state.cleared(key, replica) == whole.cleared(key, replica)
  } {
    same_halves(history, history.cleared(heard), history.cleared(merged))
  } else {
    roster_adds_nothing(
      history,
      history.cleared(merged),
      history.cleared(taker),
      history.cleared(sender),
    )
    same_halves(history, history.cleared(heard), history.cleared(taker))
  }
}

// A catch-up may go on to give the closed keys the latest roster, which changes no entry.
pub proof fn explains_catch_up(
  history: History,
  after: Twin,
  taker: Twin,
  sender: Twin,
  news: News,
  wanted: Wanted,
  whole: State,
) {
  require history.is_sound() and history.explains(taker) and history.explains(sender)
  require news.is_from(sender.state, wanted)
    and taker.state.has_all_but(sender.state, wanted, history.key)
  require after.state.has_taken(taker.state, news)
    and after.plain.is_merge_of(taker.plain, sender.plain)
  require whole.is_merge_of(taker.state, sender.state)
  claim history.explains(after) and after.state.has_same_totals(whole, history.key)
  claim every replica: ReplicaId {
    not history.is_current(taker, replica) or history.is_current(after, replica)
  }

  explains_merge(history, Twin { ..after, state: whole }, taker, sender)
  prove every heard: State {
    if heard.is_merge_of(taker.state, news.state)
        and after.state.is_after_changing_only_rosters(heard) {
      history.explains(after) and after.state.has_same_totals(whole, history.key)
    }
  } by {
    explains_news(history, Twin { ..after, state: heard }, taker, sender, news, wanted, whole)
    explains_forgetting(history, after, Twin { ..after, state: heard })
  }
}

// A short offer is accepted as a whole one would be, if that had all that the hub has then heard.
pub proof fn explains_short_accept(
  later: History,
  after: Twin,
  history: History,
  before: Twin,
  heard: Twin,
  news: News,
  device: DeviceId,
  heir: Text,
) {
  require history.is_sound() and history.explains(before) and history.explains(heard)
  require history.is_current(before, :permanent(heir))
    and history.is_current(heard, :device(device))
  require not history.has_given(:device(device)) and later.has_noted(history, device, heir)
  require heard.state.is_merge_of(before.state, news.state) and identical(after.plain, heard.plain)
  require heard.plain.is_merge_of(before.plain, heard.plain)
  require after.state.is_after_accepting(before.state, news.state, device, heir)
  claim later.is_sound() and later.explains(after) and later.extends(history)
  claim later.is_current(after, :permanent(heir))

  prove every state: State {
    not state.is_merge_of(before.state, news.state) or state.is_merge_of(before.state, heard.state)
  }

  explains_accept(later, after, history, before, heard, device, heir)
}

// What's cleared only differs if the news had no reset, and the taker has all of those entries.
proof fn news_is_whole(
  heard: State,
  whole: State,
  taker: State,
  sender: State,
  news: News,
  wanted: Wanted,
  key: Text,
) {
  require news.is_from(sender, wanted) and taker.has_all_but(sender, wanted, key)
  require heard.is_merge_of(taker, news.state) and whole.is_merge_of(taker, sender)
  claim every replica: ReplicaId { heard.counted(key, replica) == whole.counted(key, replica) }
  claim (every replica: ReplicaId { heard.cleared(key, replica) == whole.cleared(key, replica) })
    or every replica: ReplicaId {
      heard.cleared(key, replica) == taker.cleared(key, replica)
        and taker.cleared(key, replica).has(sender.cleared(key, replica).totals)
    }
}

// If one half has all of another's entries, then the other's roster only adds devices that never
// changed this key. Else the merge would have lost their tallies.
proof fn roster_adds_nothing(history: History, merged: Half, ours: Half, theirs: Half) {
  require history.is_sound() and history.explains_half(merged) and history.explains_half(ours)
  require merged.plain.is_merge_of(ours.plain, theirs.plain)
  require every replica: ReplicaId {
    merged.of(replica) == ours.of(replica).newer(theirs.of(replica))
      and ours.of(replica).has(theirs.of(replica).totals)
  }

  claim every replica: ReplicaId {
    merged.plain.of(replica) == ours.plain.of(replica)
      and merged.of(replica).totals == ours.of(replica).totals
  }

  has_plain_gross(history, merged)
  has_plain_gross(history, ours)
  tallies.gross_grows(ours.tallies(), merged.tallies())
  tallies.gross_grows(merged.plain, ours.plain)
}

// A replica that has the entries of a sender's later state has those of an earlier one too, even
// the ones that were dropped in between. `whole` is what merging the later one would give.
pub proof fn has_earlier_entries(
  history: History,
  taker: Twin,
  later: Twin,
  earlier: Twin,
  whole: Twin,
) {
  require history.is_sound()
    and history.explains(taker)
    and history.explains(later)
    and history.explains(earlier)
  require taker.state.has_entries_of(later.state, history.key)
    and later.state.has_heard(earlier.state)
  require whole.state.is_merge_of(taker.state, later.state)
    and whole.plain.is_merge_of(taker.plain, later.plain)
  claim taker.state.has_entries_of(earlier.state, history.key)

  (merged, ours, was) = (history.cleared(whole), history.cleared(taker), history.cleared(earlier))
  explains_merge(history, whole, taker, later)
  roster_adds_nothing(history, merged, ours, history.cleared(later))
  prove every replica: ReplicaId { ours.of(replica).has(was.of(replica).totals) } by {
    has_final_tally(history, ours, merged, was, replica)
  }
}

proof fn has_final_tally(
  history: History,
  ours: Half,
  merged: Half,
  was: Half,
  replica: ReplicaId,
) {
  require history.is_sound()
    and history.explains_half(ours)
    and history.explains_half(merged)
    and history.explains_half(was)
  require ours.plain.of(replica) == merged.plain.of(replica)
  claim if merged.of(replica).has_left { ours.of(replica).has(was.of(replica).totals) }

  prove history.explains_entry(ours, replica)
    and history.explains_entry(merged, replica)
    and history.explains_entry(was, replica)
}
