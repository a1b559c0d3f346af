// The work that a call does grows with the size of the state, and no faster. In a test, a limit on
// CPU time counts calls and loop passes, so these don't depend on the machine.

import bytes
import counters { Device, Permanent, Update }
import sim
import tasks
import ./helpers { Departures, bill, decoded, hand_off, new_device, reads, tell }
import ./histories { hub_that_billed_kiosks }
import ./wire

fn see_one_leave(edit hub: Permanent, serial: Int, kind: Departures) {
  var device = new_device(edit hub, "{hub.name} kiosk {serial}", kind)
  hand_off(edit device, edit hub)
}

// Returns a hub that has reset each of its keys, since it saw those devices leave.
fn hub_with(name: Str, keys: Size, departures: Size, kind: Departures) -> Permanent {
  var hub = Permanent(name)
  for at in 0..departures { see_one_leave(edit hub, at, kind) }
  for at in 0..keys {
    hub.add("key {at}", 1)
    hub.reset("key {at}")
  }

  hub
}

test "two hubs that have reset the same keys can merge" {
  east = hub_with("east", 1000, 500, :unenrolled).share(_ => {})
  west = hub_with("west", 1000, 500, :unenrolled).share(_ => {})

  // Each update is under 100 kB.
  open_keys = tasks.isolated(limits: tasks.Limits { memory: 10_000_000 }, () => {
    var hub = Permanent("north")
    hub.merge(east)
    hub.merge(west)
    hub.keys()
  })

  expect open_keys.is_empty()
}

type Call =
  | save
  | merge_news
  | merge_repeat
  | reset_all
  | add_to_all
  | enroll
  | accept
  | catch_up
  | answer

fn run(call: Call, edit hub: Permanent, keys: Size, news: Update) {
  match call {
    :save => _ = bytes.encode(hub)
    :merge_news => hub.merge(news)
    :merge_repeat => hub.merge(hub.share(_ => {}))
    :reset_all => for at in 0..keys { hub.reset("key {at}") }
    :add_to_all => for at in 0..keys { hub.add("key {at}", 1) }
    :enroll => _ = hub.enroll(_ => {})
    :accept => {
      var phone = hub.enroll(_ => {})
      phone.add("poll", 1)
      phone.reset("poll")
      phone.merge(news)
      phone.confirm(hub.accept(phone.hand_off(hub.name, _ => {}), _ => {}))
    }
    :catch_up => {
      var other = Permanent("west")
      other.merge(news)
      hub.catch_up(other.answer(hub.request(:permanent("west")), _ => {}))
    }
    :answer =>
      _ = bytes.encode(hub.answer(Permanent("north").request(:permanent(hub.name)), _ => {}))
  }
}

// Restarts a hub and makes one call, within the limits. Returns how many keys then aren't 0.
fn open_keys_after(
  call: Call,
  saved: List<u8>,
  keys: Size,
  news: Update,
  limits: tasks.Limits,
) -> Int {
  tasks.isolated(limits, () => {
    var hub = decoded<Permanent>(saved)
    run(call, edit hub, keys, news)
    hub.keys().size
  })
}

test "a restart and any call take time and memory in proportion to the saved bytes" {
  (keys, departures) = each((1000, 1), (1, 500), (1000, 500))
  kind = each(Departures.all)
  saved = bytes.encode(hub_with("east", keys, departures, kind))
  news = hub_with("west", keys, departures, kind).share(_ => {})
  for call in Call.all {
    limits = tasks.Limits { cpu: :total(1us * saved.size / 4), memory: 150 * saved.size }
    expect open_keys_after(call, saved, keys, news, limits)
      == if call is :add_to_all { keys } else { 0 }
  }
}

// Returns a hub that reset one of these keys after each departure, and went on using it. So each
// key has departed ids of its own.
fn hub_with_staggered_resets(name: Str, keys: [Int], kind: Departures) -> Permanent {
  var hub = Permanent(name)
  for at in keys {
    see_one_leave(edit hub, at, kind)
    hub.add("key {at}", 1)
    bill(edit hub, "key {at}")
  }

  hub
}

test "two hubs that reset the same keys in opposite orders merge as fast as in the same order" {
  keys = List.filled_by(300, at => at)
  east = hub_with_staggered_resets("east", keys, :unenrolled).share(_ => {})
  west = hub_with_staggered_resets("west", each(keys, keys.reversed()), :unenrolled).share(_ => {})
  open_keys = tasks.isolated(limits: tasks.Limits { cpu: :total(40ms) }, () => {
    var hub = Permanent("north")
    hub.merge(east)
    hub.merge(west)
    hub.keys().size
  })

  expect open_keys == keys.size
}

test "no call slows down where each key has ids of its own, however alike those are" {
  set_time_limit(120s)
  keys = List.filled_by(300, at => at)
  order = each(keys, keys.reversed(), keys.map(at => at * 149 % keys.size))
  kind = each(Departures.all)
  var east = hub_with_staggered_resets("east", keys, kind)
  news = hub_with_staggered_resets("west", order, kind).share(_ => {})
  east.merge(news)
  saved = bytes.encode(east)

  // In memory, each key's ids are whole.
  whole_size = wire.in_earlier_format(saved).size
  for call in Call.all {
    limits = tasks.Limits { cpu: :total(1us * whole_size / 5), memory: 150 * whole_size }
    expect open_keys_after(call, saved, keys.size, news, limits)
      == if call is :reset_all { 0 } else { keys.size }
  }
}

// A call that names one key, or whose message has just that one.
type SmallCall = add | reset | share | merge | accept | catch_up | accept_short

fn run_small(call: SmallCall, edit hub: Permanent, key: Str, serial: Int) {
  var kiosk = Device.unenrolled("late kiosk {serial}")
  kiosk.add(key, 1)
  match call {
    :add => hub.add(key, 1)
    :reset => hub.reset(key)
    :share => _ = hub.share(_ => {})
    :merge => hub.merge(kiosk.share(_ => {}))
    :accept => _ = hub.accept(kiosk.hand_off(hub.name, _ => {}), _ => {})
    :catch_up => hub.catch_up(kiosk.answer(hub.request(:device(kiosk.id)), _ => {}))
    :accept_short =>
      _ = hub.accept_short(kiosk.hand_off_short(hub.request(:device(kiosk.id)), _ => {}), _ => {})
  }
}

test "a call about one key takes time for the keys plus the departures, and not their product" {
  keys = List.filled_by(each(100, 400), at => at)
  news = hub_with_staggered_resets("east", keys, each(Departures.all)).share(_ => {})
  for call in SmallCall.all {
    // There are as many calls as keys, so that they outweigh hearing the news.
    limits = tasks.Limits { cpu: :total(2us * keys.size * keys.size) }
    open_keys = tasks.isolated(limits, () => {
      var hub = Permanent("north")
      hub.merge(news)
      for at in keys { run_small(call, edit hub, "key {at}", at) }
      hub.keys().size
    })

    expect open_keys == if call is :reset { 0 } else { keys.size }
  }
}

test "two years of offers with one key each are accepted quickly" {
  days = 730
  limits = tasks.Limits { cpu: :total(200ms) }
  expect tasks.isolated(limits, () => reads(hub_that_billed_kiosks(days), days, 1))
}

// Returns a hub whose departed ids don't make a chain, so that it keeps each set of them whole.
fn hub_that_heard_from_another() -> Permanent {
  var hub = hub_with("east", 1, 1, :unenrolled)
  tell(hub_with("west", 1, 1, :unenrolled), edit hub)
  hub
}

test "a hub doesn't hold on to the departed ids that no key has any more" {
  is_whole = each(false, true)
  expect tasks.isolated(limits: tasks.Limits { memory: 2_000_000 }, () => {
    var hub = if is_whole { hub_that_heard_from_another() } else { Permanent("east") }
    for serial in 1..=1000 { see_one_leave(edit hub, serial, :unenrolled) }
    hub.add("key", 1)
    hub.reset("key")
    hub.keys().is_empty()
  })
}

// If this fails, the test above may no longer notice whole sets that are never dropped.
test "those whole sets take over 40 MB, if keys do hold on to them" {
  sim.allow_panics(1)
  expect tasks.isolated(limits: tasks.Limits { memory: 40_000_000 }, () => {
    var hub = hub_that_heard_from_another()
    for serial in 1..=1000 {
      see_one_leave(edit hub, serial, :unenrolled)
      hub.add("key {serial}", 1)
      bill(edit hub, "key {serial}")
    }
  }) fails tasks.StopReport { reason: :memory, .. }
}

test "a hub's calls take no time for the devices that it has caught up from" {
  call = each(SmallCall.all)

  // Visiting each device in each call would take over ten times this.
  expect tasks.isolated(limits: tasks.Limits { cpu: :total(20ms) }, () => {
    var hub = Permanent("hub")
    for _ in 0..3000 {
      phone = hub.enroll(_ => {})
      hub.catch_up(phone.answer(hub.request(:device(phone.id)), _ => {}))
    }

    for at in 0..3000 { run_small(call, edit hub, "votes", 0) }
    true
  })
}
