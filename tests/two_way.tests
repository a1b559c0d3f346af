// README.md's two-way exchange, between replicas that may crash.

import bytes
import counters { Device, Permanent }
import ./exchange { outcome_of_catch_up }
import ./helpers { decoded, read_back }
import ./wire

type Disk { contents: List<u8> = [], saves: Int = 0 }

fn Disk.save<T: bytes.Bytes<bytes.Anywhere>>(edit self, replica: T) {
  @contents = bytes.encode(replica)
  @saves += 1
}

fn Disk.open<T: bytes.Bytes<bytes.Anywhere> + Owned>(self) -> T { decoded<T>(@contents) }

type Pair { hub: Permanent, phone: Device, hub_disk: Disk, phone_disk: Disk }

fn Pair.new() -> Pair {
  var hub = Permanent("H"), hub_disk = Disk {}, phone_disk = Disk {}
  phone = hub.enroll(saved => hub_disk.save(saved))
  phone_disk.save(phone)
  Pair { hub, phone, hub_disk, phone_disk }
}

// Returns whether the hub got a yes, and whether the phone did.
fn Pair.sync(edit self) -> ignorable (Bool, Bool) {
  to_hub = @phone.answer(@hub.request(:device(@phone.id)), saved => @phone_disk.save(saved))
  is_hub_told = @hub.catch_up(read_back(to_hub))
  if is_hub_told { @hub_disk.save(@hub) }

  to_phone = @hub.answer(@phone.request(:permanent("H")), saved => @hub_disk.save(saved))
  is_phone_told = @phone.catch_up(read_back(to_phone))
  if is_phone_told { @phone_disk.save(@phone) }
  (is_hub_told, is_phone_told)
}

test "a hub that restarts still has what a phone told it" {
  var pair = Pair.new()
  for _ in 0..100 {
    pair.phone.add("x", 1)
    expect pair.sync() == (true, false)
  }

  pair.hub = pair.hub_disk.open<Permanent>()
  expect pair.hub.value("x") == 100

  saves = pair.hub_disk.saves + pair.phone_disk.saves
  for _ in 0..100 { expect pair.sync() == (false, false) }
  expect pair.hub_disk.saves + pair.phone_disk.saves == saves

  pair.hub.add("x", 1)
  answer = pair.hub.answer(pair.phone.request(:permanent("H")), _ => {})
  for _ in 0..2 { expect pair.phone.catch_up(read_back(answer)) }
  expect pair.phone.value("x") == 101
}

test "a hub that isn't saved on a yes gets no second one, until it restarts and is told again" {
  var pair = Pair.new()
  pair.phone.add("x", 5)
  expect outcome_of_catch_up(edit pair.hub, pair.phone).is_told
  expect not outcome_of_catch_up(edit pair.hub, pair.phone).is_told

  pair.hub = pair.hub_disk.open<Permanent>()
  expect pair.hub.value("x") == 0
  expect outcome_of_catch_up(edit pair.hub, pair.phone).is_told and pair.hub.value("x") == 5
}

test "a departure gets a yes, though it changes no key" {
  var hub = Permanent("H"), ann = hub.enroll(_ => {}), bo = hub.enroll(_ => {})
  _ = hub.accept(bo.hand_off("H", _ => {}), _ => {})
  for expected in [true, false] {
    answer = read_back(hub.answer(ann.request(:permanent("H")), _ => {}))
    expect ann.catch_up(answer) == expected and ann.keys().is_empty()
  }
}

type Key = x | y
type Step = hub_adds(Key, i8) | phone_adds(Key, i8) | hub_resets(Key) | phone_resets(Key) | visitor

fn Pair.run(edit self, step: Step) {
  match step {
    :hub_adds(key, amount) => @hub.add(key.name, amount)
    :phone_adds(key, amount) => @phone.add(key.name, amount)
    :hub_resets(key) => @hub.reset(key.name)
    :phone_resets(key) => @phone.reset(key.name)
    :visitor => {
      var visitor = @hub.enroll(saved => @hub_disk.save(saved))
      _ = @hub.accept(visitor.hand_off("H", _ => {}), saved => @hub_disk.save(saved))
    }
  }
}

test "after an exchange, either disk alone has all that both knew, and an idle one saves nothing" (
  rounds: List<List<Step>>,
) {
  var pair = Pair.new()
  for steps in rounds {
    for step in steps { pair.run(step) }
    pair.sync()
    known = wire.counters_in(pair.hub.share(_ => {}))
    for saved in [
      pair.hub_disk.open<Permanent>().share(_ => {}),
      pair.phone_disk.open<Device>().share(_ => {}),
    ] {
      counters = wire.counters_in(saved)
      expect counters.size == known.size
      for key, counter in known {
        expect counters[key].counted == counter.counted
          and counters[key].cleared.tallies == counter.cleared.tallies
      }
    }

    saves = pair.hub_disk.saves + pair.phone_disk.saves
    pair.sync()
    expect pair.hub_disk.saves + pair.phone_disk.saves == saves
  }
}
