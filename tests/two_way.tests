// README.md's two-way exchange, between replicas that may crash.

import bytes
import counters { Device, Permanent }
import ./exchange { read_back }

type Disk { contents: List<u8> = [], saves: Int = 0 }

fn Disk.save<T: bytes.Bytes<bytes.Anywhere>>(edit self, replica: T) {
  @contents = bytes.encode(replica)
  @saves += 1
}

fn Disk.open<T: bytes.Bytes<bytes.Anywhere> + Owned>(self) -> T {
  bytes.try_decode<T>(@contents) else panic("a replica was saved")
}

type Pair { hub: Permanent, phone: Device, hub_disk: Disk, phone_disk: Disk }

fn Pair.new() -> Pair {
  var hub = Permanent("H"), hub_disk = Disk {}, phone_disk = Disk {}
  phone = hub.enroll(saved => hub_disk.save(saved))
  phone_disk.save(phone)
  Pair { hub, phone, hub_disk, phone_disk }
}

fn Pair.sync(edit self) {
  to_hub = @phone.answer(@hub.request(:device(@phone.id)), saved => @phone_disk.save(saved))
  @hub.catch_up(read_back(to_hub))
  to_phone = @hub.answer(@phone.request(:permanent("H")), saved => @hub_disk.save(saved))
  @phone.catch_up(read_back(to_phone))
}

test "a hub that restarts still has what a phone told it" {
  var pair = Pair.new()
  for _ in 0..100 {
    pair.phone.add("x", 1)
    pair.sync()
  }

  expect pair.hub_disk.open<Permanent>().value("x") == 100
}
