// A vote that's counted on two phones, one of which leaves. Everything runs in one process here. In
// an app, each message would cross the network as `bytes.encode(message)`.
import bytes
import counters { Device, Permanent }
import error
import io

const folder: Path = "tmp/demo"

fn save_hub(hub: Permanent) { io.save("{folder}/hub", bytes.encode(hub)) }

fn save_device(device: Device) {
  io.save("{folder}/device-{device.id.number}", bytes.encode(device))
}

// A replica has to carry on from its latest save, and never start afresh under the same name.
fn load_hub() -> Permanent {
  saved = io.read("{folder}/hub") catch io.Error { reason: :missing, .. } {
    return Permanent("hub")
  }

  bytes.try_decode<Permanent>(saved) else fail error.other("the hub's file is damaged")
}

fn main() {
  io.make_folders(folder)
  var hub = load_hub()
  var ann = hub.enroll(save_hub), bo = hub.enroll(save_hub)

  ann.add("votes", 5)
  bo.merge(ann.share(save_device))
  Console.print("Bo hears from Ann, sees {bo.value("votes")} votes, and resets them")
  bo.reset("votes")

  ann.add("votes", 3)
  Console.print("Ann hasn't heard of that, adds 3, and sees {ann.value("votes")}")

  // Ann offers her tally until a receipt gets through.
  var attempts = 0
  while not ann.may_leave() {
    attempts += 1
    offer = ann.hand_off("hub", save_device)
    receipt = hub.accept(offer, save_hub)
    if attempts == 1 { Console.print("The hub's receipt is lost") } else { ann.confirm(receipt) }
  }

  io.remove("{folder}/device-{ann.id.number}")
  Console.print("Ann leaves after {attempts} offers, and the hub sees {hub.value("votes")}")

  hub.merge(bo.share(save_device))
  bo.merge(hub.share(save_hub))
  Console.print("Bo's reset arrives: the hub sees {hub.value("votes")}, and Bo {bo.value("votes")}")
}
