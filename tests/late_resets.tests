// A reset clears just what its author had seen, whichever handoffs happen before it arrives.

import counters { Permanent }
import ./exchange { catch_up }
import ./helpers { read_back }

test "old updates change nothing after two hubs' resets and a restart" {
  var hub = Permanent("H"), other = Permanent("G")
  var ann = read_back(hub.enroll(_ => {})), bo = read_back(other.enroll(_ => {}))
  ann.add("x", 5)
  bo.add("y", 7)
  held_back = [read_back(ann.share(_ => {})), read_back(bo.share(_ => {}))]
  _ = hub.accept(read_back(ann.hand_off("H", _ => {})), _ => {})
  hub.reset("x")
  hub.add("x", 1)
  _ = other.accept(read_back(bo.hand_off("G", _ => {})), _ => {})
  other.reset("y")
  other.add("y", 2)
  hub.merge(read_back(other.share(_ => {})))
  expect hub.value("x") == 1 and hub.value("y") == 2

  for key in ["x", "y"] { hub.reset(key) }
  hub.add("x", 10)
  hub = read_back(hub)
  for update in held_back { hub.merge(update) }
  expect hub.keys() == ["x"] and hub.value("x") == 10

  other.add("y", 4)
  catch_up(edit other, hub)
  expect other.value("x") == 10 and other.value("y") == 4
}
