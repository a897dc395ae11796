// What a failure says when it's shown. A schedule's are in canceling.tests.
import readmerge { SimulatedStore, Store, Transfer }
import ./cases { failure_of, plan_of, usual }
import ./fake_file { blank_buffers, contents, from_file }

test "a clash names both ranges" {
  expect failure_of(() => { _ = plan_of([(0, 4, 0, 0), (50, 4, 0, 3)]) })
    == "ranges 0 and 1 put different bytes in the same place"
}

test "a short read says how much came" {
  plan = plan_of([(0, 12, 0, 0)])
  var store = SimulatedStore(usual, 7, contents), buffers = blank_buffers([12])
  expect failure_of(() => store.fetch(plan, edit buffers, (_, _) => {}))
    == "received 7 of 12 bytes at offset 0"
}

test "a second answer names its read" {
  plan = plan_of([(0, 12, 0, 0)])
  var buffers = blank_buffers([12]), transfer = Transfer(plan, buffers)
  transfer.receive(0, edit buffers, from_file)
  expect failure_of(() => transfer.receive(0, edit buffers, from_file))
    == "read 0 has already been received"
}
