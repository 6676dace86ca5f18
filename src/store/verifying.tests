import clock { FakeClock }
import system { FakeDisk }

with Fs, Disk, FileInfo, FileControl = FakeDisk.new()

test "verify finds a baseline that's well formed but wrong" {
  store = new_store(1)
  _ = store.publish([append])
  expect store.verify() == 1
  forge_baseline(Snapshot { stamp: store.head().latest.stamp })
  expect store.verify() fails Problem.damaged_baseline(1)
}

test "verify finds a head that puts a baseline at the wrong place in the log" {
  store = new_store(1)
  for _ in 0..3 { _ = store.publish([append]) }
  var head = store.head()
  marks = copy head.baselines
  head.baselines[1].log_size = each(marks[0].log_size, marks[1].log_size + 1, marks[2].log_size)
  store.save_head(head)
  io.remove(each("fw/baseline-2", "fw/other"))
  expect store.verify() fails Problem.damaged_head
}

test "verify finds a head that gives a baseline the wrong time, even if its file is gone" {
  store = new_store(1)
  _ = store.publish([append])
  var head = store.head()
  head.baselines[0].stamp.time -= 1us
  store.save_head(head)
  io.remove(each("fw/baseline-1", "fw/other"))
  expect store.verify() fails Problem.damaged_head
}

test "verify finds a head that has lost a reading of the clock" with Clock = FakeClock {} {
  store = new_store(each(1, 1000))
  _ = store.publish([append])
  Clock.ms -= 5000
  expect store.publish([append]).was_clock_behind
  expect store.verify() succeeds
  store.save_head(Head { ..store.head(), lags: Lags {} })
  expect store.verify() fails Problem.damaged_head
}
