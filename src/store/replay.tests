import system { FakeDisk }
import ../model { Model, Step, first_steps }

with Fs, Disk, FileInfo, FileControl = FakeDisk.new()

test "every version can be read back" {
  store = new_store()
  expect store.publish([append, append]).version == 1
  expect store.publish([:delete(:published(1)), append]).first_new_id == 3
  expect store.ids(:version(0)) == [] and store.ids(:version(1)) == [1, 2]
  expect store.ids(:version(2)) == [2, 3] and store.ids(:latest) == [2, 3]
  expect store.ids(:version(3)) fails Problem.no_such_version(3)
}

test "a replay starts from the newest baseline that's early enough" {
  store = new_store(3)
  for _ in 0..8 { _ = store.publish([append]) }
  opened = store.open()
  view = opened.checked_view()
  expect List.filled_by(9, v => view.advance(view.beginning(), :version(v)).changes_replayed)
    == [0, 1, 2, 0, 1, 2, 0, 1, 2]
  expect view.without_baselines().advance(view.beginning(), :latest).changes_replayed == 8
}

test "a replay that goes on from an earlier version ends up the same" {
  store = new_store(3)
  for _ in 0..7 { _ = store.publish([append]) }
  opened = store.open()
  view = opened.checked_view()
  first = each(0..=7)
  second = each(first..=7)
  expect view.advance(view.advance(view.beginning(), :version(first)), :version(second)).snapshot
    == view.without_baselines().snapshot(:version(second))
}

test "every version is the model's, from a baseline or from the beginning" (
  steps: List<Step>,
  size: model.Small,
  interval: model.Small,
) {
  store = new_store(interval)
  var models: List<Model> = [Model {}]
  for change_set in (first_steps() + steps).chunks(size) {
    changes = change_set.map(step => step.change())
    if models[models.size - 1].after(change_set) is some(next) {
      expect store.publish(changes).version == models.size
      models.push(next)
    } else {
      expect store.publish(changes) fails Refusal(_)
    }
  }

  opened = store.open()
  quick = opened.checked_view()
  slow = opened.checked_view().without_baselines()
  for version, expected in models {
    snapshot = slow.snapshot(:version(version))
    expect snapshot.rules.entries.map(entry => (Int(entry.id), "{entry.rule}"))
      == expected.rows.map(row => (row.id, "{row.rule()}"))
    expect quick.snapshot(:version(version)) == snapshot
    for time in [snapshot.stamp.time - 1us, snapshot.stamp.time] {
      expect quick.snapshot(:time(time)) == slow.snapshot(:time(time))
    }

    expect quick.snapshot(:time(snapshot.stamp.time)) == snapshot
  }
}
