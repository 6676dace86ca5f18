import system { FakeDisk }
import ../model { Model, Step, first_steps }

with Fs, Disk, FileInfo, FileControl = FakeDisk.new()

// A publication is a restore of some version, or else a change set.
type Move = restore(u8) | change_set([Step; 2])

test "a refused change set writes nothing" {
  store = new_store()
  _ = store.publish([append, :delete(:inserted(1))])
  files = copy Fs.files
  expect store.publish([append, :delete(:published(1))]) fails Refusal.deleted(_)
  expect Fs.files == files
}

test "a refused restore writes nothing, and removes no leftover" {
  store = new_store()
  _ = store.publish([append])
  _ = store.publish([append, :delete(:inserted(1))])
  forge_baseline(Snapshot { stamp: Stamp { version: 3 } })
  files = copy Fs.files
  expect store.restore(:version(1)) fails Problem.nothing_to_restore(1)
  expect store.restore(:latest) fails Problem.nothing_to_restore(2)
  expect store.restore(:version(3)) fails Problem.no_such_version(3)
  expect Fs.files == files
}

test "a restore from the beginning reads no baseline of the past version, and keeps them all" {
  store = new_store(1)
  for _ in 0..2 { _ = store.publish([append]) }
  forge_baseline(Snapshot { stamp: store.head().baselines[0].stamp })
  _ = store.restore(:version(1), is_from_beginning: true)
  expect store.ids(:latest) == [1] and store.baseline_versions() == [1, 2, 3]
}

test "restores among change sets give the model's versions, and leave the earlier ones alone" (
  moves: List<Move>,
  interval: model.Small,
  is_from_beginning: Bool,
) {
  store = new_store(interval)
  _ = store.publish(first_steps().map(step => step.change()))
  var models: List<Model> = [Model {}, Model {}.after(first_steps()) else panic("refused")]
  for move in moves {
    latest = copy models[models.size - 1]
    match move {
      :change_set(steps) => {
        changes = steps.map(step => step.change())
        if latest.after(steps) is some(next) {
          expect store.publish(changes).version == models.size
          models.push(next)
        } else {
          expect store.publish(changes) fails Refusal(_)
        }
      }
      :restore(drawn) => {
        version = Int(drawn) % models.size
        if latest.restoring(models[version]) is some(next) {
          receipt = store.restore(:version(version), is_from_beginning)
          expect (receipt.version, receipt.first_new_id, receipt.next_id)
            == (models.size, latest.ids_used + 1, next.ids_used + 1)
          models.push(next)
        } else {
          expect store.restore(
            :version(version),
            is_from_beginning,
          ) fails Problem.nothing_to_restore(_)
        }
      }
    }
  }

  expect store.head().latest.stamp.version == models.size - 1 and store.verify() succeeds
  for version, expected in models {
    rules = store.snapshot(:version(version)).rules
    expect rules.entries.map(entry => (Int(entry.id), "{entry.rule}"))
      == expected.rows.map(row => (row.id, "{row.rule()}"))
  }
}
