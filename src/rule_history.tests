import system { FakeDisk }
import ./model { Model, Small, Step, first_steps }
import ./rule { Action, Ports }
import ./store { new_store }

with Fs, Disk, FileInfo, FileControl = FakeDisk.new()

fn Model.standing(self, id: Id) -> Standing? {
  index = try @rows.find_where(row => row.id == id)
  Standing { id, position: index + 1, rule: @rows[index].rule() }
}

test "a trace agrees with the model, from baselines or from the beginning" (
  steps: List<Step>,
  size: Small,
  interval: Small,
  traced: Small,
) {
  fw = new_store(interval)
  var state = Model {}, expected = List<(Int, Difference?)>()
  for change_set in (first_steps() + steps).chunks(size) {
    next = state.after(change_set) else continue
    version = fw.publish(change_set.map(step => step.change())).version
    match (state.standing(traced), next.standing(traced)) {
      (none, none) => if state.ids_used < traced <= next.ids_used { expected.push((version, none)) }
      (none, some(now)) => expected.push((version, :inserted(now)))
      (some(was), none) => expected.push((version, :deleted(was)))
      (some(was), some(now)) => {
        if change_set.any(step => step is :move(:r(id), _) and id == traced) {
          expected.push((version, :moved(was, now)))
        }

        if was.rule != now.rule { expected.push((version, :edited(was, now))) }
      }
    }

    state = next
  }

  opened = fw.open()
  for view in [opened.checked_view(), opened.checked_view().without_baselines()] {
    if traced > state.ids_used {
      expect events(view, traced) fails NoSuchRule { .. }
    } else {
      expect events(view, traced).map(event => (Int(event.stamp.version), event.difference))
        == expected
    }
  }
}

test "a span's events are the traces of all the rules that pass the filter" (
  steps: List<Step>,
  size: Small,
  interval: Small,
  skipped: (Small, Small),
  action: Action?,
  port: Small?,
) {
  fw = new_store(interval)
  var states: List<Model> = [Model {}]
  for change_set in (first_steps() + steps).chunks(size) {
    states.push(states[states.size - 1].after(change_set) else continue)
    _ = fw.publish(change_set.map(step => step.change()))
  }

  first = min(skipped.0, states.size) - 1
  last = max(first, states.size - skipped.1)
  opened = fw.open()
  var expected = List<Event>()
  for id in 1..=states[last].ids_used {
    for event in events(opened.checked_view(), id) {
      version = event.stamp.version
      is_kept = (states[version - 1].rows + states[version].rows).any(row => {
        row.id == id and (action else row.action) == row.action and (port else row.port) == row.port
      })

      if first < version <= last and (is_kept or (action is none and port is none)) {
        expected.push(event)
      }
    }
  }

  filter = Parts { action, ports: port.map(only => Ports { low: u16(only), high: u16(only) }) }
  for view in [opened.checked_view(), opened.checked_view().without_baselines()] {
    var walk = Span.new(view, view.advance(view.beginning(), :version(first)), last)
    expect events_in(edit walk, filter) == expected.sorted_by(event => event.stamp.version)
  }
}
