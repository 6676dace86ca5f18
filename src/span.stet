// A walk through a span of the history, one version at a time.
import ./history { Publication, Snapshot, Version }
import ./store { Replay, View }

pub type Span {
  view: View,
  replay: Replay,
  pub readonly first: Version,
  pub readonly last: Version,
}

pub data Backwards { first: Version, last: Version }

pub fn Span.new(view: View, take start: Replay, last: Version) -> Span {
  first = start.snapshot.stamp.version
  if first > last { fail Backwards { first, last } }

  // One publication is quicker to apply than a baseline is to read.
  Span { view: view.without_baselines(), replay: start, first, last }
}

// The version that the walk has reached.
pub fn Span.snapshot(self) -> read Snapshot { @replay.snapshot }

// The publication that the next step applies, or none at the span's end.
pub fn Span.upcoming(self) -> Publication? {
  if @replay.snapshot.stamp.version == @last { return none }
  var log = @view.log_after(@replay)
  log.next()
}

pub fn Span.step(edit self) {
  next = @replay.snapshot.stamp.version + 1
  @replay = @view.advance(replace(edit @replay, @view.beginning()), :version(next))
}

pub Span is Shown {
  fn text(self) -> Text { "v{@first} to v{@last}" }
}
