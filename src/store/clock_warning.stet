// The warning that a query by time gets when a wrong clock may have spoiled its answer.
part of store

pub fn View.warn_if_in_doubt(self, as_of: AsOf, stood: Stamp) {
  if as_of is :time(time) and @first_doubted(stood.version, time) is some(version) {
    warning.print(
      "v{version} is left out at {time}, but the clock says that it was published by "
        + "then, so a wrong clock may have spoiled this answer"
    )
  }
}

// The first version that a query for `time` leaves out, though by the clock it had been published.
// `stood` is the version that the query gives.
pub fn View.first_doubted(self, stood: Version, time: Moment) -> Version? {
  claim every past: Past {
    if past.is_replay()
        and @head.lags.summarize(past.publications, past.latest())
        and past.stood(stood, :time(time)) {
      lags.is_first_doubted(result, past.publications, stood, time)
    }
  }

  @head.lags.first_doubted(stood, time)
}
