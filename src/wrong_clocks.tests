// Publications under a clock that jumps about, and what queries by time say of them.
import time
import server/scenarios { move_clock, run_command }
import ./commands { ok }
import ./fixtures { with_empty_store }

// How many hours the clock is off at each publication.
type Offset = Int where -2 <= it <= 2
type Offsets = List<Offset> where it.size <= 7
type Interval = Int where 1 <= it <= 3

// A line of `versions`.
data Listed { date: Moment, reading: Moment? }

fn parse_time(word: Str?) -> Moment { time.parse(word else "") else panic("not a time") }

fn listed_versions() -> List<Listed> {
  ok("versions").lines().map(line => Listed {
    date: parse_time(line.words().get(1)),
    reading: line.cut_text(" (clock: ").1.map(rest => parse_time(rest.strip_suffix(")"))),
  })
}

test "a time warns of the first version that it leaves out though the clock had reached it" (
  offsets: Offsets,
  interval: Interval,
) with scenarios {
  set_time_limit(120s)
  with_empty_store(() => {
    var warned = List<Bool>(), offset = 0
    for next_offset in offsets {
      move_clock(1h * (next_offset - offset))
      offset = next_offset
      outcome = run_command("fw --baseline-every {interval} 'insert block; publish'")
      expect outcome.exit_code == 0
      warned.push(outcome.stderr.contains("the clock is behind"))
    }

    versions = listed_versions()
    expect versions.map(listed => listed.reading is not none) == warned
    expect ok("verify; list; compare v0 latest").starts_with("verified")

    edges = versions.map(listed => listed.date) + versions.filter_map(listed => listed.reading)
    for asked in edges + edges.map(edge => edge - 1us) {
      outcome = run_command("fw list at {asked}")
      expect outcome == run_command("fw --from-beginning list at {asked}")
      stood = versions.count(listed => listed.date <= asked)
      expect outcome.exit_code == 0 and outcome.stdout == ok("list at v{stood}")

      doubted = versions.find_where(listed => {
        listed.date > asked and listed.reading is some(reading) and reading <= asked
      })

      if doubted is some(index) {
        expect outcome.stderr.starts_with("rulehist: warning: v{index + 1} is left out at {asked}")
      } else {
        expect outcome.stderr == ""
      }
    }
  })
}
