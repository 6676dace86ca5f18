// Publications under a clock that jumps about, and what queries by time say of them.
import time
import server/scenarios { CommandResult, move_clock, run_command, wait }
import ./commands { heading, ok, time_of }
import ./fixtures { first_version, with_empty_store, with_three_rules }

// How many hours the clock is off at each publication.
type Offset = Int where -2 <= it <= 2
type Offsets = List<Offset> where it.size <= 7
type Interval = Int where 1 <= it <= 3

// A line of `versions`.
data Listed { date: Moment, reading: Moment? }

fn parse_time(word: Str?) -> Moment { time.parse(word else "") else panic("not a time") }

fn listed_versions() -> List<Listed> {
  ok("versions").lines().map(line => Listed {
    date: parse_time(line.words().get(1)),
    reading: line.cut_text(" (clock: ").1.map(rest => parse_time(rest.strip_suffix(")"))),
  })
}

fn clock_warning(version: Int, asked: Str) -> Text {
  "rulehist: warning: v{version} is left out at {asked}, but the clock says that it was published "
    + "by then, so a wrong clock may have spoiled this answer\n"
}

test "a clock that goes back doesn't rewrite the past" with scenarios {
  with_three_rules(() => {
    move_clock(each(-1h, -2s))
    outcome = run_command("fw 'delete r1; publish'")
    expect outcome.stdout == "published v2\n" and outcome.stderr.contains("the clock is behind")
    expect run_command("fw list at {time_of(1)}")
      == CommandResult { stdout: first_version(), stderr: clock_warning(2, time_of(1)) }
    expect heading("list at {time_of(2)}") == "v2: 2 rules"
  })
}

test "a query by time warns of a version that a wrong clock may have kept out" with scenarios {
  with_three_rules(() => {
    before = Clock.now()
    move_clock(8760h)
    _ = ok("delete r1; publish")
    move_clock(-8760h)
    wait(1m)
    outcome = run_command("fw 'insert allow port 22 first; publish'")
    expect outcome.exit_code == 0 and outcome.stderr.contains("the clock is behind")
    wait(1m)
    after = Clock.now()

    options = each("", "--from-beginning")
    packet = "from 192.0.2.1 to 192.0.2.2 port 22"
    warning = clock_warning(3, "{after}")
    for query in ["match at WHEN {packet}", "list at WHEN", "compare WHEN v3", "compare v2 WHEN"] {
      expect run_command("fw {options} {query.replace("WHEN", "{after}")}")
        == CommandResult { stdout: ok(query.replace("WHEN", "v1")), stderr: warning }
      for when in ["{before}", "v2", "latest", time_of(3)] {
        _ = ok(query.replace("WHEN", when), options)
      }
    }

    [_, second, third] = ok("versions").lines().map(line => "{line}") else panic("not 3 versions")
    expect second == "v2 {time_of(2)} 1 change"
    reading = third.trim_prefix("v3 {time_of(3)} 1 change (clock: ").trim_suffix(")")
    expect time.parse(reading) is some(kept) and before < kept < after and "{kept}" == reading
  })
}

test "a time warns of the first version that it leaves out though the clock had reached it" (
  offsets: Offsets,
  interval: Interval,
) with scenarios {
  set_time_limit(120s)
  with_empty_store(() => {
    var warned = List<Bool>(), offset = 0
    for next_offset in offsets {
      move_clock(1h * (next_offset - offset))
      offset = next_offset
      outcome = run_command("fw --baseline-every {interval} 'insert block; publish'")
      expect outcome.exit_code == 0
      warned.push(outcome.stderr.contains("the clock is behind"))
    }

    versions = listed_versions()
    expect versions.map(listed => listed.reading is not none) == warned
    expect ok("verify; list; compare v0 latest").starts_with("verified")

    edges = versions.map(listed => listed.date) + versions.filter_map(listed => listed.reading)
    for asked in edges + edges.map(edge => edge - 1us) {
      outcome = run_command("fw list at {asked}")
      expect outcome == run_command("fw --from-beginning list at {asked}")
      stood = versions.count(listed => listed.date <= asked)
      expect outcome.exit_code == 0 and outcome.stdout == ok("list at v{stood}")

      doubted = versions.find_where(listed => {
        listed.date > asked and listed.reading is some(reading) and reading <= asked
      })

      if doubted is some(index) {
        expect outcome.stderr.starts_with("rulehist: warning: v{index + 1} is left out at {asked}")
      } else {
        expect outcome.stderr == ""
      }
    }
  })
}
