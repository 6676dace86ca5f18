// The stores that tests of the real main start from.
import server/scenarios { run_command, write_file }
import ./commands { init, lines, ok, with_baseline }
import ./main
import ./samples

// Runs a test on a machine that has the program, and no files.
pub fn with_no_store(scene: fn()) { scenarios.run(main.main, autostart: false, () => scene()) }

pub fn with_empty_store(scene: fn()) {
  with_no_store(() => {
    init("fw")
    scene()
  })
}

pub const ssh = "allow from 10.0.0.0/8 to any port 22"
pub const web = "allow from any to 192.0.2.10 port 80-443"
pub const rest = "block from any to any port any"

// Runs a test on a store whose v1 has the three rules above, and no baseline.
pub fn with_three_rules(scene: fn()) {
  with_empty_store(() => {
    expect ok("insert {ssh}\ninsert {web}\ninsert block\npublish")
      == "published v1, inserting r1 to r3\n"
    scene()
  })
}

// What `list` prints for that v1.
pub fn first_version() -> Text {
  lines(["v1: 3 rules", "1 r1 {ssh}", "2 r2 {web}", "3 r3 {rest}"])
}

// Runs a test on a store whose v1 has a baseline, and the rules r1 to r3.
pub fn with_baselined_store(scene: fn()) {
  with_empty_store(() => {
    _ = ok("insert allow port 1; insert allow port 2; insert block; publish", with_baseline)
    scene()
  })
}

// Adds a v2 to that, from which a restore of v1 has to delete, insert, move and edit.
pub fn with_bad_version(scene: fn()) {
  with_baselined_store(() => {
    _ = ok("delete r1; move r3 first; edit r2 port 8; insert allow; publish")
    scene()
  })
}

// Queries that show what those two stores hold, from baselines and from the beginning.
pub const reads: List<Text> = ["fw list", "fw list at v1", "fw --from-beginning list"]

// Makes a store with two versions, each of which inserts a rule with this action.
pub fn make_two_versions(folder: Str, action: Str, options: Str) {
  init(folder)
  statements = "insert {action} port 22; publish; insert {action} port 23; publish"
  expect run_command("{folder} {options} '{statements}'").exit_code == 0
}

pub fn make_first_format_store(folder: Str) {
  for (name, contents) in samples.first_format { write_file("{folder}/{name}", contents) }
}
