// The rows that --depth lists, on a simulated machine.
import file_details
import io
import server/scenarios { main_host, run_command }
import ./main
import ./rows { brief_rows }

fn make_links() {
  if io.exists("t/b/q") { return }
  io.make_folders("t/b/q")
  file_details.make_hard_link("t/b/p/f", "t/b/q/f")
  file_details.make_symlink("../a", "t/b/link")
}

// A scene can't make links, so the first run does.
fn main_with_links() -> u8 {
  make_links() catch e { panic("the links weren't made: {e}") }
  main.main()
}

fn with_tree_t(scene: fn()) {
  scenarios.run(main_with_links, autostart: false, () => {
    for (path, size) in [
      ("a/x/f", 400_000),
      ("a/y/f", 200_000),
      ("a/y/deep/f", 100_000),
      ("a/z/f", 100_000),
      ("a/note", 50_000),
      ("b/p/f", 600_000),
    ] {
      scenarios.write_file("t/{path}", "x".repeat(size))
    }

    scene()
  })
}

const three_levels_of_t: List<Text> = [
  "1450004 8 exact t",
  "850000 5 exact t/a",
  "400000 1 exact t/a/x",
  "300000 2 exact t/a/y",
  "100000 1 exact t/a/y/deep",
  "100000 1 exact t/a/z",
  "600004 3 exact t/b",
  "300000 1 exact t/b/p",
  "300000 1 exact t/b/q",
]

test "each listed branch is followed by its own biggest subfolders" with scenarios {
  all = three_levels_of_t
  with_tree_t(() => {
    for (options, rows) in [
      ("-d 2 -n 2", all[..4] + all[6..]),
      ("-d 3 -n 3", all),
      ("--depth 8 -n 3", all),
      ("-d 2 -n 1", copy all[..3]),
      ("-d 2 -n 0", copy all[..1]),
    ] {
      for seed in 0..4 {
        ran = run_command("--plain -w 0 --seed {seed} {options} t")
        expect ran.exit_code == 0 and brief_rows(ran.stdout) == rows
      }
    }
  })
}

test "a deep gap marks the rows that it's in, and has none of its own" with scenarios {
  with_tree_t(() => {
    main_host().edit_disk(disk => disk.denied.push("t/a/y/deep"))
    ran = run_command("--plain -w 0 -d 3 -n 3 {each("", "--settle-branches ")}t")
    expect ran.exit_code == 1
    expect ran.stdout.contains("1 gap of unknown size:\n  t/a/y/deep: can't be read")
    expect brief_rows(ran.stdout)
      == [
        "at least 1350004 at least 7 counted, with gaps t",
        "at least 750000 at least 4 counted, with gaps t/a",
        three_levels_of_t[2],
        "at least 200000 at least 1 counted, with gaps t/a/y",
      ] + three_levels_of_t[5..]
  })
}
