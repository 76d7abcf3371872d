import file_details
import io
import random
import system { FakeDisk }
import ./disk { DiskTree }
import ./goal { Goal }
import ./made_up { MadeUpTree }
import ./pruned { PrunedTree }
import ./rounds { descend }
import ./rows { rows_of }
import ./tree { Tree }
import ./wide { WideTree }

with Fs, Disk, FileInfo, FileControl = FakeDisk.new()

// Surveys the folder "top" to its end, and returns the estimates and the notes.
fn report_on_disk() -> (Text, List<Text>) {
  var survey = Survey.new(1, 5), report = Report.new("top", :plain)
  with Tree = DiskTree.open("top") {
    while not survey.whole.is_finished {
      for omission in descend(edit survey) { report.add(omission) }
    }
  }

  (report.estimates(survey, 1, "Done", 61.5s), report.notes(survey))
}

test "a gap marks its branch and the whole tree, and no other branch" {
  Fs.write_file("top/a/locked/file", "hidden")
  Fs.write_file("top/b/file", "abc")
  file_details.chmod("top/a/locked", 0)
  (estimates, notes) = report_on_disk()
  expect estimates == """
    Done after 1m01s and 2 descents, having read 1 file in 3 folders.
    ALLOCATED       APPARENT    FILES       STATE               FOLDER
    at least 12800  at least 3  at least 1  counted, with gaps  top
    4608            3           1           exact               top/b
    at least 4096   at least 0  at least 0  counted, with gaps  top/a

    """
  expect notes[0]
    == "The figures leave out 1 gap of unknown size:\n  top/a/locked: can't be read (access is denied)"
}

test "a top that can't be listed has no figure" {
  Fs.write_file("top/file", "abc")
  FileInfo.read_names.answer_next(:failed(:other))
  expect report_on_disk().0
    .lines()[2]
    .starts_with("unknown    unknown   unknown  counted, with gaps")
}

test "many gaps are all counted, and the first few are named" {
  for index in 0..12 {
    Fs.write_file("top/{index}/file", "abc")
    file_details.chmod("top/{index}", 0)
  }

  lines = report_on_disk().1[0].lines().map(line => copy line)
  expect lines.size == 12 and lines[0] == "The figures leave out 12 gaps of unknown size:"
  expect lines[11] == "  and 2 more, named on standard error"
}

test "the report says when a few descents dominate" {
  var survey = Survey.new(1, 5)
  with Tree = MadeUpTree.new(:homes, 10_000_000) {
    for _ in 0..1000 { _ = descend(edit survey) }
  }

  report = Report.new("top", :rounded)
  expect report.progress(survey, 1s).lines()[2].ends_with("unsettled  top")
  expect report.progress(survey, 1s).ends_with("dominate the total. Still sampling.\n")
  notes = report.notes(survey)
  expect notes[0] == "The estimate is unsettled: a few descents dominate the total."
  expect notes[1].starts_with("No descent reached 2,")
  expect notes[2].contains("no range allows for large files or folders")
}

test "the report says when the estimate has had to start again" {
  var survey = Survey.new(1), pruned = PrunedTree.new()
  with Tree = MadeUpTree.new(:even, 100_000) {
    for _ in 0..500 { _ = descend(edit survey) }
    pruned.prune("d0", :vanished)
    with Tree = edit pruned {
      while survey.whole.counted.gaps == 0 { _ = descend(edit survey) }
    }
  }

  expect survey.whole.descents() > 500
  expect Report.new("top", :rounded).notes(survey)[0]
    == "The estimate is unsettled: there have been too few descents since part of the tree was lost."
}

test "only the final report lists the deeper levels, and its note counts what they could have had" {
  for index in 0..3 * 4 * 5 * 6 {
    io.make_folders(
      "top/{index / 120}/{index / 30 % 4}/{index / 6 % 5}/{index % 6}",
      durable: false,
    )
  }

  (levels, wanted, rows, unreached) = each(
    (1, 5, 2, "2 top-level folders"),
    (2, 5, 3, "5 folders"),
    (3, 5, 4, "9 folders"),
    (3, 0, 1, "2 folders"),
  )
  var survey = Survey.new(1, wanted, levels: levels)
  with Tree = DiskTree.open("top") { _ = descend(edit survey) }

  report = Report.new("top", :plain)
  expect rows_of(report.progress(survey, 1s)).size == min(rows, 2)
  expect rows_of(report.final(survey, "Done", 1s)).size == rows
  expect report.notes(survey)[1]
    == "No descent reached {unreached}, so a big branch may not be listed."
}

test "the note leaves out the unreached folders in a branch that isn't listed" {
  for index in 0..2 * 300 {
    io.make_folders("top/{index / 300}/{index % 300}", durable: false)
  }

  var survey = Survey.new(each(0..3), 1, levels: 2)
  with Tree = DiskTree.open("top") {
    _ = descend(edit survey)
    while not survey.cache.unread_in(none).is_empty() { _ = descend(edit survey) }
  }

  folders_read = survey.branches.listed()[0].scope.counted.folders
  expect survey.unread_branches() == 301 - folders_read
}

// Returns the numbers of folders that the report says no descent reached, and says were forgotten.
fn folders_without_rows(survey: Survey) -> (Int, Int) {
  var unreached = 0, forgotten = 0
  for note in Report.new("top", :plain).notes(survey) {
    number = note.words().filter_map(word => word.replace(",", "").to_int()).first() else continue
    if note.starts_with("No descent reached") { unreached = number }
    if note.contains("forgotten") and note.contains("a larger --cache") { forgotten = number }
  }

  (unreached, forgotten)
}

test "wide folders that a full cache has forgotten aren't called unreached" {
  var survey = Survey.new(each(0..10), 20, 1 << 20), goal = Goal.new(0.1)
  var tree = WideTree.new([20], 5000)
  while tree.folders_listed.size < 21 {
    with Tree = edit tree { rounds.pursue(edit goal, edit survey) }
  }

  rows = survey.branches.listed().size
  expect rows < 20 and folders_without_rows(survey) == (0, 20 - rows)
}

test "the report says how many folders a full cache forgot, and what to do about it" {
  (levels, forgotten, words): (Levels, Int, Str) = each(
    (1, 6, "6 top-level folders were"),
    (1, 1, "1 top-level folder was"),
    (2, 6, "6 folders were"),
    (2, 1, "1 folder was"),
  )

  var survey = Survey.new(1, 20, 1 << 20, levels), goal = Goal.new(0.1)
  var tree = WideTree.new([20], 5000)
  while tree.folders_listed.size - 1 - survey.branches.listed().size != forgotten {
    with Tree = edit tree { rounds.pursue(edit goal, edit survey) }
  }

  expect Report.new("top", :plain)
    .final(survey, "Out of time", 1s)
    .contains(
      "\n\n{words} forgotten to save memory, so a big branch may not be listed. Try a larger --cache.\n\n"
    )
}

// The tree itself knows which folders have been read, whatever the cache has kept of them.
test "at any time, each folder that could be listed has a row, or is rightly called unreached or forgotten" {
  set_time_limit(120s)
  var rng = random.new(each(0..30))
  widths = [[4, 4, 4], [600, 2, 2], [3, 600, 2], [20, 10, 3]][rng.below(4)]
  levels: Levels = [1, 2, 3][rng.below(3)]
  var tree = WideTree.new(copy widths[..], if widths.has(600) { 2 } else { 600 })
  var survey = Survey.new(rng.below(1000), 1000, 20_000 << rng.below(6), levels)
  var goal = Goal.new(0.0)
  while not survey.whole.is_finished {
    with Tree = edit tree { rounds.pursue(edit goal, edit survey) }
    if not rng.chance(0.1) { continue }

    rows = Set.of(survey.branches.listed().map(row => "/{row.path.utf8_lossy()}"))
    var unreached = 0, forgotten = 0
    for parent in [""] + rows.keys() {
      level = parent.count("/")
      if level == levels { continue }

      for folder in List.filled_by(widths[level], index => "{parent}/d{index}") {
        if not tree.folders_listed.has(folder) {
          unreached += 1
        } else if not rows.has(folder) {
          forgotten += 1
        }
      }
    }

    expect folders_without_rows(survey) == (unreached, forgotten)
  }
}
