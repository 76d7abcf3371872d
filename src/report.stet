// The running estimates and the final report.
import unicode
import ./cache { Levels }
import ./exploring { Omission }
import ./huge_folders { PartListed }
import ./series { Doubt }
import ./scope { Scope }
import ./survey { Survey }
import ./tally { Measure }
import ./tree_path { is_within }
import ./wording { Style }

// The report names this many gaps, and as many mount points. Standard error gets them all.
const omissions_named = 10

pub type Report {
  top: List<u8>,  // as the user named it
  style: Style,
  gaps: List<Omission> = [],
  mount_points: List<Omission> = [],
  mount_point_count: Int = 0,
  part_listed: List<PartListed> = [],  // when the run was cut short
}

pub fn Report.new(top: [u8], style: Style) -> Report { Report { top: copy top, style } }

pub fn Report.add(edit self, take omission: Omission) {
  if omission.obstacle.is_gap() {
    if @gaps.size < omissions_named { @gaps.push(omission) }
  } else {
    @mount_point_count += 1
    if @mount_points.size < omissions_named { @mount_points.push(omission) }
  }
}

pub fn Report.set_part_listed(edit self, take folders: List<PartListed>) { @part_listed = folders }

fn Report.full_path(self, below: [u8]) -> Text {
  separator = if below.is_empty() or @top.ends_with("/") { "" } else { "/" }
  wording.name(concat([@top, separator, below]))
}

pub fn Report.describe(self, omission: Omission) -> Text {
  reason: Text = match omission.obstacle {
    :vanished => "vanished"
    :unreadable(error) => "can't be read ({error})"
    :mount_point => "another file system or mount, not entered"
  }

  "{@full_path(omission.path)}: {reason}"
}

table State           | label: Str {
  exact               | "exact"
  counted_with_gaps   | "counted, with gaps"
  settled             | "settled"
  settled_with_gaps   | "settled, with gaps"
  unsettled           | "unsettled"
  unsettled_with_gaps | "unsettled, with gaps"
}

fn has_doubt(scope: Scope, doubt: Doubt) -> Bool {
  Measure.all.any(measure => scope.estimate(measure).doubt == doubt)
}

fn state_of(scope: Scope) -> State {
  claim (result is :exact) == (scope.is_finished and scope.counted.gaps <= 0)
  claim (scope.counted.gaps > 0)
    == (result is :counted_with_gaps | :settled_with_gaps | :unsettled_with_gaps)
  claim every measure: Measure {
    if scope.estimate(measure).doubt is not none { result is :unsettled | :unsettled_with_gaps }
  }

  has_gaps = scope.counted.gaps > 0
  if scope.is_finished {
    if has_gaps { :counted_with_gaps } else { :exact }
  } else if scope.is_settled() {
    if has_gaps { :settled_with_gaps } else { :settled }
  } else {
    if has_gaps { :unsettled_with_gaps } else { :unsettled }
  }
}

fn Report.cell(self, scope: Scope, measure: Measure) -> Text {
  estimate = scope.estimate(measure)
  if scope.counted.folders == 0 { return "unknown" }
  if not scope.is_finished { return wording.with_range(estimate, measure, @style) }

  amount = wording.amount(estimate.value, measure, @style)
  if scope.counted.gaps > 0 { "at least {amount}" } else { amount }
}

fn Report.row(self, scope: Scope, below: [u8]) -> List<Text> {
  Measure.all.map(measure => @cell(scope, measure))
    + [copy state_of(scope).label, @full_path(below)]
}

// Returns the estimates for the whole tree and its branches down to this level, under a heading.
fn Report.estimates(self, survey: Survey, levels: Levels, heading: Str, elapsed: Duration) -> Text {
  whole = survey.whole
  var rows: List<List<Text>> = [["ALLOCATED", "APPARENT", "FILES", "STATE", "FOLDER"]]
  rows.push(@row(whole, ""))
  survey.branches.each_listed(levels, (path, scope) => rows.push(@row(scope, path)))

  descents = counted(survey.descents(), "descent")
  seen = "{counted(whole.counted.files, "file")} in {counted(whole.counted.folders, "folder")}"
  "{heading} after {wording.duration(elapsed)} and {descents}, having read {seen}.\n"
    + unicode.format_table(rows, [])
}

fn counted(count: Int, noun: Str) -> Text {
  "{count.with_commas()} {noun}{if count == 1 { "" } else { "s" }}"
}

// Returns why the whole tree's estimate is unsettled, if it is.
fn unsettled_note(whole: Scope) -> Text? {
  doubt = try Doubt.all.first_where(doubt => has_doubt(whole, doubt))
  reason = match doubt {
    :part_listed => "a big folder was only partly listed"
    :too_few_descents => "there have been too few descents"
    :too_few_since_loss => "there have been too few descents since part of the tree was lost"
    :dominated => "a few descents dominate the total"
    :lately_dominated => "until lately, a few descents dominated the total"
    :nothing_found => "the descents have found nothing to scale up yet"
    :overtaken => "more has been counted than the descents foresaw"
  }

  "The estimate is unsettled: {reason}."
}

const range_note = """
  Ranges are in brackets. A settled one is meant to hold the true figure at least 95% of the
  time, and an unsettled one may be far too low. But no range allows for large files or folders
  that are so rare that the descents seldom or never met one. However many there are, and
  whatever share they hold, a settled figure can be too low by all of it. Only a full count
  rules that out (--within 0).
  """

const change_note = "Each folder is counted as it was when it was read. Anything moved, linked, removed or resized during the run can be missed or counted twice."

const link_note = """
  Each name counts as a file, and a hard-linked file's size is shared among its names. Those
  outside the tree take their shares with them, so links from outside pull the estimate down.
  The same goes for a branch, so its size isn't what deleting it would free.
  """

fn Report.listing(self, named: [Omission], count: Int) -> Text {
  var text = named.map(omission => "\n  {@describe(omission)}").join("")
  if count > named.size {
    text.add("\n  and {count - named.size} more, named on standard error")
  }

  text
}

// The unread folders that could have been listed, by why they have no row.
data Rowless { unreached: Int, forgotten: Int }

// Descents have reached each folder that was partly listed, and the folders above it.
fn Report.rowless(self, survey: Survey) -> Rowless {
  var unreached = 0, forgotten = 0
  survey.each_unread_branch((path, is_folder) => {
    if survey.forgotten.has_branch(path) {
      forgotten += 1
    } else if is_folder and not @part_listed.any(inner => is_within(inner.path, path)) {
      unreached += 1
    }
  })

  Rowless { unreached, forgotten }
}

// Returns the paragraphs that follow the final estimates.
fn Report.notes(self, survey: Survey, unsettled_branches: Size = 0) -> List<Text> {
  whole = survey.whole
  var notes = List<Text>()
  if unsettled_note(whole) is some(note) { notes.push(note) }
  if unsettled_branches > 0 {
    notes.push("Listed branches that are unsettled: {unsettled_branches.with_commas()}.")
  }

  for folder in @part_listed {
    names = "{counted(folder.names, "name")} of {@full_path(folder.path)}"
    notes.push("The run ended after listing {names}, but not all, so the figures may leave it out.")
  }

  if whole.counted.gaps > 0 {
    more = if whole.is_finished { "" } else { ", and unread parts may have more" }
    notes.push(
      "The figures leave out {counted(whole.counted.gaps, "gap")} of unknown size{more}:"
        + @listing(@gaps, whole.counted.gaps)
    )
  }

  if @mount_point_count > 0 {
    notes.push("Skipped:" + @listing(@mount_points, @mount_point_count))
  }

  Rowless { unreached, forgotten } = @rowless(survey)
  noun = if survey.cache.levels == 1 { "top-level folder" } else { "folder" }
  if unreached > 0 {
    notes.push("No descent reached {counted(unreached, noun)}, so a big branch may not be listed.")
  }

  if forgotten > 0 {
    were = "{counted(forgotten, noun)} {if forgotten == 1 { "was" } else { "were" }}"
    notes.push(
      "{were} forgotten to save memory, so a big branch may not be listed. Try a larger --cache."
    )
  }

  if not whole.is_finished { notes.push(range_note) }
  notes.push(change_note)
  notes.push(
    "Files read that have more than one name: {whole.counted.linked_files.with_commas()}.\n{link_note}"
  )
  notes
}

pub fn Report.progress(self, survey: Survey, elapsed: Duration) -> Text {
  doubt = unsettled_note(survey.whole).map(note => "{note} Still sampling.\n") else ""
  @estimates(survey, 1, "So far,", elapsed) + doubt
}

// `unsettled_branches` counts only those that the run was meant to settle.
pub fn Report.final(
  self,
  survey: Survey,
  heading: Str,
  elapsed: Duration,
  unsettled_branches: Size = 0,
) -> Text {
  "{@estimates(survey, survey.cache.levels, heading, elapsed)}\n{@notes(survey, unsettled_branches).join("\n\n")}\n"
}
