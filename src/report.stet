// Puts the results into words.
import unicode
import ./advice { Advice }
import ./blanks { Offer }
import ./evidence { Tally }
import ./findings
import ./follow_up
import ./inheritance { Plant, Side }
import ./misreadings { MarkerRecord }
import ./pedigree { Pedigree }
import ./readings { Resampling }
import ./verdicts { Verdict }
import ./wording { markers, names }

pub data Report {
  pedigree: read Pedigree,
  markers: [Text],
  advice: read Advice,
  log: follow_up.Log = follow_up.Log {},
}

fn Report.name(self, plant: Plant) -> Str { @pedigree.names[plant] }

fn Report.is_sampled(self, plant: Plant) -> Bool { plant < @pedigree.sample_count }

fn Report.verdict(self, plant: Plant) -> Verdict {
  // The verdict that's printed is about the calls as they were given.
  spec given = @advice.given
  claim if plant < @pedigree.sample_count {
    (result is :in_conflict) == @advice.standard.is_condemned(given.rows, given.crosses[plant])
  }

  claim if result is :consistent | :reading_errors {
    @advice.standard.has_enough(given.rows, given.crosses[plant], :both)
      and verdicts.is_telling(@advice.standard, given.rows, given.crosses[plant])
  }

  if not @is_sampled(plant) { return :unproven }
  (cross, found) = (@advice.given.crosses[plant], @advice.given.evidence[plant])
  verdicts.of_cross(@advice.standard, @advice.given.rows, cross, found)
}

// The plants that have a declared parent.
fn Report.with_parents(self) -> List<Plant> {
  @pedigree.listed.filter(plant => @pedigree.parentages[plant].is_declared())
}

fn Report.with_verdict(self, verdict: Verdict) -> List<Plant> {
  @with_parents().filter(plant => @verdict(plant) == verdict)
}

pub fn Report.has_conflicts(self) -> Bool { not @with_verdict(:in_conflict).is_empty() }

fn section(title: Str, lines: [Text]) -> Text {
  if lines.is_empty() { return "" }
  "\n{title}\n{lines.map(line => "  {line}\n").join("")}"
}

fn Report.summary(self) -> Text {
  pedigrees = @with_parents().size.with_noun("pedigree", "pedigrees")
  samples = @pedigree.sample_count.with_noun("sample", "samples")
  counts: List<List<Text>> =
    Verdict.all.map(verdict => { ["  {verdict.text}", "{@with_verdict(verdict).size}"] })
  table = unicode.format_table(counts, [:left, :right])
  "Checked {pedigrees} against {samples} and {markers(@markers.size)}.\n{table}"
}

fn new_sample(resampling: Resampling) -> Text {
  match resampling {
    :first_sample => "this is its first sample."
    :verifies(agreed) => "a new sample agrees at {markers(agreed)}, and verifies it."
    :differs(differing, compared) => {
      "a new sample differs at {differing} of {markers(compared)}, and replaces it."
    }
    :has_more_calls => "a new sample can't be compared, and replaces it."
    :unused => "a new sample can't be compared, and isn't used."
  }
}

fn Report.follow_up(self) -> Text {
  var lines = List<Text>()
  if not @log.left_out.is_empty() { lines.push("Left out {wording.listed(@log.left_out)}.") }
  for (name, resampling) in @log.new_samples { lines.push("{name}: {new_sample(resampling)}") }
  for (name, disputed) in @log.disputed {
    named = wording.listed(disputed.map(marker => @markers[marker]))
    lines.push("{name}: its readings disagree, so it has no call at {named}.")
  }

  section("Follow-up", lines)
}

fn Report.explanations(self, failing: [MarkerRecord]) -> Text {
  var lines = List<Text>()
  if not failing.is_empty() {
    named = wording.listed(failing.map(record => @markers[record.marker]))
    lines.push("Before acting on these, check again without the unreliable {named}.")
  }

  for at, finding in findings.all(@pedigree, @advice, @log.has_resample_file) {
    number = "{at + 1}. "
    lines.push(number + finding.cause.title)
    for detail in ["In conflict: {names(@pedigree, finding.plants)}."] + finding.details {
      lines.push(" ".repeat(number.size) + detail)
    }
  }

  section("Explanations (each assumes the first suggestion of those above it)", lines)
}

fn Report.reading_errors(self) -> Text {
  given = @advice.given
  lines = @with_verdict(:reading_errors).map(plant => {
    conflicting = misreadings.conflicting_markers(given.rows, given.crosses[plant])
    "{@name(plant)}: {wording.listed(conflicting.map(marker => @markers[marker]))}"
  })

  section("Scattered reading errors, and the markers to read again", lines)
}

fn Report.unreliable_markers(self, failing: [MarkerRecord]) -> Text {
  records = misreadings.unreliable_markers(@advice.given, @advice.standard, @markers.size, failing)
  lines = records.map(record => {
    "{@markers[record.marker]} conflicts in {record.conflicting} of {record.checked} families."
  })

  section("Unreliable markers", lines)
}

// Says how the plant compares with the one side that it could be compared with.
fn Report.half_result(self, side: Side, tally: Tally) -> Text {
  if tally.agreed == 0 { return "" }
  " It agrees with {names(@pedigree, side)} at {markers(tally.agreed)}."
}

fn Report.gap(self, parent: Plant?) -> Text {
  if parent is some(plant) { "{@name(plant)} has no sample." } else { "one parent is unknown." }
}

fn Report.why_few_markers(self, plant: Plant) -> Text {
  parentage = @pedigree.parentages[plant]
  cross = @advice.given.crosses[plant]
  found = @advice.given.evidence[plant]
  match (cross.first.is_empty(), cross.second.is_empty()) {
    (true, true) => "no parent has a sample."
    (true, false) => @gap(parentage.first) + @half_result(cross.second, found.second)
    (false, true) => @gap(parentage.second) + @half_result(cross.first, found.first)
    (false, false) => {
      agreed = markers(found.both.agreed)
      "it agrees with both parents at only {agreed}, and needs {@advice.standard.min_markers}."
    }
  }
}

fn Report.why_unproven(self, plant: Plant) -> Text {
  if not @is_sampled(plant) { return "it has no sample." }
  given = @advice.given
  shortfall = verdicts.shortfall(
    @advice.standard,
    given.rows,
    given.crosses[plant],
    given.evidence[plant],
  ) else panic("a pedigree that lacks evidence has a shortfall")
  match shortfall {
    :few_markers => @why_few_markers(plant)
    :stand_ins => "it fits, but ancestors stand in for a parent that has no sample."
    :unshown(parents) => {
      "it shows too little of {names(@pedigree, parents)}, so the cross may have failed."
    }
  }
}

fn Report.other_parent(self, offer: Offer) -> Text {
  if offer.named.is_empty() { return "" }
  named = names(@pedigree, offer.named)
  " Suggested as the other parent: {named}{if offer.has_more() { ", among others" } else { "" }}."
}

fn Report.unproven(self) -> Text {
  offers = blanks.offers(@advice, @with_verdict(:unproven))
  lines = offers.all.map(offer => {
    "{@name(offer.child)}: {@why_unproven(offer.child)}{@other_parent(offer)}"
  })

  section("Not enough evidence", lines)
}

// These are often misspellings of a name in the other file.
fn Report.unnamed_samples(self) -> Text {
  var named = Set.of(@pedigree.listed)
  for link in @pedigree.ancestry.links { named.add(link.parent) }
  var lines = List<Text>()
  for plant in 0..@pedigree.sample_count {
    if not named.has(plant) { lines.push(@name(plant)) }
  }

  section("Samples that no pedigree names", lines)
}

fn Report.table_row(self, plant: Plant) -> List<Text> {
  counts: List<Text> = if @is_sampled(plant) {
    ["{@advice.given.evidence[plant].both.agreed}", "{@advice.given.evidence[plant].conflicts}"]
  } else {
    ["-", "-"]
  }

  parents = wording.parents(@pedigree, @pedigree.parentages[plant])
  [@name(plant), parents, counts[0], counts[1], @verdict(plant).text]
}

fn Report.table(self) -> Text {
  var rows: List<List<Text>> = [["plant", "parents", "agree", "conflict", "verdict"]]
  for plant in @with_parents() { rows.push(@table_row(plant)) }
  if rows.size == 1 { return "" }
  table = unicode.format_table(rows, [:left, :left, :right, :right])
  section("Pedigrees as declared", table.lines().map(line => "{line}"))
}

pub fn Report.text(self) -> Text {
  failing = misreadings.failing_markers(@advice.given, @advice.standard, @markers.size)
  @summary()
    + @follow_up()
    + @explanations(failing)
    + @reading_errors()
    + @unreliable_markers(failing)
    + @unproven()
    + @unnamed_samples()
    + @table()
}
