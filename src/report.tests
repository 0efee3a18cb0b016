import random
import ./careless { careless_nursery }
import ./fixtures { report_on, report_on_files, two_families }
import ./model { Model }
import ./nursery { Nursery }

test "reading errors and gaps are for the samples as given, and not as exchanged" {
  var plants = two_families()
  plants.cross("Slip Half", "Y1", "Y1")
  plants.declare("Slip", "X1", "X1")
  plants.declare("Half", "X1", "")
  plants.leave_unread("X1", 0, 12)
  for name in ["Slip", "Half"] { plants.leave_unread(name, 12, 100) }
  plants.misread("Slip", 3, 4)
  plants.exchange("X1", "Y1")

  // After the exchange, Slip and Half would have no marker in common with X1.
  text = report_on(plants)
  expect text.contains("Exchange the samples of X1 and Y1.")
  expect text.contains("again\n  Slip: m3\n")
  expect text.contains("Half: one parent is unknown. It agrees with X1 at 12 markers.")
}

test "a marker is judged only by pedigrees that aren't in conflict as given" {
  is_exchanged = each(false, true)
  var plants = two_families()
  plants.cross("Z", "A", "D")
  for name in ["X1", "Y1", "Z"] { plants.misread(name, 7, 8) }
  if is_exchanged { plants.exchange("X1", "Y1") }
  expect report_on(plants).contains("m7 conflicts in 3 of 3 families.") == not is_exchanged
}

test "a gap names the declared parent's side, and not one that's suggested" {
  var plants = two_families()
  plants.cross("F1", "A", "C")
  plants.cross("Z1 Z2", "F1", "F1")
  plants.cross("Half", "A", "D")
  plants.declare("F1", "A", "B")
  plants.declare("Half", "F1", "")
  plants.withhold("F1")
  text = report_on(plants)
  expect text.contains("Replace B with C as a parent of F1.")
  expect text.contains("Half: one parent is unknown. It agrees with A and B at 100 markers.")
}

type Descent = counted | written_out | through_selfed_parents

// Declares Line as selfed from a cross of the two, in one of the ways that a breeder could.
fn declare_line(edit plants: Nursery, first: Str, second: Str, descent: Descent) {
  plants.cross("F1", first, second)
  plants.cross("First", first, first)
  plants.cross("Second", second, second)
  plants.withhold("F1 First Second")
  match descent {
    :counted => plants.declare("Line", first, second, selfings: 5)
    :written_out => plants.declare("Line", "F1", "F1")
    :through_selfed_parents => plants.declare("Line", "First", "Second", selfings: 5)
  }
}

test "a line is confirmed if its cross took, and not if it comes from one parent" (
  seed: u16,
  descent: Descent,
  has_failed: Bool,
) {
  (first, second) = each(("Mother", "Father"), ("Father", "Mother"))
  var plants = Nursery(seed)
  plants.founders("Mother Father")
  plants.cross("Line", "Mother", if has_failed { "Mother" } else { "Father" }, selfings: 30)
  declare_line(edit plants, first, second, descent)
  text = report_on(plants)
  expect text.contains("  consistent           {if has_failed { 0 } else { 1 }}\n")
  expect text.contains("Line: it shows too little of Father, so the cross may have failed.")
    == has_failed
}

const marker_count = 14

// Eight plants from four founders. A few markers fail in some share of them, and there may be gaps,
// wrong parents and a founder's bad sample too.
fn with_bad_markers(seed: u16) -> Nursery {
  var rng = random.stream(seed, 0), plants = Nursery(seed, marker_count, allele_count: 3)
  plants.founders("F0 F1 F2 F3")
  failures = List.filled_by(Size(rng.between(1, 4)), _ => (rng.below(marker_count), rng.float()))
  for n in 0..8 {
    first = "F{rng.below(4)}"
    plants.cross("P{n}", first, "F{rng.below(4)}", selfings: if rng.chance(0.2) { 3 } else { 0 })
    if rng.chance(0.15) {
      plants.declare("P{n}", first, if rng.chance(0.3) { "" } else { "F0" })
    }

    for (marker, share) in failures {
      if rng.chance(0.3 + share) { plants.misread("P{n}", marker, marker + 1) }
    }

    if rng.chance(0.2) { plants.leave_unread("P{n}", 0, rng.below(6)) }
  }

  if rng.chance(0.4) { plants.misread("F0", 0, rng.below(marker_count)) }
  plants
}

test "the report names the unreliable markers that the model does" (seed: u16) {
  set_time_limit(120s)
  plants = with_bad_markers(seed)
  plain = Model(plants.pedigree_file(), plants.marker_file())
  text = report_on(plants)
  listed = text.lines().filter(line => line.starts_with("  m") and line.ends_with(" families."))
  expect listed.join("\n") == plain.unreliable_markers(marker_count).join("\n")

  failing = plain.markers_to_leave_out(marker_count).map(marker => "m{marker}")
  warning = "Before acting on these, check again without the unreliable {wording.listed(failing)}."
  expect text.count("Before acting") == if failing.is_empty() { 0 } else { 1 }
  if not failing.is_empty() {
    expect text.contains("of those above it)\n  {warning}\n  1. ")
  }
}

test "the nurseries with bad markers have both kinds, and conflicts that no marker explains" {
  var with_failing = 0, with_scattered = 0, with_unexplained = 0
  for seed in 0..60 {
    plants = with_bad_markers(u16(seed))
    plain = Model(plants.pedigree_file(), plants.marker_file())
    failing = plain.markers_to_leave_out(marker_count).size
    listed = plain.unreliable_markers(marker_count).size
    if failing > 0 { with_failing += 1 }
    if listed > failing { with_scattered += 1 }
    if failing == 0 and plain.conflicts() > 10 { with_unexplained += 1 }
  }

  expect with_failing >= 5 and with_scattered >= 5 and with_unexplained >= 5
}

test "the report's table has the model's numbers and verdicts" (seed: u16) {
  set_time_limit(120s)
  plants = careless_nursery(seed)
  plain = Model(plants.pedigree_file(), plants.marker_file())
  printed = report_on(plants)
  (_, some(table)) = printed.cut_text("verdict\n") else panic("the report ends with a table")
  expect table.lines().size
    == plain.pedigrees.count((_, cells) => not cells[0].is_empty() or not cells[1].is_empty())
  for line in table.lines() {
    words = line.words().list()
    expect words.join(" ").ends_with(" {plain.judged(words[0])}")
  }
}

test "reversing calls doesn't change the report" (seed: u16) {
  plants = careless_nursery(seed)
  var rng = random.stream(seed, 2), lines = List<Text>()
  for line in plants.marker_file().lines() {
    var cells = List<Text>()
    for cell in line.split(',') {
      cells.push(if cell.cut('/') is (a, some(b)) and rng.chance(0.5) { "{b}/{a}" } else { cell })
    }

    lines.push(cells.join(","))
  }

  expect report_on_files(plants.pedigree_file(), lines.join("\n")) == report_on(plants)
}

// The table at the end is left out, since it shows the parents as they were written.
test "reversing parents doesn't change the report" (seed: u16) {
  plants = careless_nursery(seed)
  var rng = random.stream(seed, 3), lines = List<Text>()
  for at, line in plants.pedigree_file().lines() {
    [name, first, second, selfings] = line.split(',').list() else panic("a row has four cells")
    lines.push(if at > 0 and rng.chance(0.5) { "{name},{second},{first},{selfings}" } else { line })
  }

  expect report_on_files(lines.join("\n"), plants.marker_file()).cut_text("Pedigrees as declared").0
    == report_on(plants).cut_text("Pedigrees as declared").0
}

test "markers that are missing everywhere change only the report's first line" (seed: u16) {
  plants = careless_nursery(seed)
  var padded = ""
  for at, line in plants.marker_file().lines() {
    extra = List.filled_by(100, n => if at == 0 { "extra{n}" } else { "-" })
    padded.add("{line},{extra.join(",")}\n")
  }

  expect report_on_files(plants.pedigree_file(), padded).lines()[1..]
    == report_on(plants).lines()[1..]
}
