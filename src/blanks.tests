import ./fixtures { advice_of, pedigree_of, results_in, two_families }
import ./nursery { Nursery }
import ./report { Report }

fn report_on(plants: Nursery, verified: Str = "") -> Text {
  markers = results_in(plants.marker_file()).markers
  Report { pedigree: pedigree_of(plants), markers, advice: advice_of(plants, verified) }.text()
}

// What the plant's line under "Not enough evidence" suggests, or "" if it suggests nothing.
fn suggested_in(printed: Str, name: Str) -> Text {
  (_, some(section)) = printed.cut_text("\nNot enough evidence\n") else panic("no such section")
  line = section.lines().first_where(each => each.starts_with("  {name}: ")) else panic("no line")
  line.cut_text(" Suggested as the other parent: ").1 else ""
}

// Open is from A x C, but is declared from A alone.
fn open_pollinated() -> Nursery {
  var plants = two_families()
  plants.cross("Open", "A", "C")
  plants.declare("Open", "A", "")
  plants
}

// Adds a plant with the same sample as `source`, and no declared parent.
fn add_twin(edit plants: Nursery, name: Str, source: Str) {
  plants.founders(name)
  plants.mislabel(name, source)
}

test "a descendant isn't offered or counted, even through a plant that has no sample" {
  parent = each("Open", "Between", "A")
  var plants = open_pollinated()
  plants.cross("Between", "Open", "Open")
  plants.withhold("Between")
  for name in ["T1", "T2", "T3"] { add_twin(edit plants, name, "Open") }
  plants.declare("T1", parent, "Lost")
  expect suggested_in(report_on(plants), "Open")
    == if parent == "A" { "C, T1 and T2, among others." } else { "C, T2 and T3." }
}

test "nor is a plant that an explanation makes a descendant" {
  var plants = open_pollinated()
  plants.cross("Kid", "Open", "D")
  plants.declare("Kid", "B", "D")
  add_twin(edit plants, "Late", "C")
  plants.misread("Late", 12, 100, "-")
  expect suggested_in(report_on(plants), "Open") == "C and Late."

  // Kid's gaps keep it from being compared with Late.
  plants.misread("Kid", 0, 12, "-")
  plants.declare("Late", "Kid", "Lost")
  printed = report_on(plants)
  expect printed.contains("Replace B with Open as a parent of Kid.")
  expect suggested_in(printed, "Open") == "C."
}

test "plants that fit each other's blanks aren't suggested in a loop" {
  var plants = open_pollinated()
  for name in ["Second", "Third"] { add_twin(edit plants, name, "Open") }
  plants.declare("Second Third", "A", "")
  printed = report_on(plants)
  expect suggested_in(printed, "Open") == "C, Second and Third."
  expect suggested_in(printed, "Second") == "C and Third."
  expect suggested_in(printed, "Third") == "C."
}

test "a plant that's only among the others can still have the first as its parent" {
  var plants = open_pollinated()
  for name in ["T1", "T2"] { add_twin(edit plants, name, "C") }
  add_twin(edit plants, "Second", "Open")
  plants.declare("Second", "A", "")
  printed = report_on(plants)
  expect suggested_in(printed, "Open") == "C, T1 and T2, among others."
  expect suggested_in(printed, "Second") == "C, Open and T1, among others."
}

test "a suspect sample isn't offered, unless a new one has verified it" {
  var plants = two_families()
  plants.founders("Stranger")
  plants.cross("Z", "B", "C")
  plants.cross("Open", "A", "Stranger")
  plants.declare("Open", "A", "")
  plants.mislabel("C", "Stranger")
  plants.withhold("Stranger")
  expect report_on(plants).contains("The sample of C conflicts with its offspring in several")
  expect suggested_in(report_on(plants), "Open") == ""
  expect suggested_in(report_on(plants, verified: "C"), "Open") == "C."
}

test "a sample that's suspect only until it's exchanged is offered under its right name" {
  var plants = open_pollinated()
  plants.cross("Z", "A", "D")
  plants.cross("W", "B", "C")
  plants.exchange("C", "D")
  printed = report_on(plants)
  expect printed.contains("Exchange the samples of C and D.")
  expect suggested_in(printed, "Open") == "C."
}

test "the plant's own sample is the one that an exchange leaves it" {
  var plants = open_pollinated()
  plants.exchange("Open", "X1")
  printed = report_on(plants)
  expect printed.contains("Exchange the samples of X1 and Open.")
  expect suggested_in(printed, "Open") == "C."
}

test "nothing is suggested beside a parent that has no sample, whatever stands in for it" {
  var plants = two_families()
  plants.cross("Between", "A", each("A", "B"))
  plants.cross("Open", "Between", "C")
  plants.declare("Open", "Between", "")
  plants.withhold("Between")
  expect suggested_in(report_on(plants), "Open") == ""
}

test "a plant that's in conflict with its named parent gets no suggestion" {
  var plants = open_pollinated()
  plants.exchange("Open", "Y1")
  printed = report_on(plants)
  expect printed.contains("Exchange the samples of Y1 and Open.")
  expect not printed.contains("other parent")
}

test "a plant fits with as many conflicts as reading errors explain, and no more" {
  errors: Size = each(4, 5)
  var plants = open_pollinated()
  plants.misread("C", 0, errors)
  plants.misread("Open", 0, errors, "Y/Y")
  plants.misread("A", 0, errors, "Y/Y")
  plants.withhold("X1 X2 Y1 Y2")
  expect suggested_in(report_on(plants), "Open") == if errors == 4 { "C." } else { "" }
}
