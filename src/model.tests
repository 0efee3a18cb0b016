// A slow, plain count of conflicts and verdicts, from the text of a nursery's two files. It breeds
// every call that a pedigree could produce, and calls nothing of the program's.

const values: List<Text> = ["0", "1", "2", "X"]

type Call = (Text, Text)

// `pedigrees` has each plant's parents and selfings, and `samples` its cells.
pub data Model { pedigrees: Map<Text, List<Text>>, samples: Map<Text, List<Text>> }

fn by_name(file: Str) -> Map<Text, List<Text>> {
  Map.of(file.lines()[1..], line => {
    cells: List<Text> = line.split(',').map(cell => "{cell}")
    (cells[0], copy cells[1..])
  })
}

pub fn Model.new(pedigree_file: Str, marker_file: Str) -> Model {
  Model { pedigrees: by_name(pedigree_file), samples: by_name(marker_file) }
}

fn call_in(cell: Str) -> Call? {
  (a, b) = cell.cut('/')
  (a, try b)
}

fn offspring(first: [Call], second: [Call]) -> List<Call> {
  from_second = Set.of(second.flat_map(((a, b)) => [a, b]))
  var children = Set<Call>()
  for a in Set.of(first.flat_map(((a, b)) => [a, b])) {
    for b in from_second { children.extend([(a, b), (b, a)]) }
  }

  children.keys()
}

fn Model.could_be(self, name: Str, marker: Size) -> List<Call> {
  anything = values.flat_map(a => values.map(b => (a, b)))
  if name.is_empty() { return anything }
  cells = @samples.get(name) else return @could_be_bred(name, marker)
  if call_in(cells[marker]) is some(call) { [call] } else { anything }
}

fn Model.could_be_bred(self, name: Str, marker: Size) -> List<Call> {
  some([first, second, selfings]) = @pedigrees.get(name) else panic("every plant has a row")
  crossed = if first == second {
    @could_be(first, marker).flat_map(call => offspring([call], [call]))
  } else {
    offspring(@could_be(first, marker), @could_be(second, marker))
  }

  bred = if selfings is "" | "0" {
    crossed
  } else {
    crossed.flat_map(call => offspring([call], [call]))
  }

  Set.of(bred).keys()
}

pub fn Model.conflicts(self) -> Int {
  var total = 0
  for name, cells in @samples {
    for marker, cell in cells {
      if call_in(cell) is some(call) and not @could_be_bred(name, marker).has(call) { total += 1 }
    }
  }

  total
}

// Whether the plant was read at the marker, or has no sample but both of its parents were.
fn Model.is_read(self, name: Str, marker: Size) -> Bool {
  if @samples.get(name) is some(cells) { return call_in(cells[marker]) is not none }
  some([first, second, _]) = @pedigrees.get(name) else return false
  @is_read(first, marker) and @is_read(second, marker)
}

// The plant if it has a sample, and otherwise its nearest ancestors that have.
fn Model.sampled_for(self, name: Str) -> Set<Text> {
  if @samples.has(name) { return Set.of(["{name}"]) }
  some([first, second, _]) = @pedigrees.get(name) else return Set()
  @sampled_for(first).union(@sampled_for(second))
}

// The two parents of the cross that the plant comes from, looking past unsampled selfings.
fn Model.crossed_parents(self, name: Str) -> (Text, Text) {
  some([first, second, _]) = @pedigrees.get(name) else return ("", "")
  if first == second and not @samples.has(first) {
    @crossed_parents(first)
  } else {
    (first, second)
  }
}

fn Model.is_selfed(self, name: Str) -> Bool {
  some([first, second, selfings]) = @pedigrees.get(name) else panic("every plant has a row")
  selfings is not "" | "0" or (first == second and not @samples.has(first))
}

// Whether the plant could have this call if `parent` were right, whatever its mate was.
fn Model.fits_alone(self, name: Str, call: Call, parent: Str, marker: Size) -> Bool {
  hybrids = offspring(@could_be(parent, marker), @could_be("", marker))
  hybrids.has(call)
    or (@is_selfed(name) and hybrids.any(each => offspring([each], [each]).has(call)))
}

// Whether the call has a value that `parent` could have given, and `mate` couldn't.
fn Model.points_to(self, call: Call, parent: Str, mate: Str, marker: Size) -> Bool {
  own = @could_be(parent, marker).flat_map(((a, b)) => [a, b])
  mates = @could_be(mate, marker).flat_map(((a, b)) => [a, b])
  [call.0, call.1].any(value => own.has(value) and not mates.has(value))
}

// The error rate is 1%.
fn is_above_allowance(count: Int, compared: Int) -> Bool {
  expected = F64(compared) / 100.0
  F64(count) > max(1.0, expected + 3.0 * expected.sqrt())
}

// `fits` has an item for each marker that was compared.
fn has_too_many_conflicts(fits: [Bool]) -> Bool {
  is_above_allowance(fits.count(fit => not fit), fits.size)
}

// The last three cells of the plant's row in the report's table, with one space between them.
pub fn Model.judged(self, name: Str) -> Text {
  cells = @samples.get(name) else return "- - not enough evidence"
  (first, second) = @crossed_parents(name)
  var with_first = List<Bool>(), with_second = List<Bool>(), with_both = List<Bool>(), conflicts = 0
  var showing_first = 0, showing_second = 0
  for marker, cell in cells {
    call = call_in(cell) else continue
    fits = @could_be_bred(name, marker).has(call)
    if not fits { conflicts += 1 }
    if @is_read(first, marker) { with_first.push(@fits_alone(name, call, first, marker)) }
    if @is_read(second, marker) { with_second.push(@fits_alone(name, call, second, marker)) }
    if not @is_read(first, marker) or not @is_read(second, marker) { continue }
    with_both.push(fits)
    if fits and @points_to(call, first, second, marker) { showing_first += 1 }
    if fits and @points_to(call, second, first, marker) { showing_second += 1 }
  }

  agreed = with_both.count(fit => fit)
  has_stand_ins = [first, second].any(parent => @sampled_for(parent).size >= 2)
  may_have_failed = @is_selfed(name)
    and @sampled_for(first) != @sampled_for(second)
    and not is_above_allowance(min(showing_first, showing_second), with_both.size)
  verdict = if [with_first, with_second, with_both].any(fits => has_too_many_conflicts(fits)) {
    "in conflict"
  } else if agreed < 10 or has_stand_ins or may_have_failed {
    "not enough evidence"
  } else if conflicts > 0 {
    "reading errors"
  } else {
    "consistent"
  }

  "{agreed} {conflicts} {verdict}"
}

pub fn Model.exchanged(self, a: Str, b: Str) -> Model {
  var samples = @samples
  samples[a] = @samples.get(b) else panic("only samples are exchanged")
  samples[b] = @samples.get(a) else panic("only samples are exchanged")
  Model { pedigrees: @pedigrees, samples }
}

fn Model.is_in_conflict(self, name: Str) -> Bool { @judged(name).ends_with("in conflict") }

// How many of these plants' families conflict at the marker, and how many checked it. A family is
// known by its parents' names, so this is for files in which every parent has a sample.
fn Model.family_counts(self, plants: [Text], marker: Size) -> (Int, Int) {
  var conflicting = Set<(Text, Text)>(), checked = Set<(Text, Text)>()
  for name in plants {
    cells = @samples.get(name) else panic("only samples are counted")
    call = call_in(cells[marker]) else continue
    (first, second) = @crossed_parents(name)
    family = if first < second { (first, second) } else { (second, first) }
    if not @could_be_bred(name, marker).has(call) { conflicting.add(family) }
    if @is_read(first, marker) and @is_read(second, marker) { checked.add(family) }
  }

  (conflicting.size, checked.union(conflicting).size)
}

fn Model.without(self, markers: [Size]) -> Model {
  var samples = @samples
  for _, edit cells in samples {
    for marker in markers { cells[marker] = "-" }
  }

  Model { pedigrees: @pedigrees, samples }
}

// The markers that the report should say to check again without.
pub fn Model.markers_to_leave_out(self, marker_count: Size) -> List<Size> {
  failing = List.filled_by(marker_count, marker => Size(marker)).filter(marker => {
    (conflicting, checked) = @family_counts(@samples.keys(), marker)
    conflicting >= 3 and conflicting > checked - conflicting
  })

  rest = @without(failing)
  accused = @samples.keys().filter(name => @is_in_conflict(name))
  cleared = accused.count(name => {
    agreed = rest.judged(name).cut(' ').0.to_int() else panic("a sample has a count")
    agreed >= 10 and not rest.is_in_conflict(name)
  })

  if cleared > accused.size - cleared { failing } else { [] }
}

// The lines under "Unreliable markers".
pub fn Model.unreliable_markers(self, marker_count: Size) -> List<Text> {
  failing = @markers_to_leave_out(marker_count)
  passing = @samples.keys().filter(name => not @is_in_conflict(name))
  var lines = List<Text>()
  for marker in 0..marker_count {
    plants = if failing.has(marker) { @samples.keys() } else { passing }
    (conflicting, checked) = @family_counts(plants, marker)
    if failing.has(marker) or (conflicting >= 3 and F64(conflicting) / F64(checked) >= 0.2) {
      lines.push("  m{marker} conflicts in {conflicting} of {checked} families.")
    }
  }

  lines
}

// The model with other parents written in the plant's row.
pub fn Model.with_parents(self, name: Str, first: Str, second: Str) -> Model {
  var pedigrees = @pedigrees
  edit cells = pedigrees.get(name) else panic("every plant has a row")
  cells[0] = first
  cells[1] = second
  Model { pedigrees, samples: @samples }
}

// Writes each other sample into the plant's blank, and returns those that fit, with the fewest
// conflicts first.
pub fn Model.fits_for_blank(self, name: Str) -> List<Text> {
  some([first, second, _]) = @pedigrees.get(name) else panic("every plant has a row")
  if first.is_empty() == second.is_empty() or not @samples.has(first + second) { return [] }
  var fits = List<(Int, Text)>()
  for other, _ in @samples {
    if other == name { continue }
    judged = @with_parents(name, first + second, other).judged(name)
    if judged.ends_with("consistent") or judged.ends_with("reading errors") {
      conflicts = judged.words().get(1)?.to_int() else panic("a sample has a count")
      fits.push((conflicts, other))
    }
  }

  fits.sorted_by(fit => fit.0).map(fit => fit.1)
}

// Whether the plant has a sample, or each of its lines of descent leads back to one.
fn Model.is_traced(self, name: Str) -> Bool {
  if @samples.has(name) { return true }
  some([first, second, _]) = @pedigrees.get(name) else return false
  @is_traced(first) and @is_traced(second)
}

// Whether the plant's cross, if it fits, says anything for `sample`, which is the plant's own or is
// alone on one side.
pub fn Model.may_confirm(self, name: Str, sample: Str) -> Bool {
  if sample != name and (@matches(name, sample) or @matches(sample, name)) { return false }
  (first, second) = @crossed_parents(name)
  if not @is_selfed(name) { return true }
  if not @is_traced(first) or not @is_traced(second) { return false }
  if sample == name or @sampled_for(first) == @sampled_for(second) { return true }
  is_first = @sampled_for(first).keys() == ["{sample}"]
  if is_first { @shows(name, first, second) } else { @shows(name, second, first) }
}

// Whether the line has more values that point to `parent` than reading errors would give it.
fn Model.shows(self, name: Str, parent: Str, mate: Str) -> Bool {
  cells = @samples.get(name) else panic("only a sample shows a parent")
  var compared = 0, showing = 0
  for marker, cell in cells {
    call = call_in(cell) else continue
    if not @is_read(parent, marker) or not @is_read(mate, marker) { continue }
    compared += 1
    fits = @could_be_bred(name, marker).has(call)
    if fits and @points_to(call, parent, mate, marker) { showing += 1 }
  }

  is_above_allowance(showing, compared)
}

// Whether the other sample has most of this one's calls, and differs only by reading errors.
fn Model.matches(self, name: Str, other: Str) -> Bool {
  (some(cells), some(others)) =
    (@samples.get(name), @samples.get(other)) else panic("only samples match")
  var are_same = List<Bool>(), unread = 0
  for marker, cell in cells {
    (a, b) = call_in(cell) else continue
    if call_in(others[marker]) is some(call) {
      are_same.push(call == (a, b) or call == (b, a))
    } else {
      unread += 1
    }
  }

  agreed = are_same.count(is_same => is_same)
  agreed >= 10 and agreed > unread and not has_too_many_conflicts(are_same)
}
