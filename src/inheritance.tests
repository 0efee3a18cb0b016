// Reads a call such as "AB", or "--" for a missing one.
fn call(letters: Str) -> Call {
  if letters == "--" { :missing } else { :pair(letters[0], letters[1]) }
}

fn one_marker(calls: [Call]) -> List<Row> { calls.map(each => Frozen.of(List.filled(1, each))) }

fn compare_calls(child: Call, first: Call, second: Call, is_selfed: Bool) -> Comparison {
  cross = Cross { child: 0, first: [1], second: [2], is_selfed }
  compare(one_marker([child, first, second]), cross, 0)
}

fn trio(child: Str, first: Str, second: Str, is_selfed: Bool = false) -> Comparison {
  compare_calls(call(child), call(first), call(second), is_selfed)
}

test "each parent has to give one value" {
  expect trio("AB", "AA", "BB") == Comparison { first: :agrees, second: :agrees, both: :agrees }
  expect trio("AA", "AA", "BB")
    == Comparison { first: :agrees, second: :conflicts, both: :conflicts }
  expect trio("AB", "AA", "AA") == Comparison { first: :agrees, second: :agrees, both: :conflicts }
}

test "a selfed line may have two copies of one parent's value, but no new value" {
  expect trio("AA", "AA", "BB", is_selfed: true)
    == Comparison { first: :silent, second: :silent, both: :agrees }
  expect trio("CC", "AA", "BB", is_selfed: true).both == :conflicts
  expect trio("AB", "AB", "CC", is_selfed: true).both == :conflicts
}

test "a missing call is in no comparison" {
  expect trio("--", "AA", "BB") == Comparison { first: :unread, second: :unread, both: :unread }
  expect trio("AB", "AA", "--") == Comparison { first: :agrees, second: :unread, both: :unread }
  expect trio("CC", "AA", "--") == Comparison { first: :conflicts, second: :unread, both: :unread }
}

test "a side with several plants can give a value of any of them, once all are read" {
  cross = Cross { child: 0, first: [1, 2], second: [3], is_selfed: false }
  expect compare(one_marker(["BC", "AA", "BB", "CC"].map(call)), cross, 0).both == :agrees
  expect compare(one_marker(["BC", "AA", "--", "CC"].map(call)), cross, 0).both == :unread
}

fn offspring(first: Call, second: Call) -> List<Call> {
  (:pair(a, b), :pair(c, d)) = (first, second) else return []
  [Call.pair(a, c), :pair(a, d), :pair(b, c), :pair(b, d)].flat_map(child => [
    child,
    flipped(child),
  ])
}

fn flipped(call_read: Call) -> Call {
  if call_read is :pair(a, b) { :pair(b, a) } else { :missing }
}

test "a call agrees exactly if breeding can produce it" {
  var calls = List<Call>()
  for a in 0..4 {
    for b in 0..4 { calls.push(:pair(u32(a), u32(b))) }
  }

  for first in calls {
    for second in calls {
      hybrids = offspring(first, second)
      lines = hybrids.flat_map(hybrid => offspring(hybrid, hybrid))
      for child in calls {
        expect compare_calls(child, first, second, false).has_conflict() == not hybrids.has(child)
        expect compare_calls(child, first, second, true).has_conflict() == not lines.has(child)
      }
    }
  }
}
