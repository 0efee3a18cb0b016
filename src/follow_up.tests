// Drawn follow-ups, which are run through the command and compared with a plain merge of the files.
import random
import server/scenarios { run_command, write_file }
import ./main { with_tool }
import ./merging { Merge }
import ./nursery { Nursery }

// Some of the file's rows and columns in any order, with gaps, slips and values in the other order.
// A few rows have another plant's sample.
fn later_file(edit rng: random.Rng, marker_file: Str) -> Text {
  rows = marker_file.lines().map(line => line.split(',').map(cell => "{cell}"))
  var columns = List.filled_by(rows[0].size - 1, at => at + 1)
  var chosen = List.filled_by(rows.size - 1, at => at + 1)
  rng.shuffle(edit columns)
  rng.shuffle(edit chosen)
  columns.truncate(rng.between(1, columns.size))
  var text = "sample,{columns.map(column => rows[0][column]).join(",")}\n"
  for plant in chosen[..rng.between(0, chosen.size)] {
    source = if rng.chance(0.15) { chosen[0] } else { plant }
    text.add(rows[plant][0])
    for column in columns {
      cell = rows[source][column]
      match rng.below(12) {
        0 => text.add(",-")
        1 => text.add(",{rng.below(2)}/9")
        2..=6 if cell.cut('/') is (a, some(b)) => text.add(",{b}/{a}")
        else => text.add(",{cell}")
      }
    }

    text.add("\n")
  }

  text
}

fn without_explanations(printed: Str) -> Text {
  printed.split_text("\n\n").filter(part => not part.starts_with("Explanations")).join("\n\n")
}

// Runs a drawn follow-up of a nursery with a swap, and returns the section that it printed.
fn expect_merge_by_hand(seed: u16) -> Text {
  var rng = random.stream(seed, 0), plants = Nursery(seed, marker_count: 12)
  plants.founders("A B C D")
  plants.cross("X1 X2", "A", "B")
  plants.cross("Y1 Y2", "C", "D")
  in_the_field = plants.marker_file()
  plants.exchange("X1", "Y1")
  plants.withhold("B")
  plants.leave_unread("X2", 0, rng.below(13))
  write_file("p", plants.pedigree_file())
  write_file("m", plants.marker_file())

  without = List.filled_by(Size(rng.below(4)), _ => "m{rng.below(12)}")
  var merge = Merge(plants.marker_file(), without)
  var options = without.map(marker => "--without {marker}")
  for n in 0..rng.below(4) {
    file = later_file(edit rng, plants.marker_file())
    write_file("./r{n}", file)
    merge.reread(file)
    options.insert(0, "--reread r{n}")
  }

  // The kinds of option are given in the opposite order to the one in which they apply.
  for n in 0..rng.below(4) {
    file = later_file(edit rng, if rng.chance(0.5) { in_the_field } else { plants.marker_file() })
    write_file("./s{n}", file)
    merge.resample(file, min_markers: 4)
    options.insert(n, "--resample s{n}")
  }

  write_file("merged", merge.marker_file())
  outcome = run_command("p m --min-markers 4 {options.join(" ")}")
  by_hand = run_command("p merged --min-markers 4")
  (summary, some(rest)) = by_hand.stdout.cut_text("\n\n") else panic("a table follows the summary")
  expect outcome.exit_code == by_hand.exit_code and outcome.stderr == ""

  // A verified sample changes the explanations, and nothing else.
  printed = outcome.stdout.replace("Relatives or new samples", "Relatives")
  expected = "{summary}\n{merge.section()}\n{rest}"
  expect without_explanations(printed) == without_explanations(expected)
  if merge.verified.is_empty() { expect printed == expected }
  for name in ["X1", "Y1"] {
    if merge.verified.has(name) { expect not printed.contains("samples of X1 and Y1.") }
  }

  merge.section()
}

test "a follow-up gives the report on the files as the model merges them" (seed: u16)
    with scenarios {
  set_time_limit(120s)
  with_tool(() => { _ = expect_merge_by_hand(seed) })
}

test "the drawn follow-ups have every kind of line" with scenarios {
  with_tool(() => {
    var lines = ""
    for seed in 0..40 { lines.add(expect_merge_by_hand(u16(seed))) }
    kinds = ["Left", "first", "verifies", "differs", "compared, and rep", "isn't used", "disagree"]
    for kind in kinds { expect lines.count(kind) >= 3 }
  })
}
