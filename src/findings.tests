import ./fixtures { advice_of, findings_on, pedigree_of, two_families }
import ./nursery { Nursery }

// Each finding's title and details, one to a line, without the numbers of conflicts.
fn found(plants: Nursery, verified: Str = "") -> Text {
  pedigrees = pedigree_of(plants)
  findings_on(plants, verified)
    .flat_map(finding => {
      ["{finding.cause.title}", "In conflict: {names(pedigrees, finding.plants)}."]
        + finding.details
    })
    .map(line => line.cut_text(" Total conflicts").0)
    .join("\n")
}

test "two swaps are explained in turn, the larger first" {
  var plants = two_families()
  plants.cross("Z1 Z2", "A", "D")
  plants.exchange("B", "C")
  plants.exchange("X1", "Z1")
  expect found(plants) == """
    Exchanged samples
    In conflict: X2, Y1 and Y2.
    Exchange the samples of B and C.
    Exchanged samples
    In conflict: X1 and Z1.
    Exchange the samples of X1 and Z1.
    """
}

test "three samples in a ring take two swaps" {
  var plants = two_families()
  plants.cross("Z1 Z2", "A", "D")
  plants.exchange("X1", "Y1")
  plants.exchange("Y1", "Z1")
  suggested = advice_of(plants)
  expect suggested.explanations.size == 2 and suggested.revised.corrected.total_conflicts() == 0
}

test "swaps that the markers can't tell apart are all listed" {
  var plants = two_families()
  plants.exchange("X1", "Y1")
  plants.exchange("X2", "Y2")
  plants.cross("X3", "A", "B")
  plants.cross("Y3", "C", "D")
  expect found(plants) == """
    Exchanged samples
    In conflict: X1 and Y1.
    The markers allow any one of these. The first fits best.
    - Exchange the samples of X1 and Y1.
    - Exchange the samples of X1 and Y2.
    - Exchange the samples of X2 and Y1.
    Exchanged samples
    In conflict: X2 and Y2.
    Exchange the samples of X2 and Y2.
    """
}

test "a wrong parent is replaced for the whole family at once" {
  var plants = two_families()
  plants.cross("Z1 Z2", "A", "C", selfings: 5)
  plants.declare("Z1 Z2", "A", "B", selfings: 5)
  expect found(plants) == """
    Wrong parent
    In conflict: Z1 and Z2.
    Replace B with C as a parent of Z1 and Z2.
    """
}

test "a wrong parent of an unsampled hybrid shows in its offspring" {
  var plants = two_families()
  plants.cross("F1", "A", "C")
  plants.cross("Z1 Z2", "F1", "F1")
  plants.declare("F1", "A", "B")
  plants.withhold("F1")
  expect found(plants).ends_with("Z1 and Z2.\nReplace B with C as a parent of F1.")
}

test "a selfing may have been of another plant, or a cross, and a cross may have been a selfing" {
  var plants = two_families()
  plants.cross("Other", "C", "C")
  plants.cross("Crossed", "A", "D")
  plants.cross("Selfed", "B", "B")
  plants.declare("Other Crossed", "A", "A")
  plants.declare("Selfed", "B", "D")
  lines = found(plants)
  expect lines.contains("Replace A with C as the selfed parent of Other.")
  expect lines.contains("Replace A with D on one side of the selfing of Crossed.")
  expect lines.contains("Replace D with B as a parent of Selfed.")
}

test "a selfing of an unsampled plant becomes a cross only if both its sides can be compared" {
  (first, second) = each(("B", ""), ("", "B"))
  var plants = two_families()
  plants.cross("F1", "C", "C")
  plants.cross("Z", "F1", "F1")
  plants.declare("F1", first, second)
  plants.withhold("F1 Y1 Y2")
  expect found(plants).contains("Replace B with C as a parent of F1.")
  expect not found(plants).contains("on one side of the selfing")
}

test "without other relatives, a wrong parent looks just like a swap" {
  var plants = Nursery()
  plants.founders("A B C")
  plants.cross("X", "A", "B")
  plants.exchange("B", "C")
  expect found(plants) == """
    Wrong parent or mislabeled sample
    In conflict: X.
    The markers allow any one of these. The first fits best.
    - Exchange the samples of B and C.
    - Replace B with C as a parent of X.
    Or the sample of B is a stray, since this doesn't show where it belongs.
    """
}

test "a tie between two parents isn't settled by which is written first" {
  (first, second) = each(("A", "B"), ("B", "A"))
  var plants = Nursery()
  plants.founders("A B C")
  plants.cross("X", "A", "C")
  plants.declare("X", first, second)
  plants.mislabel("B", "A")
  plants.cross("Y1", "A", "A")
  plants.cross("Y2", "A", "A")
  plants.declare("Y2", "B", "B")
  expect found(plants)
    .contains("- Replace A with C as a parent of X.\n- Replace B with C as a parent of X.")
}

test "two suggestions don't make a loop between them" {
  var plants = Nursery()
  plants.founders("A B Hidden")
  plants.cross("P", "Hidden", "Hidden")
  plants.cross("Q", "P", "P")
  plants.cross("A1", "A", "B")
  plants.withhold("Hidden")
  plants.declare("P", "A", "")
  plants.declare("Q", "B", "")
  lines = found(plants)
  expect lines.contains("with Q as a parent of P") != lines.contains("with P as a parent of Q")
}

// Two families with a grandchild of both, and an unrelated plant's sample under this name.
fn with_stranger_as(name: Str) -> Nursery {
  var plants = two_families()
  plants.cross("Kid", "X1", "Y1")
  plants.put_stranger_in(name)
  plants
}

test "conflicts on all sides of a sample show that it's mislabeled" {
  expect found(with_stranger_as("X1")) == """
    Mislabeled sample
    In conflict: X1 and Kid.
    The sample of X1 conflicts with both its parents and its offspring.
    No relative confirms it, and no exchange explains it. Take a new sample.
    """
}

test "a sample that fits neither of two confirmed parents is taken to be mislabeled" {
  expect found(with_stranger_as("X2")) == """
    Mislabeled sample
    In conflict: X2.
    The markers rule out A and B. No exchange or other parent explains it.
    Unless both parents are wrong, take a new sample of X2.
    """
}

test "a parent with one family can't be told from its sample" {
  expect found(with_stranger_as("B")) == """
    Wrong parent or mislabeled sample
    In conflict: X1 and X2.
    The markers rule out B. No exchange or other parent explains it.
    No relative confirms B. To tell which it is, sample again.
    """
}

test "confirmed samples show a wrong parent, even if the true one has no sample" {
  var plants = two_families()
  plants.unsampled_founders("Stranger")
  plants.cross("Z", "A", "Stranger")
  plants.cross("Kid", "Z", "Z")
  plants.declare("Z", "A", "B")
  expect found(plants) == """
    Wrong parent
    In conflict: Z.
    The markers rule out B. No exchange or other parent explains it.
    Relatives confirm the samples. Ask the breeder.
    """
}

test "a second sample of a half sibling isn't taken for a wrong parent" {
  var plants = two_families()
  plants.cross("Z", "A", "C")
  plants.mislabel("X1", "Z")
  expect found(plants) == """
    Wrong parent or mislabeled sample
    In conflict: X1.
    The markers allow any one of these. The first fits best.
    - Replace B with C as a parent of X1.
    - Replace B with Z as a parent of X1.
    The sample of X1 matches Z, and may be a duplicate.
    """
}

test "a parent that fits clearly worse isn't listed beside the best" {
  (misread, is_listed) = each((2, true), (3, false))
  var plants = two_families()
  plants.add_twin("Twin", "C")
  plants.cross("Z", "A", "C")
  plants.declare("Z", "A", "B")
  plants.misread("Twin", 0, Size(misread))
  expect found(plants).contains("Replace B with C")
  expect found(plants).contains("Replace B with Twin") == is_listed
}

test "a parent that was wrongly declared twice is replaced twice, with a word of doubt" {
  var plants = two_families()
  plants.founders("E")
  plants.declare("X1", "A", "E")
  plants.declare("Y1", "C", "E")
  lines = found(plants)
  doubt = "Or the sample of E is a stray, since this doesn't show where it belongs."
  expect lines.contains("Replace E with B as a parent of X1.\n{doubt}")
  expect lines.contains("Replace E with D as a parent of Y1.\n{doubt}")
  expect lines.count("Wrong parent or mislabeled sample") == 2
}

test "a parent that leaves only the usual reading errors is listed, however good the best" {
  var plants = Nursery(marker_count: 1000)
  plants.founders("A B C")
  plants.add_twin("Twin", "C")
  plants.cross("X", "A", "B")
  plants.cross("Z", "A", "C")
  plants.declare("Z", "A", "B")
  plants.misread("Twin", 0, 10)
  expect found(plants).contains("Replace B with Twin")
}

test "a swap that repairs only one of its two plants comes with a word of doubt" {
  var plants = with_stranger_as("X2")
  plants.declare("X1", "A", "D")
  plants.withhold("Kid")
  plants.cross("X3", "A", "B")
  expect found(plants).contains("Exchange the samples of X1 and X2.")
  expect found(plants)
    .contains("Or the sample of X2 is a stray, since this doesn't show where it belongs.")
}

test "a plant that fits one of its parents isn't taken for a stray, on either side" {
  (first, second) = each(("A", "B"), ("B", "A"))
  var plants = two_families()
  plants.unsampled_founders("Stranger")
  plants.cross("Z", "A", "Stranger")
  plants.declare("Z", first, second)
  expect found(plants) == """
    Wrong parent or mislabeled sample
    In conflict: Z.
    The markers rule out B. No exchange or other parent explains it.
    No relative confirms Z. To tell which it is, sample again.
    """
}

test "siblings' samples are doubted if the rest of their family fits, and not if it all fails" {
  has_true_siblings = each(true, false)
  var plants = two_families()
  plants.unsampled_founders("Stranger")
  plants.cross("Z1 Z2", "A", "Stranger")
  plants.declare("Z1 Z2", "A", "D")
  if has_true_siblings { plants.cross("T1 T2 T3 T4 T5 T6 T7", "A", "D") }
  expect found(plants).ends_with(
    if has_true_siblings {
      "No relative confirms Z1 and Z2. To tell which it is, sample again."
    } else {
      "The whole family fails, so its samples are unlikely to be at fault. Ask the breeder."
    }
  )
}

test "a lone plant's sample is doubted, though it's the whole of its family" {
  var plants = two_families()
  plants.founders("Stranger Z")
  plants.declare("Z", "A", "D")
  expect found(plants).ends_with("take a new sample of Z.")
}

test "a sample isn't called a duplicate if an exchange or its offspring account for it" {
  var plants = two_families()
  plants.add_twin("Copy", "X1")
  plants.withhold("X2")
  if each(true, false) {
    plants.cross("Kid", "X1", "X1")
    plants.declare("X1", "A", "D")
    plants.cross("X3", "A", "B")
  } else {
    plants.exchange("X1", "Y1")
  }

  expect not found(plants).is_empty() and not found(plants).contains("duplicate")
}

test "a duplicate is named by the plant that it belongs to, after an exchange" {
  var plants = two_families()
  plants.cross("Z", "A", "D")
  plants.cross("Kid", "Z", "Z")
  plants.mislabel("Z", "X1")
  plants.exchange("X1", "Y1")
  expect found(plants).contains("The sample of Z matches X1, and may be a duplicate.")
}

test "two strays among half siblings that fit aren't put down to a wrong parent" {
  var plants = Nursery()
  plants.founders("A Pollen Z1 Z2")
  plants.cross("T1 T2 T3 T4 T5 T6 T7", "A", "Pollen")
  plants.declare("T1 T2 T3 T4 T5 T6 T7 Z1 Z2", "A", "")
  plants.withhold("Pollen")
  expect found(plants) == """
    Wrong parent or mislabeled sample
    In conflict: Z1 and Z2.
    The markers rule out A. No exchange or other parent explains it.
    No relative confirms Z1 and Z2. To tell which it is, sample again.
    """
}

test "a family that all fails isn't said to have confirmed samples" {
  var plants = two_families()
  plants.founders("Z1 Z2")
  plants.declare("Z1 Z2", "A", "D")
  expect found(plants) == """
    Wrong parent
    In conflict: Z1 and Z2.
    The markers rule out A and D. No exchange or other parent explains it.
    The whole family fails, so its samples are unlikely to be at fault. Ask the breeder.
    """
}

// F1 is from A x B and has no sample. Its offspring are X, with C, and Y, with D.
fn with_unsampled_hybrid(second: Str = "B") -> Nursery {
  var plants = Nursery()
  plants.founders("A B C D Stranger")
  plants.cross("F1", "A", second)
  plants.cross("X", "F1", "C")
  plants.cross("Y", "F1", "D")
  plants.cross("Z", "C", "D")
  plants.declare("F1", "A", "B")
  plants
}

test "conflicts that all go back to one unsampled hybrid don't single out one of its parents" {
  mistake = each("A", "B", "parent")
  var plants = with_unsampled_hybrid(if mistake == "parent" { "Stranger" } else { "B" })
  if mistake != "parent" { plants.mislabel(mistake, "Stranger") }
  plants.withhold("F1 Stranger")
  expect found(plants) == """
    Wrong parent or mislabeled sample
    In conflict: X and Y.
    The samples of A and B are in all of these crosses, and any one may be mislabeled.
    No exchange explains it. Take new samples.
    Or a parent of F1 is wrong, since all these conflicts go back to that cross.
    """
}

test "a line and the parent that it was crossed back to are both doubted" {
  var plants = Nursery()
  plants.founders("A B")
  plants.cross("Line", "A", "B", selfings: 30)
  plants.cross("Back", "Line", "A", selfings: 30)
  plants.cross("Other", "B", "B")
  plants.put_stranger_in(each("A", "Line"))
  expect found(plants) == """
    Mislabeled sample
    In conflict: Line and Back.
    The samples of A and Line are in all of these crosses, and any one may be mislabeled.
    No exchange explains it. Take new samples.
    """
}

// Line is inbred from A, and its sample is a stray. Any of its hybrids could pass for it.
fn with_stray_line() -> Nursery {
  var plants = Nursery()
  plants.founders("A B C")
  plants.cross("Line", "A", "A", selfings: 30)
  plants.cross("K1 K2", "Line", "B")
  plants.cross("K3 K4", "Line", "C")
  plants.put_stranger_in("Line")
  plants
}

test "a stray parent isn't exchanged with an offspring, which would then be blamed" {
  var plants = with_stray_line()
  plants.declare("Line", "A", "")
  expect found(plants) == """
    Mislabeled sample
    In conflict: Line, K1, K2, K3 and K4.
    The sample of Line conflicts with both its parents and its offspring.
    No relative confirms it, and no exchange explains it. Take a new sample.
    """
}

test "a stray founder isn't exchanged with an offspring" {
  var plants = with_stray_line()
  plants.declare("Line", "", "")
  plants.withhold("A")
  expect found(plants) == """
    Mislabeled sample
    In conflict: K1, K2, K3 and K4.
    The sample of Line conflicts with its offspring in several families.
    No relative confirms it, and no exchange explains it. Take a new sample.
    """
}

test "a stray isn't confirmed by another that it was only suggested as the parent of" {
  var plants = two_families()
  plants.founders("Z1")
  plants.cross("Z2", "Z1", "Z1")
  plants.declare("Z1", "A", "D")
  plants.declare("Z2", "C", "")
  expect found(plants) == """
    Wrong parent
    In conflict: Z2.
    Replace C with Z1 as a parent of Z2.
    Mislabeled sample
    In conflict: Z1.
    The markers rule out A and D. No exchange or other parent explains it.
    Unless both parents are wrong, take a new sample of Z1.
    """
}

test "a family isn't given one of its own plants as a parent, if the declared one may be a stray" {
  var plants = Nursery()
  plants.founders("A B")
  plants.cross("Line", "A", "A", selfings: 30)
  plants.cross("K1 K2 K3", "Line", "B")
  plants.declare("Line", "", "")
  plants.put_stranger_in("Line")
  plants.withhold("A")
  expect found(plants) == """
    Wrong parent or mislabeled sample
    In conflict: K1, K2 and K3.
    The markers rule out Line. No exchange or other parent explains it.
    No relative confirms Line. To tell which it is, sample again.
    """
}

test "a sample that nothing can check in its new place isn't said to have been exchanged" {
  var plants = two_families()
  plants.put_stranger_in("X1")
  plants.cross("Loose", "A", "B")
  plants.declare("Loose", "", "")
  expect found(plants) == """
    Exchanged or mislabeled samples
    In conflict: X1.
    Exchange the samples of X1 and Loose.
    Or the sample of X1 is a stray, since this doesn't show where it belongs.
    """
}

test "a duplicate is described before the finding's own exchange, and not after it" {
  var plants = two_families()
  plants.add_twin("Loose", "X2")
  plants.mislabel("X1", "Y1")
  expect found(plants) == """
    Exchanged or mislabeled samples
    In conflict: X1.
    Exchange the samples of X1 and Loose.
    Or the sample of X1 is a stray, since this doesn't show where it belongs.
    The sample of X1 matches Y1, and may be a duplicate.
    """
}

// Z is from A x C, but is declared from A x Spare. Spare's sample matches Twin's.
fn with_twinned_parent() -> Nursery {
  var plants = two_families()
  plants.cross("Z", "A", "C")
  plants.founders("Spare")
  plants.add_twin("Twin", "Spare")
  plants.declare("Z", "A", "Spare")
  plants
}

test "a replaced parent's duplicate is noted, unless an exchange above shows its offspring to fit" {
  has_offspring = each(false, true)
  var plants = with_twinned_parent()
  if has_offspring {
    plants.cross("Kid", "Spare", "D")
    plants.exchange("Kid", "X1")
  }

  lines = found(plants)
  expect lines.contains("Replace Spare with C as a parent of Z.")
  expect lines.contains("The sample of Spare matches Twin, and may be") == not has_offspring
  expect lines.contains("Wrong parent\n") == has_offspring
}

test "offspring that were only suggested for a parent don't clear its duplicate" {
  var plants = with_twinned_parent()
  plants.cross("K1 K2", "Spare", "D")
  plants.declare("K1 K2", "B", "D")
  lines = found(plants)
  expect lines.contains("Replace B with Spare as a parent of K1 and K2.")
  expect lines.ends_with("The sample of Spare matches Twin, and may be a duplicate.")
}

test "a plant isn't called a stray on the word of a parent whose sample may be a duplicate" {
  var plants = two_families()
  plants.founders("Z")
  plants.declare("Z", "X1", "D")
  plants.mislabel("X1", "X2")
  expect found(plants) == """
    Wrong parent or mislabeled sample
    In conflict: Z.
    The markers rule out D and X1. No exchange or other parent explains it.
    No relative confirms Z and X1. To tell which it is, sample again.
    The sample of X1 matches X2, and may be a duplicate.
    """
}

test "each parent of a cross that's ruled out as a whole is checked for a duplicate" {
  parent = each("A", "B")
  var plants = Nursery()
  plants.founders("A B")
  plants.add_twin("Twin", parent)
  plants.cross("L1 L2", "A", "B", selfings: 30)
  plants.cross("Kid", "A", "B")
  for name in ["L1", "L2"] { plants.misread(name, 0, 10) }
  plants.declare("A B", "Kid", "")  // A parent confirms them, but no offspring does.
  plants.declare("Kid", "", "")
  expect found(plants) == """
    Wrong parent or mislabeled sample
    In conflict: L1 and L2.
    The markers rule out the cross, but neither parent alone. No exchange or other parent explains it.
    No relative confirms {parent}. To tell which it is, sample again.
    The sample of {parent} matches Twin, and may be a duplicate.
    """
}

test "if a new parent fits a cross, only the one that it replaces is checked for a duplicate" {
  parent = each("A", "B")
  var plants = Nursery()
  plants.founders("A B C")
  plants.add_twin("Twin", parent)
  plants.cross("L1 L2", "A", "C", selfings: 30)
  plants.declare("L1 L2", "A", "B", selfings: 30)
  lines = found(plants)
  expect lines.contains("Replace B with C as a parent of L1 and L2.")
  expect lines.contains("The sample of {parent} matches Twin") == (parent == "B")
}

test "a verified sample that all its relatives reject has wrong parents on both sides" {
  expect found(with_stranger_as("X1"), verified: "X1 Kid") == """
    Wrong parent
    In conflict: X1.
    The markers rule out A and B. No exchange or other parent explains it.
    Relatives or new samples confirm the samples. Ask the breeder.
    Wrong parent
    In conflict: Kid.
    The markers rule out X1. No exchange or other parent explains it.
    Relatives or new samples confirm the samples. Ask the breeder.
    """
}

test "a verified sample isn't named beside a suspect, though more families reject it" {
  var plants = Nursery()
  plants.founders("A B C")
  plants.cross("Line", "A", "B", selfings: 30)
  plants.cross("Back", "Line", "A", selfings: 30)
  plants.cross("Third", "A", "C")
  plants.cross("Other", "B", "B")
  plants.put_stranger_in("A")
  expect found(plants).contains("The sample of A conflicts with")
  expect found(plants, verified: "A").contains("Back.\nThe sample of Line conflicts with")
}

test "a verified parent is no duplicate, but another sample may be a duplicate of it" {
  plants = with_twinned_parent()
  expect found(plants, verified: "Spare Z").starts_with("Wrong parent\n")
  expect not found(plants, verified: "Spare Z").contains("duplicate")
  expect found(plants, verified: "Twin").contains("The sample of Spare matches Twin, and may be")
}

test "a verified plant's parents can still have been exchanged" {
  var plants = two_families()
  plants.exchange("B", "C")
  expect found(plants, verified: "X1 X2 Y1 Y2").ends_with("Exchange the samples of B and C.")
  expect not found(plants, verified: each("B", "C")).contains("samples of B and C")
}

test "a new parent for a line doesn't let it be exchanged with one of two declared ones that match" {
  var plants = Nursery(marker_count: 20)
  plants.founders("A B C")
  plants.cross("Line Kid", "A", "B")
  plants.cross("Witness", "C", "C")
  plants.declare("Line", "A", "B", selfings: 6)
  for name in ["A", "B"] { plants.set_sample(name, [("1/1", 20)]) }
  plants.set_sample("C", [("2/3", 20)])
  plants.set_sample("Witness", [("3/3", 20)])
  plants.set_sample("Line", [("2/2", 10), ("1/1", 10)])
  plants.set_sample("Kid", [("1/2", 10), ("1/1", 10)])
  expect found(plants).contains("Replace A with C as a parent of Line.")
  expect not found(plants).contains("Exchange the samples")
}

// L1 and L2 are declared from A x B. L1 is really from C x B, and L2 from a plant with no sample.
fn with_split_family() -> Nursery {
  var plants = Nursery()
  plants.founders("A B C D")
  plants.unsampled_founders("Stranger")
  plants.cross("L1", "C", "B")
  plants.cross("L2", "Stranger", "B")
  plants.cross("K1 K2", "C", "D")
  plants.declare("L1 L2", "A", "B")
  plants
}

const doubted_replacement = """
  Wrong parent or mislabeled sample
  In conflict: L1.
  Replace A with C as a parent of L1.
  Or the sample of A is a stray, since this doesn't show where it belongs.
  """

const sure_replacement =
  "Wrong parent\nIn conflict: L1.\nReplace A with C as a parent of L1.\nWrong"

test "a new parent for only some of the siblings leaves a doubt, unless the old one is verified" {
  expect found(with_split_family()).starts_with(doubted_replacement)
  expect found(with_split_family(), verified: "A").starts_with(sure_replacement)
}

test "a replaced parent is doubted for the last sibling too, though the others have new parents" {
  var plants = with_split_family()
  plants.cross("L2", "D", "B")
  plants.declare("L2", "A", "B")
  expect found(plants).count("Or the sample of A is a stray") == 2
}

test "an offspring that an exchange above brings back lifts the doubt about a replaced parent" {
  var plants = with_split_family()
  plants.founders("E")
  plants.cross("Kid", "A", "E")
  plants.exchange("Kid", "K1")
  expect found(plants).contains("Exchange the samples of K1 and Kid.\n{sure_replacement}")
}

test "an offspring that was only suggested for a replaced parent doesn't lift the doubt about it" {
  var plants = with_split_family()
  plants.cross("Z1 Z2", "A", "D")
  plants.declare("Z1 Z2", "C", "D")
  expect found(plants).contains("Replace C with A as a parent of Z1 and Z2.\n{doubted_replacement}")
}

test "a plant isn't exchanged with a parent that matched its mate until an exchange above" {
  var plants = Nursery(marker_count: 20)
  plants.founders("A B Spare")
  plants.cross("K1 K2", "A", "B")
  for name in ["A", "B"] { plants.set_sample(name, [("1/1", 20)]) }
  plants.set_sample("Spare", [("1/2", 10), ("1/4", 10)])
  plants.set_sample("K1", [("1/2", 10), ("1/1", 10)])
  plants.set_sample("K2", [("1/2", 10), ("1/3", 10)])
  expect found(plants).contains("Exchange the samples of A and Spare.")
  expect not found(plants).contains("Exchange the samples of B and K2.")
}
