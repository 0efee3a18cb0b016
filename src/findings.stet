// Puts each explanation of the conflicts into words.
import ./advice { Advice, Explanation }
import ./clusters { FamilyCluster, SampleCluster }
import ./duplicates
import ./evidence { Standard }
import ./inheritance { Plant, Row }
import ./pedigree { Pedigree, Substitute }
import ./revision { Revision }
import ./standing { Standing }
import ./study { Change }
import ./wording { names }

pub table Cause     | title: Str {
  exchanged_samples | "Exchanged samples"
  half_exchanged    | "Exchanged or mislabeled samples"
  mislabeled_sample | "Mislabeled sample"
  wrong_parent      | "Wrong parent"
  undecided         | "Wrong parent or mislabeled sample"
}

pub data Finding {
  cause: Cause,
  plants: List<Plant>,    // The plants whose crosses are in conflict.
  doubtful: List<Plant>,  // The plants whose samples may be mislabeled.
  details: List<Text>,
  blamed: List<Plant> = [],  // The parents that it rules out, alone or as a pair, or replaces.
}

fn instruction(family: Pedigree, change: Change) -> Text {
  match change {
    :swap(a, b) => "Exchange the samples of {names(family, [a, b])}."
    :reparent(plants, Substitute { from, to, role }) => {
      place = match role {
        :parent => "as a parent"
        :selfed_parent => "as the selfed parent"
        :half_of_selfing => "on one side of the selfing"
      }

      "Replace {family.names[from]} with {family.names[to]} {place} of {names(family, plants)}."
    }
  }
}

fn of_explanation(family: Pedigree, explanation: Explanation, standings: [Standing]) -> Finding {
  claim every plant in result.doubtful {
    plant < standings.size and not standings[plant].is_confirmed
  }

  var details = List<Text>()
  has_rivals = explanation.choices.size > 1
  if has_rivals {
    details.push("The markers allow any one of these. The first fits best.")
  }

  for choice in explanation.choices {
    effect = "Total conflicts fall from {explanation.conflicts_before} to {choice.conflicts_after}."
    details.push(
      "{if has_rivals { "- " } else { "" }}{instruction(family, choice.change)} {effect}"
    )
  }

  for suspect in explanation.suspects() {
    name = family.names[suspect]
    details.push("Or the sample of {name} is a stray, since this doesn't show where it belongs.")
  }

  swaps = explanation.choices.count(choice => choice.change is :swap(_, _))
  cause: Cause = if swaps == explanation.choices.size {
    if explanation.suspects().is_empty() { :exchanged_samples } else { :half_exchanged }
  } else if swaps == 0 and explanation.suspects().is_empty() {
    :wrong_parent
  } else {
    :undecided
  }

  // A second sample of another plant can pass for that plant's sibling or offspring.
  doubtful = explanation.plants.filter(plant => {
    cause is not :exchanged_samples and not standings[plant].is_confirmed
  })

  Finding { cause, plants: explanation.plants, doubtful, details, blamed: explanation.replaced() }
}

fn accusation(family: Pedigree, cluster: SampleCluster) -> List<Text> {
  suspects = names(family, cluster.samples)
  [sample] = cluster.samples else return [
    "The samples of {suspects} are in all of these crosses, and any one may be mislabeled.",
    "No exchange explains it. Take new samples.",
  ]

  relatives = if cluster.plants.has(sample) {
    "both its parents and its offspring"
  } else {
    "its offspring in several families"
  }

  [
    "The sample of {suspects} conflicts with {relatives}.",
    "No relative confirms it, and no exchange explains it. Take a new sample.",
  ]
}

fn of_sample(family: Pedigree, cluster: SampleCluster) -> Finding {
  var details = accusation(family, cluster), cause = Cause.mislabeled_sample
  if not cluster.misdeclared.is_empty() {
    bred = names(family, cluster.misdeclared)
    details.push("Or a parent of {bred} is wrong, since all these conflicts go back to that cross.")
    cause = :undecided
  }

  Finding { cause, plants: cluster.plants, doubtful: cluster.samples, details }
}

fn of_family(family: Pedigree, cluster: FamilyCluster, has_resample_file: Bool) -> Finding {
  evidence = if cluster.ruled_out.is_empty() {
    "The markers rule out the cross, but neither parent alone."
  } else {
    "The markers rule out {names(family, cluster.ruled_out)}."
  }

  // One stray sample is likelier than two wrong parents.
  is_stray = cluster.are_both_sides_ruled_out and cluster.doubtful == cluster.plants
  doubtful = names(family, cluster.doubtful)
  (cause, conclusion) = if cluster.doubtful.is_empty() and cluster.is_whole_family {
    (
      Cause.wrong_parent,
      "The whole family fails, so its samples are unlikely to be at fault. Ask the breeder.",
    )
  } else if cluster.doubtful.is_empty() {
    witnesses = if has_resample_file { "Relatives or new samples" } else { "Relatives" }
    (Cause.wrong_parent, "{witnesses} confirm the samples. Ask the breeder.")
  } else if is_stray {
    (Cause.mislabeled_sample, "Unless both parents are wrong, take a new sample of {doubtful}.")
  } else {
    (Cause.undecided, "No relative confirms {doubtful}. To tell which it is, sample again.")
  }

  details: List<Text> = ["{evidence} No exchange or other parent explains it.", conclusion]
  Finding {
    cause,
    plants: cluster.plants,
    doubtful: cluster.doubtful,
    details,
    blamed: cluster.blamed,
  }
}

// Plants of the same finding aren't counted as duplicates, since sister lines can be that alike.
// But any match casts doubt on a parent that's blamed.
fn Finding.note_duplicates(edit self, family: Pedigree, rows: [Row], standard: Standard) {
  claim @doubtful == old @doubtful

  for plant in @doubtful {
    matches = duplicates.of(rows, plant, standard)
      .filter(other => @blamed.has(plant) or not @plants.has(other))
    if matches.is_empty() { continue }
    name = family.names[plant]
    @details.push("The sample of {name} matches {names(family, matches)}, and may be a duplicate.")
    if @cause is :wrong_parent { @cause = :undecided }
  }
}

// A finding's duplicates are among the samples as the suggestions above it leave them.
pub fn all(family: Pedigree, suggested: Advice, has_resample_file: Bool = false) -> List<Finding> {
  claim every finding in result {
    study.are_unverified(finding.doubtful, suggested.given.verified)
  }

  standard = suggested.standard
  standings = standing.of_samples(suggested.given, standard)
  var found = List<Finding>()
  var revised = Revision(suggested.given)
  for explanation in suggested.explanations {
    var finding = of_explanation(family, explanation, standings)
    for parent in standing.possible_copies(revised, standard, finding.blamed) {
      finding.doubtful.push_unique(parent)
    }

    finding.note_duplicates(family, revised.corrected.rows, standard)
    found.push(finding)
    if explanation.choices[0].change is :swap(a, b) { revised = revised.after(:swap(a, b)) }
  }

  for cluster in clusters.of_conflicts(suggested.revised, standard) {
    var finding = match cluster {
      :sample(around) => of_sample(family, around)
      :family(within) => of_family(family, within, has_resample_file)
    }

    finding.note_duplicates(family, revised.corrected.rows, standard)
    found.push(finding)
  }

  found
}
