// Puts each explanation of the conflicts into words.
import ./advice { Advice, Explanation }
import ./clusters { FamilyCluster, SampleCluster }
import ./duplicates { Duplicate }
import ./inheritance { Plant }
import ./pedigree { Pedigree, Substitute }
import ./study { Change }
import ./wording { names }

pub table Cause     | title: Str {
  exchanged_samples | "Exchanged samples"
  half_exchanged    | "Exchanged or mislabeled samples"
  mislabeled_sample | "Mislabeled sample"
  wrong_parent      | "Wrong parent"
  undecided         | "Wrong parent or mislabeled sample"
}

pub data Finding {
  cause: Cause,
  plants: List<Plant>,    // The plants whose crosses are in conflict.
  doubtful: List<Plant>,  // The plants whose samples may be mislabeled.
  details: List<Text>,
}

fn instruction(pedigrees: Pedigree, change: Change) -> Text {
  match change {
    :swap(a, b) => "Exchange the samples of {names(pedigrees, [a, b])}."
    :reparent(plants, Substitute { from, to, role }) => {
      place = match role {
        :parent => "as a parent"
        :selfed_parent => "as the selfed parent"
        :half_of_selfing => "on one side of the selfing"
      }

      "Replace {pedigrees.names[from]} with {pedigrees.names[to]} {place} of {names(pedigrees, plants)}."
    }
  }
}

fn duplicate_notes(pedigrees: Pedigree, found: [Duplicate]) -> List<Text> {
  found.map(duplicate => {
    name = pedigrees.names[duplicate.plant]
    "The sample of {name} matches {names(pedigrees, duplicate.matches)}, and may be a duplicate."
  })
}

fn cause_of(explanation: Explanation) -> Cause {
  swaps = explanation.choices.count(choice => choice.change is :swap(_, _))
  if advice.are_sure_swaps(explanation.choices) { return :exchanged_samples }
  if swaps == explanation.choices.size { return :half_exchanged }
  is_sure = explanation.possible_strays().is_empty() and explanation.duplicates.is_empty()
  if swaps == 0 and is_sure { :wrong_parent } else { :undecided }
}

fn of_explanation(pedigrees: Pedigree, explanation: Explanation) -> Finding {
  claim result.doubtful == explanation.doubtful

  var details = List<Text>()
  has_rivals = explanation.choices.size > 1
  if has_rivals {
    details.push("The markers allow any one of these. The first fits best.")
  }

  for choice in explanation.choices {
    effect = "Total conflicts fall from {explanation.conflicts_before} to {choice.conflicts_after}."
    details.push(
      "{if has_rivals { "- " } else { "" }}{instruction(pedigrees, choice.change)} {effect}"
    )
  }

  for stray in explanation.possible_strays() {
    name = pedigrees.names[stray]
    details.push("Or the sample of {name} is a stray, since this doesn't show where it belongs.")
  }

  Finding {
    cause: cause_of(explanation),
    plants: explanation.plants,
    doubtful: explanation.doubtful,
    details: details + duplicate_notes(pedigrees, explanation.duplicates),
  }
}

fn accusation(pedigrees: Pedigree, cluster: SampleCluster) -> List<Text> {
  named = names(pedigrees, cluster.samples)
  [sample] = cluster.samples else return [
    "The samples of {named} are in all of these crosses, and any one may be mislabeled.",
    "No exchange explains it. Take new samples.",
  ]

  relatives = if cluster.plants.has(sample) {
    "both its parents and its offspring"
  } else {
    "its offspring in several families"
  }

  [
    "The sample of {named} conflicts with {relatives}.",
    "No relative confirms it, and no exchange explains it. Take a new sample.",
  ]
}

fn of_sample(pedigrees: Pedigree, cluster: SampleCluster) -> Finding {
  var details = accusation(pedigrees, cluster)
  if not cluster.misdeclared.is_empty() {
    bred = names(pedigrees, cluster.misdeclared)
    details.push("Or a parent of {bred} is wrong, since all these conflicts go back to that cross.")
  }

  Finding {
    cause: if cluster.misdeclared.is_empty() { :mislabeled_sample } else { :undecided },
    plants: cluster.plants,
    doubtful: cluster.samples,
    details: details + duplicate_notes(pedigrees, cluster.duplicates),
  }
}

fn of_family(pedigrees: Pedigree, cluster: FamilyCluster, has_resample_file: Bool) -> Finding {
  evidence = if cluster.ruled_out.is_empty() {
    "The markers rule out the cross, but neither parent alone."
  } else {
    "The markers rule out {names(pedigrees, cluster.ruled_out)}."
  }

  // One stray sample is likelier than two wrong parents.
  is_stray = cluster.are_both_sides_ruled_out and cluster.doubtful == cluster.plants
  doubtful = names(pedigrees, cluster.doubtful)
  (cause, conclusion) = if cluster.doubtful.is_empty() and cluster.is_whole_family {
    (
      Cause.wrong_parent,
      "The whole family fails, so its samples are unlikely to be at fault. Ask the breeder.",
    )
  } else if cluster.doubtful.is_empty() {
    witnesses = if has_resample_file { "Relatives or new samples" } else { "Relatives" }
    (Cause.wrong_parent, "{witnesses} confirm the samples. Ask the breeder.")
  } else if is_stray {
    (Cause.mislabeled_sample, "Unless both parents are wrong, take a new sample of {doubtful}.")
  } else {
    (Cause.undecided, "No relative confirms {doubtful}. To tell which it is, sample again.")
  }

  details: List<Text> = ["{evidence} No exchange or other parent explains it.", conclusion]
  Finding {
    cause,
    plants: cluster.plants,
    doubtful: cluster.doubtful,
    details: details + duplicate_notes(pedigrees, cluster.duplicates),
  }
}

// There's a finding for each explanation, in its order, and then one for each cluster that's left.
pub fn all(
  pedigrees: Pedigree,
  suggested: Advice,
  has_resample_file: Bool = false,
) -> List<Finding> {
  claim every finding in result {
    study.are_unverified(finding.doubtful, suggested.given.verified)
  }

  explained = suggested.explanations.map(explanation => of_explanation(pedigrees, explanation))
  left = clusters.of_conflicts(suggested.revised, suggested.standard).map(cluster => match cluster {
    :sample(around) => of_sample(pedigrees, around)
    :family(within) => of_family(pedigrees, within, has_resample_file)
  })

  explained + left
}
