// Puts each explanation of the conflicts into words.
import ./advice { Advice, Explanation }
import ./pedigree { Pedigree, Substitute }
import ./study { Change }
import ./wording { names }

pub table Cause     | title: Str {
  exchanged_samples | "Exchanged samples"
  wrong_parent      | "Wrong parent"
  undecided         | "Wrong parent or mislabeled sample"
}

pub data Finding { cause: Cause, details: List<Text> }

fn instruction(family: Pedigree, change: Change) -> Text {
  match change {
    :swap(a, b) => "Exchange the samples of {names(family, [a, b])}."
    :reparent(plants, Substitute { from, to, role }) => {
      place = match role {
        :parent => "as a parent"
        :selfed_parent => "as the selfed parent"
        :half_of_selfing => "on one side of the selfing"
      }

      "Replace {family.names[from]} with {family.names[to]} {place} of {names(family, plants)}."
    }
  }
}

fn of_explanation(family: Pedigree, explanation: Explanation) -> Finding {
  var details: List<Text> = ["In conflict: {names(family, explanation.plants)}."]
  has_rivals = explanation.choices.size > 1
  if has_rivals {
    details.push("The markers allow any one of these. The first fits best.")
  }

  for choice in explanation.choices {
    effect = "Total conflicts fall from {explanation.conflicts_before} to {choice.conflicts_after}."
    details.push(
      "{if has_rivals { "- " } else { "" }}{instruction(family, choice.change)} {effect}"
    )
  }

  swaps = explanation.choices.count(choice => choice.change is :swap(_, _))
  cause: Cause = if swaps == explanation.choices.size {
    :exchanged_samples
  } else if swaps == 0 {
    :wrong_parent
  } else {
    :undecided
  }

  Finding { cause, details }
}

pub fn all(family: Pedigree, suggested: Advice) -> List<Finding> {
  suggested.explanations.map(explanation => of_explanation(family, explanation))
}
