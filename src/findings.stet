// Puts each explanation of the conflicts into words.
import ./advice { Advice, Explanation }
import ./pedigree { Pedigree }
import ./study { Change }
import ./wording { names }

pub data Finding { title: Text, details: List<Text> }

fn instruction(family: Pedigree, change: Change) -> Text {
  match change {
    :swap(a, b) => "Exchange the samples of {names(family, [a, b])}."
  }
}

fn of_explanation(family: Pedigree, explanation: Explanation) -> Finding {
  var details: List<Text> = ["In conflict: {names(family, explanation.plants)}."]
  has_rivals = explanation.choices.size > 1
  if has_rivals {
    details.push("The markers allow any one of these. The first fits best.")
  }

  for choice in explanation.choices {
    effect = "Total conflicts fall from {explanation.conflicts_before} to {choice.conflicts_after}."
    details.push(
      "{if has_rivals { "- " } else { "" }}{instruction(family, choice.change)} {effect}"
    )
  }

  Finding { title: "Exchanged samples", details }
}

pub fn all(family: Pedigree, suggested: Advice) -> List<Finding> {
  suggested.explanations.map(explanation => of_explanation(family, explanation))
}
