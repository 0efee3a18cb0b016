// Which samples a suggestion leaves in doubt.
import ./evidence { Standard }
import ./inheritance { Plant }
import ./revision { Revision }
import ./standing
import ./study { Study }

// The samples that may be second samples of other plants, in an explanation that takes `plants`
// out of conflict and replaces these parents. Such a sample can pass for that plant's sibling or
// offspring.
pub fn doubtful_samples(
  given: Study,
  revised: Revision,
  standard: Standard,
  plants: [Plant],
  replaced: [Plant],
) -> List<Plant> {
  proved require identical(revised.corrected.verified, given.verified)

  claim study.are_unverified(result, given.verified)

  var doubtful = plants.filter(plant => not standing.of_sample(given, standard, plant).is_confirmed)
  for parent in standing.possible_copies(revised, standard, replaced) {
    doubtful.push_unique(parent)
  }

  doubtful
}
