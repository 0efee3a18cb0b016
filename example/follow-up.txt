Checked 10 pedigrees against 14 samples and 29 markers.
  consistent           8
  reading errors       0
  in conflict          1
  not enough evidence  1

Follow-up
  Left out M30.
  Heath: a new sample differs at 24 of 28 markers, and replaces it.
  Iris: a new sample differs at 24 of 28 markers, and replaces it.
  Jade: a new sample agrees at 28 markers, and verifies it.
  Kestrel: a new sample differs at 26 of 28 markers, and replaces it.
  Moss: its readings disagree, so it has no call at M04.

Explanations (each assumes the first suggestion of those above it)
  1. Wrong parent
     In conflict: Jade.
     Replace Dune with Coral as a parent of Jade. Total conflicts fall from 11 to 0.

Not enough evidence
  Nettle: Old Red has no sample. It agrees with Amber at 28 markers.

Pedigrees as declared
  plant    parents                         agree  conflict  verdict
  Ember    Amber x Birch                      27         0  consistent
  Fern     Coral x Dune                       28         0  consistent
  Gale     Amber x Birch, then 5 selfings     26         0  consistent
  Heath    Coral x Dune                       28         0  consistent
  Iris     Amber x Birch                      27         0  consistent
  Jade     Amber x Dune                       16        11  in conflict
  Kestrel  Birch x Dune                       28         0  consistent
  Lark     Kestrel selfed                     28         0  consistent
  Moss     Ember x Fern                       26         0  consistent
  Nettle   Amber x Old Red                     0         0  not enough evidence
