Checked 10 pedigrees against 14 samples and 30 markers.
  consistent           3
  reading errors       1
  in conflict          5
  not enough evidence  1

Explanations (each assumes the first suggestion of those above it)
  1. Exchanged samples
     In conflict: Heath and Iris.
     Exchange the samples of Heath and Iris. Total conflicts fall from 103 to 57.
  2. Wrong parent
     In conflict: Jade.
     Replace Dune with Coral as a parent of Jade. Total conflicts fall from 57 to 45.
  3. Mislabeled sample
     In conflict: Kestrel and Lark.
     The sample of Kestrel conflicts with both its parents and its offspring.
     No relative confirms it, and no exchange explains it. Take a new sample.

Scattered reading errors, and the markers to read again
  Moss: M04

Not enough evidence
  Nettle: Old Red has no sample. It agrees with Amber at 29 markers.

Pedigrees as declared
  plant    parents                         agree  conflict  verdict
  Ember    Amber x Birch                      28         0  consistent
  Fern     Coral x Dune                       29         0  consistent
  Gale     Amber x Birch, then 5 selfings     27         0  consistent
  Heath    Coral x Dune                        6        22  in conflict
  Iris     Amber x Birch                       6        24  in conflict
  Jade     Amber x Dune                       16        12  in conflict
  Kestrel  Birch x Dune                        9        21  in conflict
  Lark     Kestrel selfed                      7        23  in conflict
  Moss     Ember x Fern                       27         1  reading errors
  Nettle   Amber x Old Red                     0         0  not enough evidence
