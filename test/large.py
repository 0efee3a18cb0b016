#!/usr/bin/env python3
"""Plants known mistakes in a large simulated breeding program, and checks that $PROGRAM finds them.

usage: large.py [FAMILIES MARKERS MISTAKES [SEED]]
"""
import graphlib
import os
import random
import re
import subprocess
import sys
import time

FAMILY_SIZE = 10
FOUNDERS = 40
MISREAD, MISSING = 0.003, 0.03

arguments = [int(word) for word in sys.argv[1:]]
family_count, marker_count, mistake_count = arguments[:3] or (100, 1000, 10)
rng = random.Random(arguments[3] if len(arguments) > 3 else 1)


def gamete(plant):
    """A plant is two strands, each a number with one bit for each marker."""
    mask = rng.getrandbits(marker_count)
    return (plant[0] & mask) | (plant[1] & ~mask)


def breed(first, second, selfings):
    plant = (gamete(first), gamete(second))
    for _ in range(selfings):
        plant = (gamete(plant), gamete(plant))
    return plant


def cell(a, b):
    chance = rng.random()
    if chance < MISSING:
        return "-"
    if chance < MISSING + MISREAD:
        return rng.choice(["A/A", "A/G", "G/G"])
    return "AG"[a == "1"] + "/" + "AG"[b == "1"]


def stranger():
    """An inbred variety that's unrelated to the rest."""
    strand = rng.getrandbits(marker_count)
    return (strand, strand)


samples = {f"F{n}": stranger() for n in range(FOUNDERS)}
declared = {}
for family in range(family_count):
    first, second = rng.sample(list(samples), 2)
    selfings = rng.choice([0, 0, 5])
    for n in range(FAMILY_SIZE):
        samples[f"P{family}_{n}"] = breed(samples[first], samples[second], selfings)
        declared[f"P{family}_{n}"] = (first, second, selfings)

# No two mistakes share a cross, so that each has one right answer.
chosen = []
for name in rng.sample(list(declared), len(declared)):
    bred = {name, *declared[name][:2]} & declared.keys()
    is_apart = all(bred.isdisjoint({other, *declared[other][:2]}) for other in chosen)
    if is_apart and all(declared[name] != declared[other] for other in chosen):
        chosen.append(name)
    if len(chosen) == 4 * mistake_count:
        break
victims = iter(chosen)
expected = []
in_the_field = dict(samples)
second_parents = {name: second for name, (_, second, _) in declared.items()}
for _ in range(mistake_count):
    a, b = sorted([next(victims), next(victims)], key=list(samples).index)
    samples[a], samples[b] = samples[b], samples[a]
    expected.append(rf"Exchange the samples of {a} and {b}\.")

    child = next(victims)
    first, second, selfings = declared[child]
    wrong = rng.choice([f"F{n}" for n in range(FOUNDERS) if f"F{n}" not in (first, second)])
    declared[child] = (first, wrong, selfings)
    expected.append(rf"Replace {wrong} with {second} as a parent of {child}\.")

    stray = next(victims)
    samples[stray] = stranger()
    expected.append(rf"(?i)mislabeled sample\n +In conflict: {stray}\b")

with open("pedigrees.csv", "w") as out:
    out.write("plant,parent1,parent2,selfings\n")
    for name, (first, second, selfings) in declared.items():
        out.write(f"{name},{first},{second},{selfings}\n")


def write_samples(path, plants, markers):
    with open(path, "w") as out:
        out.write(",".join(["sample"] + [f"m{n}" for n in markers]) + "\n")
        for name, plant in plants.items():
            a, b = [format(strand, f"0{marker_count}b") for strand in plant]
            out.write(",".join([name] + [cell(a[n], b[n]) for n in markers]) + "\n")


def run(exit_code, *args):
    """Returns the report."""
    start = time.monotonic()
    done = subprocess.run([os.environ["PROGRAM"], *args], capture_output=True, text=True)
    seconds = time.monotonic() - start
    print(f"{len(samples)} samples and {marker_count} markers took {seconds:.1f} s")
    assert (done.returncode, done.stderr) == (exit_code, ""), done.stderr
    return done.stdout


def check(expected, *options):
    """Returns the report, which has to have just the expected findings."""
    report = run(1, "pedigrees.csv", "markers.csv", *options)
    missed = [pattern for pattern in expected if not re.search(pattern, report)]
    assert not missed, missed
    findings = re.findall(r"^  \d+\. ", report, re.MULTILINE)
    assert len(findings) == len(expected), f"{len(findings)} findings for {len(expected)} mistakes"
    return report


write_samples("markers.csv", samples, range(marker_count))
check(expected)

# Once every plant is sampled afresh, only the wrong parents are left.
write_samples("reread.csv", samples, range(10))
write_samples("resample.csv", in_the_field, range(marker_count))
options = ["--without", "m0", "--reread", "reread.csv", "--resample", "resample.csv"]
report = check([pattern for pattern in expected if pattern.startswith("Replace")], *options)
replaced = re.findall(r"^  (\w+): a new sample differs", report, re.MULTILINE)
assert replaced == [name for name in samples if samples[name] != in_the_field[name]], replaced
assert report.count("verifies it") == len(samples) - len(replaced)


def report_with(second_parent):
    """Returns the report on the new samples, with these second parents."""
    with open("filled.csv", "w") as out:
        out.write("plant,parent1,parent2,selfings\n")
        for name, (first, _, selfings) in declared.items():
            out.write(f"{name},{first},{second_parent.get(name, '')},{selfings}\n")
    return run(0, "filled.csv", "resample.csv")


# With every second parent left blank, each true one that would be confirmed is suggested, unless
# three others fit as well or it would close a loop.
confirmed = re.findall(r"^  (P\w+) .*(?:consistent|errors)$", report_with(second_parents), re.M)
offers = dict(re.findall(r"^  (\w+): .* other parent: (.*)$", report_with({}), re.M))
named = {name: re.findall(r"[FP][\d_]+", offers.get(name, "")) for name in declared}
parents = {name: [first, *named[name]] for name, (first, _, _) in declared.items()}
ancestors = {}
for name in graphlib.TopologicalSorter(parents).static_order():  # This fails if there's a loop.
    ancestors[name] = {name}.union(*(ancestors[parent] for parent in parents.get(name, [])))

unnamed = [name for name in confirmed if second_parents[name] not in named[name]]
uncrowded = [name for name in unnamed if len(named[name]) < 3 or "others" not in offers[name]]
missed = [name for name in uncrowded if name not in ancestors.get(second_parents[name], [])]
print(f"of {len(confirmed)} true parents, {len(uncrowded)} would close a loop")
assert not missed, missed
assert len(confirmed) > 0.9 * len(declared) and 1000 * len(uncrowded) < len(confirmed)
