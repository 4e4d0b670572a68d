#!/usr/bin/env python3
"""Runs the built program, $PROGRAM, on random types and machines, and follows each report as a
person who implemented it would. It decodes the samples, works out the layouts and costs, and checks
that --sign-extend changes only what it should. The parts are in follow/."""
import os
import subprocess

from follow import inputs
from follow.checks import TypeChecker, check_extended, check_samples
from follow.coverage import Coverage
from follow.reports import read_report

BATCHES = [
    (range(0, 300), dict(packs=False, extends_signs=False)),
    (range(300, 600), dict(packs=True, extends_signs=False)),
    (range(600, 750), dict(packs=True, extends_signs=True)),
    (range(750, 900), dict(packs=False, extends_signs=True)),
]


def run(options, text):
    return subprocess.run([os.environ["PROGRAM"], *options], input=text, encoding="utf-8",
                          capture_output=True, check=True).stdout


def check_types(coverage, machine, source, types):
    for type_name, shown in types.items():
        checker = TypeChecker(machine, source, types, type_name)
        checker.check_all()
        if shown.has_objects:
            coverage.add_type_with_objects(checker.is_held, checker.as_immediates is not None)


def follow(coverage, seed, packs, extends_signs):
    machine, source = inputs.random_case(seed, packs, favors_signed=extends_signs)
    report = run(machine.options(), source.text())
    types = read_report(report, machine.word_bits)
    check_types(coverage, machine, source, types)

    if extends_signs:
        extended = run(machine.options() + ["--sign-extend"], source.text())
        check_extended(machine.word_bits, source.kinds, types, report, extended)
        types = read_report(extended, machine.word_bits)

    for type_name in types:
        for value in check_samples(machine.word_bits, source, types, type_name):
            coverage.add_sample(machine.word_bits, source.kinds, types, value)


def check_huge_counts(coverage, word_bits, tag_bits):
    """The figures are exact with any number of spare bits, and counts near the limit."""
    machine, source = inputs.case_with_huge_counts(word_bits, tag_bits)
    report = run(machine.options(), source.text())
    check_types(coverage, machine, source, read_report(report, word_bits))


def main():
    coverage = Coverage()
    for seeds, options in BATCHES:
        for seed in seeds:
            try:
                follow(coverage, seed, **options)
            except Exception as error:
                raise AssertionError(f"seed {seed} with {options}") from error

    for word_bits in inputs.WORD_SIZES:
        for tag_bits in range(word_bits):
            check_huge_counts(coverage, word_bits, tag_bits)

    coverage.check()


if __name__ == "__main__":
    main()
