#!/usr/bin/env python3
"""Builds random inventories with $PROGRAM, and reads the zone files back as a name server would.

The files have to match a slow model, and keep the rules in NOTES.md when a resolver walks them.
This script puts together the parts in slow_model/.
"""
import multiprocessing
import os
import random
import re
from collections import Counter
from pathlib import Path

from slow_model.building import build
from slow_model.campus import is_hosted
from slow_model.checks import check_fixed_addresses, check_privacy, check_rules
from slow_model.drawing import extra_lines, generate, generate_contact, generate_extras, inventory_text
from slow_model.reading import outside_files, read_view
from slow_model.rules import (REASONS, extra_record, is_valid, outside_of, records_of, refusals,
                              shown_extras)

INVENTORIES = 3000
PARTS = 3  # They run side by side, each in a folder of its own.


def check_view(folder, contact, expected):
    records = read_view(Path("zones", folder), contact)
    assert sorted(records) == sorted(expected)
    check_rules(records)


def check_same_outside(rng, text, files):
    """If the outside's files are the same without what's private, they can't depend on it."""
    run, without_secrets = build(rng, text)
    assert run.returncode == 0 and outside_files(without_secrets) == outside_files(files), run.stderr


def check_inventory(rng, contact, inside, text):
    """Builds an inventory with no mail, service or text line, and counts what kind it was."""
    run, files = build(rng, text)
    assert run.returncode == (0 if is_valid(contact, *inside) else 1), run.stderr
    if run.returncode != 0:
        return Counter(unreachable=int(b"can't be reached" in run.stderr))

    zones, hosts, aliases = inside
    outside = outside_of(*inside)
    check_view("inside", contact, records_of(*inside))
    check_view("outside", contact, records_of(*outside))
    check_privacy(files, *inside)
    check_fixed_addresses(Path("zones/dhcpd-hosts.conf").read_text(), hosts, zones,
                          read_view(Path("zones/inside"), contact))
    check_same_outside(rng, inventory_text(rng, contact, *outside), files)
    return Counter(valid=1, hosted=int(any(is_hosted(alias.target) for alias in aliases.values())))


def check_extras(rng, contact, inside, text, extras):
    """Puts these lines ahead of a valid inventory's text.

    Returns "built", "withheld", the reason for the only refusal, or None if there were several.
    """
    def lines_with(message):
        return {int(line) for line in re.findall(rf"hosts:(\d+): {message}", run.stderr.decode())}

    run, files = build(rng, extra_lines(extras) + text)
    refused = list(refusals(extras, *inside))
    assert run.returncode == (1 if refused else 0), (run.stderr, refused)
    if refused:
        # Errors come a stage at a time, so some may not show yet.
        assert set() < lines_with("error") <= {line for line, _ in refused}, (run.stderr, refused)
        return refused[0][1] if len(refused) == 1 else None

    shown = shown_extras(extras, *inside)
    withheld = {line for line, extra in enumerate(extras, 1) if extra.public and extra not in shown}
    assert lines_with("warning: this record") == withheld
    for folder, view, listed in [("inside", inside, extras), ("outside", outside_of(*inside), shown)]:
        check_view(folder, contact, records_of(*view) | {extra_record(extra, *inside) for extra in listed})
    check_privacy(files, *inside)
    check_same_outside(rng, extra_lines(rng.sample(shown, len(shown))) + text, files)
    return "withheld" if withheld else "built"


def try_inventories(part):
    """Returns how many inventories were of each kind, and how often `check_extras` had each outcome."""
    os.mkdir(f"part{part}")
    os.chdir(f"part{part}")
    kinds, outcomes = Counter(), Counter()
    for seed in range(part, INVENTORIES, PARTS):
        rng = random.Random(seed)
        _, hosts, aliases = inside = generate(rng)
        contact = generate_contact(rng)
        text = inventory_text(rng, contact, *inside)
        extras = []
        try:
            kind = check_inventory(rng, contact, inside, text)
            kinds += kind
            if not kind["valid"]:
                continue
            for _ in range(3):
                extras = generate_extras(rng, hosts, aliases)
                if outcome := check_extras(rng, contact, inside, text, extras):
                    outcomes[outcome] += 1
        except Exception:
            print(f"seed {seed}:\n{extra_lines(extras)}{text}")
            raise
    return kinds, outcomes


def main():
    kinds, outcomes = Counter(), Counter()
    with multiprocessing.get_context("fork").Pool(PARTS, maxtasksperchild=1) as pool:
        for part_kinds, part_outcomes in pool.map(try_inventories, range(PARTS), chunksize=1):
            kinds += part_kinds
            outcomes += part_outcomes

    # The checks mean little unless the drawing reaches every kind of case.
    print(f"{kinds['valid']} of {INVENTORIES} inventories were valid, "
          f"and {kinds['unreachable']} had zones that wait for each other")
    print(f"{kinds['hosted']} of the valid ones had an alias of a hosted service")
    assert kinds["valid"] >= 300 and kinds["unreachable"] >= 20 and kinds["hosted"] >= 50
    print(f"With mail, service and text lines: {dict(outcomes)}")
    assert outcomes["built"] >= 300
    assert set(outcomes) == {"built", "withheld", *REASONS}, "each refusal has to be the only one, some time"


if __name__ == "__main__":
    main()
