#!/usr/bin/env python3
"""Builds random inventories with $PROGRAM, and reads the zone files back as a name server would.

The files have to match a slow model, and keep the rules in NOTES.md when a resolver walks them.
"""
import multiprocessing
import os
import random
import re
from collections import Counter
from pathlib import Path

from slow_model.building import build
from slow_model.campus import CDN, is_hosted
from slow_model.checks import check_fixed_addresses, check_privacy, check_rules
from slow_model.drawing import extra_lines, generate, generate_extras, inventory_text
from slow_model.reading import outside_files, read_view
from slow_model.rules import extra_record, is_valid, model, outside_of, refusals, shown_extras


outcomes = Counter()  # Of the builds with mail, service and text lines


def check_extras(rng, contact, inside, text, extras):
    """Puts these lines ahead of a valid inventory's text."""
    def lines_with(message):
        return {int(line) for line in re.findall(rf"hosts:(\d+): {message}", run.stderr.decode())}

    run, files = build(rng, extra_lines(extras) + text)
    refused = list(refusals(extras, *inside))
    assert run.returncode == (1 if refused else 0), (run.stderr, refused)
    if refused:
        # Errors come a stage at a time, so some may not show yet.
        assert set() < lines_with("error") <= {line for line, _ in refused}, (run.stderr, refused)
        outcomes[refused[0][1]] += len(refused) == 1
        return

    shown = shown_extras(extras, *inside)
    withheld = {line for line, extra in enumerate(extras, 1) if extra.public and extra not in shown}
    assert lines_with("warning: this record") == withheld
    outcomes["withheld" if withheld else "built"] += 1
    for folder, view, listed in [("inside", inside, extras), ("outside", outside_of(*inside), shown)]:
        records = read_view(Path("zones", folder), contact)
        assert sorted(records) == sorted(model(*view) | {extra_record(extra, *inside) for extra in listed})
        check_rules(records)
    check_privacy(files, *inside)

    # It doesn't change a byte outside to delete the lines that stay inside, and shuffle the rest.
    run, without_secrets = build(rng, extra_lines(rng.sample(shown, len(shown))) + text)
    assert run.returncode == 0 and outside_files(without_secrets) == outside_files(files), run.stderr


PARTS = 3  # They run side by side, each in a folder of its own.


def try_inventories(part):
    os.mkdir(f"part{part}")
    os.chdir(f"part{part}")
    built = loops = hosted = 0
    for seed in range(part, 3000, PARTS):
        rng = random.Random(seed)
        zones, hosts, aliases = inside = generate(rng)
        outside = outside_of(*inside)
        contact = rng.choice(["dns@example.net", "dns@example.net", "dns@u.edu", "A@u.edu", "a@u.edu" + CDN])
        text = inventory_text(rng, contact, *inside)
        extras = []
        try:
            run, files = build(rng, text)
            assert run.returncode == (0 if is_valid(contact, *inside) else 1), run.stderr
            loops += b"can't be reached" in run.stderr
            if run.returncode != 0:
                continue
            built += 1
            hosted += any(is_hosted(alias.target) for alias in aliases.values())
            for folder, view in [("inside", inside), ("outside", outside)]:
                records = read_view(Path("zones", folder), contact)
                assert sorted(records) == sorted(model(*view))
                check_rules(records)
            check_privacy(files, *inside)
            check_fixed_addresses(Path("zones/dhcpd-hosts.conf").read_text(), hosts, zones,
                                  read_view(Path("zones/inside"), contact))

            # Deleting all that's private doesn't change a byte outside, so the outside can't depend on it.
            run, without_secrets = build(rng, inventory_text(rng, contact, *outside))
            assert run.returncode == 0 and outside_files(without_secrets) == outside_files(files), run.stderr

            for _ in range(3):
                extras = generate_extras(rng, *inside[1:])
                check_extras(rng, contact, inside, text, extras)
        except Exception:
            print(f"seed {seed}:\n{extra_lines(extras)}{text}")
            raise
    return built, loops, hosted, outcomes


with multiprocessing.get_context("fork").Pool(PARTS, maxtasksperchild=1) as pool:
    *counts, parts = zip(*pool.map(try_inventories, range(PARTS), chunksize=1))
built, loops, hosted = map(sum, counts)
outcomes = sum(parts, Counter())
print(f"{built} of 3000 inventories were valid, and {loops} had zones that wait for each other")
print(f"{hosted} of the valid ones had an alias of a hosted service")
assert built >= 300 and loops >= 20 and hosted >= 50
print(f"With mail, service and text lines: {dict(outcomes)}")
assert outcomes["built"] >= 300 and len(+outcomes) == 12, "each refusal has to be the only one, some time"
