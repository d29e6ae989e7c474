#!/usr/bin/env python3
"""Checks that a pair which stalls the comparison doesn't keep the page from opening again.

A page test can't go on once its tab has stalled, so this drives Chromium itself.
Run it from the project's top: python3 slow/stall.py
"""
import itertools, random, subprocess, sys

sys.dont_write_bytecode = True
sys.path.insert(0, "test/support")
from chromium import browsing


def tangle(seed):
    """Twelve carbons that are all bonded to one another, as SMILES."""
    rng, atoms = random.Random(seed), ["C"] * 12
    for ring, ends in enumerate(itertools.combinations(range(12), 2), start=10):
        mark = rng.choice("-=#")
        for end in ends:
            atoms[end] += f"{mark}%{ring}"
    return ".".join(atoms)


def enter(browser, tab, side, smiles):
    """Returns None if the tab stalls."""
    browser.run(tab, f"""document.querySelector('[aria-label="SMILES for the {side}"]').click()""")
    browser.run(tab, f"""field = document.querySelector('dialog input'); field.value = '{smiles}'
        field.dispatchEvent(new InputEvent('input', {{ bubbles: true }}))""")
    return browser.run(tab, "field.form.requestSubmit()") and browser.run(tab, "true")


subprocess.run(["stet", "build"], check=True)
with browsing("site/tmp/site") as (browser, url):
    tab = browser.open(url)
    browser.run(tab, "document.querySelector('[role=tab]').click()")
    assert enter(browser, tab, "catalog", tangle(1))
    assert not enter(browser, tab, "register", tangle(2)), "this pair no longer stalls"
    shown = browser.run(browser.open(url), "document.body.innerText")

if not shown or "Recorded pairs" not in shown:
    sys.exit("FAILED: after a stall, the page doesn't open again")
print("passed: after a stall, the page opens again")
