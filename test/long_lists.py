#!/usr/bin/env python3
"""Brings the longest lists into the built page, and checks that it keeps answering."""
import itertools, json, os, sys, time

sys.dont_write_bytecode = True
sys.path.insert(0, "test/support")
from chromium import browsing

GROUPS = ["F", "Cl", "Br", "I", "C", "OC", "C#N", "N(=O)=O", "S(=O)(=O)O", "C(F)(F)F"]


def dyes(pattern):
    return [pattern.format(*groups) for groups in itertools.product(GROUPS, repeat=3)]


def cage(steps):
    """Sixteen sulfurs on a torus, each bonded to those that are one of the steps away, as SMILES."""
    atoms, rings = ["S"] * 16, itertools.count(10)
    for a, b in itertools.combinations(range(16), 2):
        down, across = b // 4 - a // 4, b - a
        if (down % 4, across % 4) in steps or (-down % 4, -across % 4) in steps:
            ring = f"%{next(rings)}"
            atoms[a], atoms[b] = atoms[a] + ring, atoms[b] + ring
    return ".".join(atoms)


def run(script):
    answer = browser.run(tab, script)
    assert answer is not None, "the page has stalled"
    return answer


def bring_in(side, smiles, name="Dye"):
    text = "Name,SMILES\n" + "\n".join(f"{name},{each}" for each in smiles)
    run(f"""files = new DataTransfer(); files.items.add(new File([{json.dumps(text)}], 'dyes.csv'))
        field = document.querySelectorAll('.list-card input[type=file]')[{side}]
        field.files = files.files; field.dispatchEvent(new Event('change', {{ bubbles: true }}))""")


def await_text(text, seconds=30):
    began = time.monotonic()
    while text not in run("document.querySelector('.lists')?.innerText ?? ''"):
        assert time.monotonic() - began < seconds, f"{text!r} wasn't shown within {seconds} s"


with browsing(os.environ["SITE"]) as (browser, url):
    tab = browser.open(url)
    await_text("No list yet")
    bring_in(0, dyes("Oc1ccc2cc({})ccc2c1N=Nc1ccc({})cc1{}"))
    bring_in(1, reversed(dyes("OC1=CC=C2C=C({})C=CC2=C1N=Nc1ccc({})cc1{}")))
    await_text("1–25 of 5,140")
    assert run("document.querySelector('.counts dd').innerText") == "1,000"

    # Every entry pairs with every other, and the page still opens again.
    bring_in(0, ["Oc1ccc2ccccc2c1N=Nc1ccccc1"] * 1000)
    bring_in(1, ["C1=CC=CC=C1N=NC1=C(O)C=CC2=CC=CC=C12"] * 1000)
    await_text("1–25 of 1,000,000")
    tab = browser.open(url)
    await_text("1–25 of 1,000,000")

    # So it does with a name and a reason that are megabytes long.
    bring_in(0, ["[" + "x " * 1_000_000] * 2, name="a " * 1_000_000)
    tab = browser.open(url)
    await_text("1–25 of 1,002")

    # These cages look alike from every atom, so the search for a duplicate never ends.
    rook, shrikhande = cage([(0, 1), (0, 2), (1, 0), (2, 0)]), cage([(0, 1), (1, 0), (1, 1)])
    bring_in(0, [".".join([rook] * 4 + [shrikhande])])
    bring_in(1, [".".join([rook] * 5)])
    tab = browser.open(url)
    await_text("Matching the lists")
    bring_in(1, ["C"])
    await_text("1–2 of 2")
