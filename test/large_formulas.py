#!/usr/bin/env python3
"""Runs the built server with 150 papers, 9,000 links and 50 formulas that are as long as they can
be. It checks the answers against Python's own fractions, and prints how long each screen takes.

The arguments are the number of quantities, how many of each one's links are wrong, and whether
its papers are in a `web` or a `chain`."""
import itertools, math, random, sys
from concurrent.futures import ThreadPoolExecutor
from fractions import Fraction

from harness import LOGIN, add_quantity, call, record, start, timed

PAPERS, LINKS, FORMULAS = 150, 9000, 50
QUANTITIES, WRONG_LINKS, SHAPE = (int(sys.argv[1]), int(sys.argv[2]), sys.argv[3]) if sys.argv[1:] else (50, 2, "web")
rng = random.Random(1)


def add_links(quantity, value, seed):
    rng = random.Random(seed)
    order = rng.sample(list(value), PAPERS)
    for n in range(1, PAPERS):
        other = order[n - 1] if SHAPE == "chain" else rng.choice(order[:n])
        record(quantity, order[n], value[order[n]] / value[other], other)
    for n in range(LINKS // QUANTITIES - PAPERS + 1):
        left, right = rng.sample(order, 2)
        record(quantity, left, (-1 if n < WRONG_LINKS else 1) * value[left] / value[right], right)


def build_links(papers):
    """Returns each quantity's true value in each paper. They come in twins, whose values are the same."""
    values = {}
    for n in range(QUANTITIES):
        if n % 2 == 0:
            value = {paper: Fraction(rng.choice([-1, 1]) * rng.randint(1, 48), rng.randint(1, 48)) for paper in papers}
        values[add_quantity(f"Quantity {n:02}")] = value
    with ThreadPoolExecutor(4) as pool:
        list(pool.map(add_links, values, values.values(), itertools.count()))
    return values


def build_formulas(papers, quantities):
    """Returns each formula's terms. Those with even numbers hold, which takes the longest to find out."""
    twins, formulas = list(zip(quantities[::2], quantities[1::2])), {}
    for n in range(FORMULAS):
        terms = []
        for _ in range(12):
            exponents = [(pair, rng.randint(1, 9)) for pair in rng.sample(twins, min(2, len(twins)))]
            terms.append({id: sign * exponent for pair, exponent in exponents for id, sign in zip(pair, (1, -1))})
        if n % 2:
            terms[-1].popitem()
        typed = [{"coefficient": "-3/4", "powers": [{"quantity": q, "exponent": e} for q, e in t.items()]} for t in terms]
        new = {"name": f"Formula {n:02}", "paper": rng.choice(papers), "note": "By script.", "holds_everywhere": True}
        formulas[call("formulas/add", typed=new | {"left": typed[:6], "right": typed[6:]})] = terms
    return formulas


def multipliers(terms, values, a, b):
    return [math.prod((values[q][a] / values[q][b]) ** exponent for q, exponent in term.items()) for term in terms]


def screen(label, *calls):
    """Makes a screen's calls one after another, and returns what the first gave."""
    return timed(label, lambda: [call(name, **arguments) for name, arguments in calls])[0]


def check(papers, values, formulas):
    failing = list(formulas)[1::2]
    listed = screen("Clashes", ("clashes/failing", {}), ("clashes/list", {}))
    assert [it["summary"]["id"] for it in listed] == failing
    assert screen("the badge", ("clashes/count", {})) == QUANTITIES * WRONG_LINKS + len(failing)
    for it, terms in zip(listed, map(formulas.get, failing)):
        pairs = itertools.combinations(range(PAPERS), 2)
        a, b = next(p for p in pairs if len(set(multipliers(terms, values, papers[p[0]], papers[p[1]]))) > 1)
        assert (it["from"]["id"], it["to"]["id"]) == (papers[a], papers[b])
        assert list(map(Fraction, it["multipliers"])) == multipliers(terms, values, papers[a], papers[b])

    source = screen("Formulas", ("formulas/list", {}))[1]["recorded"]["paper"]["id"]
    id, to = failing[0], papers[-1]
    shown = screen("a formula", ("formulas/convert", {"id": id, "to": to}), ("formulas/get", {"id": id}), ("papers/list", {}))
    coefficients = [Fraction(term["coefficient"]) for side in ("left", "right") for term in shown["written"]["formula"][side]]
    assert coefficients == [Fraction(-3, 4) * it for it in multipliers(formulas[id], values, source, to)]

    converted = screen("Convert", ("conversions/between", {"from": source, "to": to}), ("overview/get", {}), ("papers/list", {}))
    broken = [id for id in formulas if len(set(multipliers(formulas[id], values, source, to))) > 1]
    for it in converted["conversions"]:
        quantity = it["quantity"]["id"]
        assert [f["id"] for f in it["failing"]] == [id for id in broken if any(quantity in t for t in formulas[id])]

    screen("a new formula", ("quantities/list", {}), ("papers/list", {}), ("papers/get", {"id": to}))
    screen("a quantity", ("quantities/get", {"id": quantity, "relative_to": ""}))
    screen("a link", ("links/get", {"quantity": quantity, "number": 1}))
    told = screen("asking to retire", ("retiring/consequences", {"quantity": quantity, "number": 1}))
    screen("retiring", ("retiring/retire", {"seen": told["choice"], "reason": "By script."}))
    begin, stop = ({it["id"] for it in told["choice"]["formulas"][key]} for key in ("begin_failing", "stop_failing"))
    assert {it["summary"]["id"] for it in call("clashes/failing")} == set(failing) - stop | begin


server = start()
try:
    call("account/sign_in", **LOGIN)
    papers = [call("papers/add", citation={"name": f"Paper {n:03}", "title": "", "authors": ""}) for n in range(PAPERS)]
    values = timed("record the links", lambda: build_links(papers))
    check(papers, values, timed("add the formulas", lambda: build_formulas(papers, list(values))))
finally:
    server.kill()
    server.wait()
