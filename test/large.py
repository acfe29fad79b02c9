#!/usr/bin/env python3
"""Runs the built server with a quantity far larger than a group's, and checks its answers against
Python's own fractions: while links race each other, after a retirement, and after a restart. Then it
races clashing links and retirements on real threads."""
import json, random, threading, urllib.error
from concurrent.futures import ThreadPoolExecutor
from fractions import Fraction
from functools import partial

from harness import LOGIN, add_quantity, call, record, start, timed

PAPERS, EXTRA_LINKS, WRONG_LINKS, RACES = 120, 300, 10, 200


def factor_between(left, right):
    [conversion] = call("conversions/between", **{"from": left, "to": right})["conversions"]
    return Fraction(conversion["derivation"]["equation"]["factor"])


def add_papers(prefix):
    citations = ({"name": f"{prefix} {n}", "title": "", "authors": ""} for n in range(PAPERS))
    return [call("papers/add", citation=citation) for citation in citations]


def build_long_chain(rng):
    """Returns the ends of a chain of the longest factors that can be typed, and its product."""
    quantity, papers, product = add_quantity("Long"), add_papers("Long"), Fraction(1)
    for left, right in zip(papers, papers[1:]):
        factor = Fraction(-rng.randrange(10**11, 10**12), rng.randrange(10**11, 10**12))
        record(quantity, left, factor, right)
        product *= factor
    return papers[0], papers[-1], product


def build_web(rng):
    """Returns a quantity with many loops, and its true value in each paper."""
    quantity, papers = add_quantity("Web"), add_papers("Web")
    value = {paper: Fraction(rng.choice([-1, 1]) * rng.randint(1, 48), rng.randint(1, 48)) for paper in papers}
    for n in range(1, PAPERS):
        other = rng.choice(papers[:n])
        record(quantity, papers[n], value[papers[n]] / value[other], other)

    signs = [1] * EXTRA_LINKS + [-1] * WRONG_LINKS
    rng.shuffle(signs)
    pairs = [rng.sample(papers, 2) for _ in signs]
    with ThreadPoolExecutor(4) as pool:
        list(pool.map(lambda sign, p: record(quantity, p[0], sign * value[p[0]] / value[p[1]], p[1]), signs, pairs))
    return quantity, value


def at_once(*calls):
    """Makes the calls from a thread each, and returns what each gave, or the code of its refusal."""
    ready = threading.Barrier(len(calls))

    def attempt(work):
        ready.wait()
        try:
            return work()
        except urllib.error.HTTPError as refusal:
            return json.load(refusal)["code"]

    with ThreadPoolExecutor(len(calls)) as pool:
        return list(pool.map(attempt, calls))


def race(name, a, b):
    """Sends four links that all clash, and then retires the winner while a fifth is sent."""
    quantity, factors = add_quantity(name), [2, 3, 5, 7]

    def expect(statuses, factor):
        assert [link["status"] for link in call("quantities/get", id=quantity, relative_to=a)["links"]] == statuses
        known = call("links/outlook", quantity=quantity, left=a, right=b)["known"]
        assert Fraction(known["equation"]["factor"]) == factor

    numbers = at_once(*(partial(record, quantity, a, factor, b) for factor in factors))
    assert sorted(numbers) == [1, 2, 3, 4]
    first, second = factors[numbers.index(1)], factors[numbers.index(2)]
    expect(["accepted", "held", "held", "held"], first)

    seen = call("retiring/consequences", quantity=quantity, number=1)["choice"]
    retire = partial(call, "retiring/retire", seen=seen, reason="In a race.")
    refusal, number = at_once(retire, partial(record, quantity, a, first, b))
    assert number == 5 and refusal in (None, "changed_elsewhere")
    if refusal:
        expect(["accepted", "held", "held", "held", "accepted"], first)
    else:
        expect(["retired", "accepted", "held", "held", "held"], second)
    return refusal is None


def check(first, last, product, value, held):
    assert factor_between(first, last) == product and factor_between(last, first) == 1 / product
    a, b = list(value)[-2:]
    assert timed("convert", lambda: factor_between(a, b)) == value[a] / value[b]
    assert [clash["round_trip"] for clash in timed("clashes", lambda: call("clashes/list"))] == ["-1"] * held


server = start()
try:
    call("account/sign_in", **LOGIN)
    chain = timed("record the chain", lambda: build_long_chain(random.Random(1)))
    quantity, value = timed("record the web", lambda: build_web(random.Random(2)))
    check(*chain, value, WRONG_LINKS)

    number = call("clashes/list")[0]["held"]["number"]
    told = timed("consequences", lambda: call("retiring/consequences", quantity=quantity, number=number))
    call("retiring/retire", seen=told["choice"], reason="Wrong on purpose.")

    server.kill()
    server.wait()
    server = timed("restart", start)
    check(*chain, value, WRONG_LINKS - 1)

    retired = timed("races", lambda: sum(race(f"Race {n}", *chain[:2]) for n in range(RACES)))
    print(f"the retirement came first in {retired} of {RACES}")
finally:
    server.kill()
    server.wait()
