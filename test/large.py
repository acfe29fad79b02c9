#!/usr/bin/env python3
"""Runs the built server with a quantity far larger than a group's, and checks its answers against
Python's own fractions: while links race each other, after a retirement, and after a restart."""
import json, os, random, subprocess, time, urllib.request, uuid
from concurrent.futures import ThreadPoolExecutor
from fractions import Fraction

PAPERS, EXTRA_LINKS, WRONG_LINKS = 120, 300, 10
URL = os.environ["URL"]
LOGIN = {"email": "leader@example.com", "password": "a-long-password"}
browser = urllib.request.build_opener(urllib.request.ProxyHandler({}), urllib.request.HTTPCookieProcessor())


def start():
    settings = {"ADMIN_EMAIL": LOGIN["email"], "ADMIN_PASSWORD": LOGIN["password"]}
    server = subprocess.Popen([os.environ["PROGRAM"]], env=os.environ | settings, stderr=subprocess.DEVNULL)
    for _ in range(1200):
        try:
            browser.open(f"{URL}/healthz")
            return server
        except OSError:
            time.sleep(0.05)
    server.kill()
    raise SystemExit("the server didn't start")


def call(name, **arguments):
    headers = {"content-type": "application/json", "origin": URL, "idempotency-key": str(uuid.uuid4())}
    request = urllib.request.Request(f"{URL}/_calls/{name}", json.dumps(arguments).encode(), headers)
    return json.loads(browser.open(request).read() or "null")


def timed(label, work):
    began = time.monotonic()
    result = work()
    print(f"{label}: {time.monotonic() - began:.2f} s")
    return result


def record(quantity, left, factor, right):
    link = {"quantity": quantity, "left": left, "factor": str(factor), "right": right, "note": "By script."}
    return call("links/record", link=link)


def factor_between(left, right):
    [conversion] = call("conversions/between", **{"from": left, "to": right})["conversions"]
    return Fraction(conversion["derivation"]["equation"]["factor"])


def add_papers(prefix):
    citations = ({"name": f"{prefix} {n}", "title": "", "authors": ""} for n in range(PAPERS))
    return [call("papers/add", citation=citation) for citation in citations]


def add_quantity(name):
    return call("quantities/add", definition={"name": name, "symbol": "x", "description": ""})


def build_long_chain(rng):
    """Returns the ends of a chain of the longest factors that can be typed, and its product."""
    quantity, papers, product = add_quantity("Long"), add_papers("Long"), Fraction(1)
    for left, right in zip(papers, papers[1:]):
        factor = Fraction(-rng.randrange(10**11, 10**12), rng.randrange(10**11, 10**12))
        record(quantity, left, factor, right)
        product *= factor
    return papers[0], papers[-1], product


def build_web(rng):
    """Returns a quantity with many loops, and its true value in each paper."""
    quantity, papers = add_quantity("Web"), add_papers("Web")
    value = {paper: Fraction(rng.choice([-1, 1]) * rng.randint(1, 48), rng.randint(1, 48)) for paper in papers}
    for n in range(1, PAPERS):
        other = rng.choice(papers[:n])
        record(quantity, papers[n], value[papers[n]] / value[other], other)

    signs = [1] * EXTRA_LINKS + [-1] * WRONG_LINKS
    rng.shuffle(signs)
    pairs = [rng.sample(papers, 2) for _ in signs]
    with ThreadPoolExecutor(4) as pool:
        list(pool.map(lambda sign, p: record(quantity, p[0], sign * value[p[0]] / value[p[1]], p[1]), signs, pairs))
    return quantity, value


def check(first, last, product, value, held):
    assert factor_between(first, last) == product and factor_between(last, first) == 1 / product
    a, b = list(value)[-2:]
    assert timed("convert", lambda: factor_between(a, b)) == value[a] / value[b]
    assert [clash["round_trip"] for clash in timed("clashes", lambda: call("clashes/list"))] == ["-1"] * held


server = start()
try:
    call("account/sign_in", **LOGIN)
    chain = timed("record the chain", lambda: build_long_chain(random.Random(1)))
    quantity, value = timed("record the web", lambda: build_web(random.Random(2)))
    check(*chain, value, WRONG_LINKS)

    number = call("clashes/list")[0]["held"]["number"]
    told = timed("consequences", lambda: call("retiring/consequences", quantity=quantity, number=number))
    call("retiring/retire", seen=told["choice"], reason="Wrong on purpose.")

    server.kill()
    server.wait()
    server = timed("restart", start)
    check(*chain, value, WRONG_LINKS - 1)
finally:
    server.kill()
    server.wait()
