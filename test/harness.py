"""Starts the built server and calls it, for the scripts in this folder."""
import json, os, subprocess, time, urllib.request, uuid

URL = os.environ["URL"]
LOGIN = {"email": "leader@example.com", "password": "a-long-password"}
browser = urllib.request.build_opener(urllib.request.ProxyHandler({}), urllib.request.HTTPCookieProcessor())


def start():
    settings = {"ADMIN_EMAIL": LOGIN["email"], "ADMIN_PASSWORD": LOGIN["password"]}
    server = subprocess.Popen([os.environ["PROGRAM"]], env=os.environ | settings, stderr=subprocess.DEVNULL)
    for _ in range(1200):
        try:
            browser.open(f"{URL}/healthz")
            return server
        except OSError:
            time.sleep(0.05)
    server.kill()
    raise SystemExit("the server didn't start")


def call(name, **arguments):
    headers = {"content-type": "application/json", "origin": URL, "idempotency-key": str(uuid.uuid4())}
    request = urllib.request.Request(f"{URL}/_calls/{name}", json.dumps(arguments).encode(), headers)
    return json.loads(browser.open(request).read() or "null")


def timed(label, work):
    began = time.monotonic()
    result = work()
    print(f"{label}: {time.monotonic() - began:.2f} s")
    return result


def record(quantity, left, factor, right):
    link = {"quantity": quantity, "left": left, "factor": str(factor), "right": right, "note": "By script."}
    return call("links/record", link=link)


def add_quantity(name):
    return call("quantities/add", definition={"name": name, "symbol": "x", "description": ""})
