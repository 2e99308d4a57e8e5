"""Starts the built server on the folder data, and calls it as the page would."""
import http.cookiejar
import json
import os
import subprocess
import time
import urllib.request
from decimal import Decimal

URL = os.environ["URL"]
browser = urllib.request.build_opener(
    urllib.request.ProxyHandler({}), urllib.request.HTTPCookieProcessor(http.cookiejar.CookieJar())
)


def call(name, **arguments):
    body = json.dumps(arguments, default=float).encode()
    headers = {"content-type": "application/json", "origin": URL}
    with browser.open(urllib.request.Request(f"{URL}/_calls/{name}", body, headers), timeout=30) as reply:
        return json.load(reply, parse_float=Decimal)


def start_server():
    settings = {"ADMIN_EMAIL": "ida@example.com", "ADMIN_PASSWORD": "a-password", "DATA": "data"}
    server = subprocess.Popen([os.environ["PROGRAM"]], env=os.environ | settings, stderr=subprocess.DEVNULL)
    for _ in range(300):
        try:
            browser.open(f"{URL}/healthz", timeout=5).close()
            return server
        except OSError:
            time.sleep(0.1)
    server.kill()
    raise SystemExit("the server didn't start")
