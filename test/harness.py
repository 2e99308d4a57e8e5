"""Starts the built server on the folder data, and calls it as the page would."""
import contextlib
import http.cookiejar
import json
import os
import pathlib
import subprocess
import tarfile
import time
import urllib.error
import urllib.request
from decimal import Decimal

URL = os.environ["URL"]
browser = urllib.request.build_opener(
    urllib.request.ProxyHandler({}), urllib.request.HTTPCookieProcessor(http.cookiejar.CookieJar())
)


def call(name, **arguments):
    body = json.dumps(arguments, default=float).encode()
    headers = {"content-type": "application/json", "origin": URL}
    with browser.open(urllib.request.Request(f"{URL}/_calls/{name}", body, headers), timeout=30) as reply:
        return json.load(reply, parse_float=Decimal)


class Server:
    def start(self):
        settings = {"ADMIN_EMAIL": "ida@example.com", "ADMIN_PASSWORD": "a-password", "DATA": "data"}
        self.process = subprocess.Popen([os.environ["PROGRAM"]], env=os.environ | settings, stderr=subprocess.DEVNULL)
        for _ in range(300):
            try:
                browser.open(f"{URL}/healthz", timeout=5).close()
                return
            except OSError:
                time.sleep(0.1)
        self.kill()
        raise SystemExit("the server didn't start")

    def kill(self):
        self.process.kill()
        self.process.wait()

    def restart(self):
        self.kill()
        self.start()


@contextlib.contextmanager
def studio(archive=None):
    """Runs the server with the illustrator signed in. `archive` is a file here that has its data."""
    if archive:
        with tarfile.open(pathlib.Path(__file__).with_name(archive)) as saved:
            saved.extractall()
    server = Server()
    server.start()
    try:
        call("account/sign_in", email="ida@example.com", password="a-password")
        yield server
    except urllib.error.HTTPError as refusal:
        raise SystemExit(f"{refusal.url}: {refusal.code} {refusal.read().decode()}")
    finally:
        server.kill()


def paid():
    """What each client has paid, in the order that they were added."""
    return [client["account"]["paid"] for client in call("clients/list")]
