"""What the scripts here share: starting the built server, and calling it as the page would."""
import contextlib
import json
import os
import re
import subprocess
import time
import urllib.error
import urllib.request

URL = os.environ["URL"]
browser = urllib.request.build_opener(urllib.request.HTTPCookieProcessor())


class Refused(Exception):
    pass


def call(export, **arguments):
    headers = {"content-type": "application/json", "origin": URL}
    body = json.dumps(arguments, ensure_ascii=False).encode()
    try:
        with browser.open(urllib.request.Request(f"{URL}/_calls/{export}", body, headers)) as reply:
            return json.loads(reply.read() or "null")
    except urllib.error.HTTPError as refusal:
        raise Refused(refusal.read().decode()) from None


def expect_refusal(reason, export, **arguments):
    """`reason` is a pattern that the refusal has to have in it."""
    try:
        call(export, **arguments)
    except Refused as refusal:
        assert re.search(reason, str(refusal)), refusal
    else:
        raise AssertionError(f"{export} was accepted, and not refused with: {reason}")


def log():
    with open("server.log") as file:
        return file.read()


def eventually(attempt):
    for _ in range(600):
        try:
            if result := attempt():
                return result
        except OSError:
            pass
        time.sleep(0.1)
    raise TimeoutError(log())


@contextlib.contextmanager
def serving(**settings):
    """Runs the server on this folder's data, and then kills it."""
    inherited = {
        name: value
        for name, value in os.environ.items()
        if name not in ["SMTP", "SMTP_LOGIN", "MAIL_FROM", "SITE_URL"]
    }
    with open("server.log", "a") as output:
        server = subprocess.Popen(
            [os.environ["PROGRAM"]], stdout=output, stderr=output, env=inherited | settings
        )
    try:
        eventually(lambda: browser.open(f"{URL}/healthz"))
        yield
    finally:
        server.kill()
        server.wait()
