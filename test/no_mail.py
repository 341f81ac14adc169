#!/usr/bin/env python3
"""Starts the built server with no mail settings. It serves, but can't take anyone in."""
from built_server import eventually, expect_refusal, log, serving

NO_MAIL = "This site can't send email yet\\."

# Scripts get a development build, which prints its mail unless other machines can reach it. Behind
# a proxy it does as a release does.
with serving(STET_BEHIND_PROXY="https", HOSTS="app.example"):
    eventually(lambda: "nobody can join or reset a password" in log())
    email = "fay@example.com"
    account = {"name": "Fay", "email": email, "password": "a-long-password"}
    expect_refusal(NO_MAIL, "account/join", **account, code=None)
    expect_refusal(NO_MAIL, "reset/send_link", email=email)
