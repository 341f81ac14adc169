#!/usr/bin/env python3
"""Starts the built server with no data, publishes three years of updates and then
the largest that's allowed, renames and joins whole updates of prospects, invites the
longest addresses and sends their invitations again, and after the server is killed,
signs in by another spelling and reads them back."""
import re
import time

from built_server import call, eventually, expect_refusal, log, serving

WEEKS = 156
LONGEST_ADDRESS = "é" * 32 + "@" + ("d" * 60 + ".") * 3 + "museum"  # 254 bytes


def join():
    account = {"name": "Fay", "email": "fay@example.com", "password": "a-long-password"}
    call("account/join", **account, code=None)
    code = eventually(lambda: re.search(r"mail: +(\w+-\w+-\w+)", log()))
    call("account/join", **account, code=code[1])


def write(company, name, news, formerly=None):
    wording = {"name": name, "mark": "warmer", "news": news, "formerly": formerly}
    call("drafts/add_line", company_id=company, wording=wording)


def publish(company):
    contents = call("drafts/desk", company_id=company)["contents"]
    call("publishing/publish", company_id=company, reviewed=contents)


def publish_three_years(company):
    # Each week has three new names, and the three from the week before.
    for week in range(WEEKS):
        for number in range(week * 3, week * 3 + 6):
            write(company, f"Prospect {number}", "They asked for a quote.")
        publish(company)


def publish_the_largest(company):
    for number in range(200):
        write(company, f"{number:03}" + "🚚" * 77, "🎉" * 240)
    extra = {"name": "One more", "mark": "warmer", "news": "There's no room.", "formerly": None}
    expect_refusal("only has room for 200 lines", "drafts/add_line", company_id=company, wording=extra)
    review_with_the_most_pins(company)
    publish(company)


def review_with_the_most_pins(company):
    # The page sends back all that was reviewed. If that were too large for a request, the founder
    # couldn't publish. These pins are made up, so it should get as far as comparing them.
    contents = call("drafts/desk", company_id=company)["contents"]
    widest = "\x01"  # JSON takes six bytes for it.
    ask = {"adviser": widest * 80, "prospect": widest * 80, "question": widest * 240}
    contents["asks"] = [{**ask, "adviser_id": f"{at:064}", "is_mine": False} for at in range(200)]
    names = {"name": widest * 80, "formerly": widest * 80}
    contents["wordings"] = [{**names, "mark": "unchanged", "news": widest * 240}] * 200
    expect_refusal("review it again", "publishing/publish", company_id=company, reviewed=contents)


def longest_name(letter, number):
    return f"{letter}{number:03}" + "𐐨" * 76


def publish_full_updates(company, letters):
    for letter, former in letters:
        for number in range(200):
            formerly = former and longest_name(former, number)
            write(company, longest_name(letter, number), "🎉" * 240, formerly)
        publish(company)


def rename_and_join_the_most(company):
    # Each A is renamed B. Each C comes up as a new name, and is then joined to a B.
    publish_full_updates(company, [("A", None), ("B", "A"), ("C", None), ("C", "A")])
    for number in range(200):
        write(company, f"b{number:03}", "This may be a slip.")


def read_back_joins(company):
    rows = call("prospects/list", company_id=company)
    assert [row["name"] for row in rows] == [longest_name("C", number) for number in range(200)]
    assert rows[7]["other_names"] == f"{longest_name('A', 7)}, {longest_name('B', 7)}"
    lines = call("updates/one", company_id=company, number=4)["lines"]
    assert [[quote["last"]["update"] for quote in line["joined"]] for line in lines] == [[2]] * 200
    history = call("prospects/history", company_id=company, number=600)
    assert [entry["wording"]["name"][:4] for entry in history["entries"]] == [
        "A199", "B199", "C199", "C199"
    ]
    offers = call("drafts/desk", company_id=company)["offers"]
    assert offers == {f"b{number:03}": [longest_name("C", number)] for number in range(200)}


def join_the_most_under_earlier_names(company):
    # Each A is renamed B. Each C comes up as a new name, and is then joined to a B that's called A.
    publish_full_updates(company, [("A", None), ("B", "A"), ("C", None), ("A", "C")])
    for number in range(200):
        write(company, f"Ä{number:03}" + "𐐀" * 75, "This may be a slip.")


def read_back_earlier_names(company):
    lines = call("updates/one", company_id=company, number=4)["lines"]
    assert [[(it["name"], it["last"]["update"]) for it in line["joined"]] for line in lines] == [
        [(longest_name("C", number), 3), (longest_name("B", number), 2)] for number in range(200)
    ]
    offers = call("drafts/desk", company_id=company)["offers"]
    assert list(offers.values()) == [[longest_name("A", number)] for number in range(200)]


def sign_in_by_other_spellings():
    password = "a-long-password"
    call("account/sign_in", email="FAY@ｅxample.com", password=password)
    for email in ["Σ" * 32 + LONGEST_ADDRESS[32:], "a@" + "\ufdfa" * 250, "a@" + "\ufdfa" * 300_000]:
        for export, rest in [
            ("account/sign_in", {"password": password}),
            ("account/join", {"name": "Di", "password": password, "code": "k7qm-2x9d-ht4b"}),
        ]:
            expect_refusal("don't match|code is wrong|valid email", export, email=email, **rest)
        call("reset/send_link", email=email)


def expect_no_invitation(company, email, reason):
    expect_refusal(reason, "invitations/send", company_id=company, email=email)


def expect_no_second_mail(company, row, reason):
    expect_refusal(reason, "invitations/send_again", company_id=company, seen=row)


def invite_the_longest(company):
    for _ in range(3):
        call("invitations/send", company_id=company, email=LONGEST_ADDRESS)
        call("invitations/withdraw", company_id=company, address=LONGEST_ADDRESS)
    # Each of these characters would be respelled as 18.
    for count in [250, 300_000]:
        expect_no_invitation(company, "a@" + "\ufdfa" * count, "isn't a valid email address")


def invited(company):
    return call("advisers/roster", company_id=company)["invited"]


def send_the_most_again(company):
    # With the three above, these come to 49 of the day's 50.
    for number in range(23):
        call("invitations/send", company_id=company, email=f"{number:02}" + LONGEST_ADDRESS[1:])
    first = invited(company)
    time.sleep(0.01)
    for row in first:
        call("invitations/send_again", company_id=company, seen=row)
    again = invited(company)
    assert len(again) == 23 and [row["address"] for row in again] == [row["address"] for row in first]
    assert all(new["sent_at"] != old["sent_at"] for old, new in zip(first, again))
    eventually(lambda: log().count("has invited you to advise Ebb") == 46)
    expect_no_second_mail(company, first[0], "since this screen was drawn")
    expect_no_second_mail(company, {**again[0], "address": "a" * 900_000}, "answered or withdrawn")
    call("invitations/send_again", company_id=company, seen=again[0])
    return invited(company)


def read_back_invitations(company, rows):
    assert invited(company) == rows
    expect_no_second_mail(company, rows[0], "again in 30 days")
    expect_no_second_mail(company, rows[1], "try again tomorrow")


def read_back(company):
    began = time.monotonic()
    chart = call("chart/around", company_id=company, number=None)
    print(f"The chart took {time.monotonic() - began:.3f} s.")
    standings = [trail["prospect"]["standing"] for trail in chart["trails"]]
    assert standings == ["vanished_warming"] * (WEEKS * 3 - 3) + ["quiet"] * 6 + ["current"] * 200
    assert chart["columns"][-2]["good_news"] == {"total": 6, "from_new_names": 3}
    assert len(call("updates/one", company_id=company, number=WEEKS + 1)["lines"]) == 200


with serving(SMTP="log"):
    join()
    tidewater = call("companies/start", name="Tidewater")
    publish_three_years(tidewater)
    publish_the_largest(tidewater)
    ebb = call("companies/start", name="Ebb")
    rename_and_join_the_most(ebb)
    flow = call("companies/start", name="Flow")
    join_the_most_under_earlier_names(flow)
    invite_the_longest(tidewater)
    sent_again = send_the_most_again(ebb)

with serving(SMTP="log"):
    sign_in_by_other_spellings()
    read_back(tidewater)
    read_back_joins(ebb)
    read_back_earlier_names(flow)
    read_back_invitations(ebb, sent_again)
    expect_no_invitation(tidewater, LONGEST_ADDRESS, "again in 30 days")
