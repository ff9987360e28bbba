#!/usr/bin/env python3
"""Fills the built server with a large city's register, checks its lists, sends it the largest
photograph that it accepts, strikes out a repair, follows up each badly rated one, renames its
quarters, and withdraws the reviews that can still change."""
import contextlib
import datetime
import http.cookiejar
import json
import os
import re
import subprocess
import time
import urllib.request

URL = os.environ["URL"]
WORKSHOPS, REPAIRS = 40, 2000
CRAFTS = ["plaster", "timber", "tile"]
LONGEST_TEXT = "ج" * 2000
LONGEST_NAME = "ج" * 100


class Person:
    def __init__(self):
        cookies = urllib.request.HTTPCookieProcessor(http.cookiejar.CookieJar())
        self.browser = urllib.request.build_opener(urllib.request.ProxyHandler({}), cookies)

    def fetch(self, path, body=None, content_type="application/json"):
        request = urllib.request.Request(URL + path, body, {"content-type": content_type})
        return self.browser.open(request, timeout=60).read()

    def call(self, export, **arguments):
        return json.loads(self.fetch(f"/_calls/{export}", json.dumps(arguments).encode()))

    def timed(self, export, **arguments):
        start = time.monotonic()
        result = self.call(export, **arguments)
        print(f"{export} took {time.monotonic() - start:.2f} s")
        return result


def from_log(pattern, nth=1):
    for _ in range(300):
        if len(found := re.findall(pattern, open("server.log").read())) >= nth:
            return found[nth - 1]
        time.sleep(0.1)
    raise TimeoutError(f"the server never logged {pattern}")


def sign_in(email):
    person = Person()
    person.call("account/sign_in", email=email, password="a-password")
    return person


def invite_architect(office):
    """Her invitation is sent again and then corrected, so her link is the third that's mailed."""
    link, wrong = r"/reset#(\w+)", "s" * 64 + "@example.com"
    office.call("people/invite", email=wrong, post={"name": LONGEST_NAME, "role": "architect"})
    from_log(link)
    [salma] = [person["id"] for person in office.call("people/list") if person["is_invited"]]
    office.timed("people/resend", id=salma)
    from_log(link, 2)
    office.timed("people/correct_address", id=salma, change={"was": wrong, "now": "salma@example.com"})
    Person().call("reset/set_password", code=from_log(link, 3), password="a-password")
    return sign_in("salma@example.com")


def fill(office, architect):
    """Half of the repairs are new and rated, and the rest have ten years of visits behind them."""
    workshops = [
        office.call("workshops/add", profile={"name": f"Workshop {n}", "quarter": "Batha"})
        for n in range(WORKSHOPS)
    ]
    commissioner = office.call("repairs/commissioners")[0]["id"]
    for n in range(REPAIRS):
        is_new = n < REPAIRS // 2
        work = {
            "workshop_id": workshops[n % WORKSHOPS],
            "craft": CRAFTS[n % 3],
            "finished_on": str(datetime.date.today() - datetime.timedelta(2 if is_new else 3650)),
            "commissioner_id": commissioner,
        }
        quarter = "Blida" if n % 4 else "Rcif"
        details = {"title": f"Repair {n}", "building": "Dar", "quarter": quarter, "work": work}
        repair = office.call("repairs/add", details=details)
        if is_new:
            opinion = {"score": 1 + n % 5, "remarks": LONGEST_TEXT}
            architect.call("reviews/add", repair_id=repair, age=0, opinion=opinion)


def check_lists(architect):
    assert len(architect.timed("repairs/list")) == REPAIRS
    assert architect.timed("feed/page", filter="latest", wanted=1)["page_count"] == 50
    architect.timed("to_do/counts")
    for league in architect.timed("rankings/leagues"):
        # Each workshop always got the same score, so eight of them share each of five places.
        places = [placing["place"] for placing in league["rankings"][0]["placings"]]
        assert places == [1] * 8 + [9] * 8 + [17] * 8 + [25] * 8 + [33] * 8, places


def check_strike(office, architect):
    """Striking out one rated repair, for the longest reason, takes just that one off the rankings."""

    def counted():
        rankings = [league["rankings"][0] for league in architect.timed("rankings/leagues")]
        return sum(placing["standing"]["repair_count"] for it in rankings for placing in it["placings"])

    entry = office.call("repairs/list")[0]["entry"]
    office.timed("repairs/strike_out", seen=entry, reason=LONGEST_TEXT)
    assert architect.call("repairs/get", id=entry["id"])["strike"]["reason"] == LONGEST_TEXT
    assert counted() == REPAIRS // 2 - 1


def check_follow_up(office, architect):
    """Each repair that scored 2 is watched, with the longest note. Each that scored 1 fails, and so
    does its first replacement, which is then lost when new."""
    concerns = office.timed("attention/list")
    scores = [concern["worst"]["score"] for concern in concerns]
    assert scores == [1] * 199 + [2] * 200, "one of those that scored 1 has been struck out"
    assert office.timed("to_do/counts")["attention"] == len(concerns)
    for concern in concerns[199:]:
        office.call("attention/watch", seen=concern, note=LONGEST_TEXT)
    assert architect.timed("attention/notes", repair_id=concerns[-1]["entry"]["id"])[0]["words"] == LONGEST_TEXT

    def fail_and_replace(entry):
        office.call("retiring/retire", seen=entry, reason="It split", cause="failed")
        ended = office.call("repairs/get", id=entry["id"])["entry"]["retirement"]
        details = {field: value for field, value in entry["details"].items() if field != "quarter"}
        seen = details | {"id": entry["id"], "retirement": ended}
        work = details["work"] | {"finished_on": ended["day"]}
        return office.call("replacements/add", seen=seen, details=details | {"work": work})

    for concern in concerns[:199]:
        replacement = fail_and_replace(concern["entry"])
        fail_and_replace(office.call("repairs/get", id=replacement)["entry"])
    assert None not in architect.timed("replacements/links", repair_id=replacement).values()
    assert office.timed("attention/list") == [] and office.timed("to_do/counts")["attention"] == 0

    contenders = [it for league in architect.timed("rankings/leagues") for it in league["contenders"]]
    assert sum(it["lost"].count(0) for it in contenders) == 199
    assert sum(it["due"].count(0) for it in contenders) == 199
    assert len(architect.timed("repairs/list")) == REPAIRS + 2 * 199


def rename(office, old_name, new_name):
    """Returns the counts, having checked that no list shows any other change."""

    def without_quarters():
        repairs = office.call("repairs/list")
        for repair in repairs:
            del repair["entry"]["details"]["quarter"]
        return repairs, office.call("rankings/leagues"), office.call("to_do/counts")

    before = without_quarters()
    renamed = office.timed("quarters/rename", old_name=old_name, new_name=new_name, may_merge=True)
    assert without_quarters() == before
    return renamed["repairs"], renamed["workshops"], renamed["struck_out"]


def check_withdrawals(office, architect):
    """Every review that can still change is withdrawn, and each of those repairs stays fixed."""
    before = office.call("repairs/list")
    reviews = [it for repair in before for it in architect.call("reviews/of_repair", repair_id=repair["entry"]["id"])]
    changeable = [review["entry"] for review in reviews if review["may_change"]]
    assert len(changeable) == 800
    for entry in changeable:
        architect.call("reviews/withdraw", seen=entry)
    assert [it["is_fixed"] for it in office.timed("repairs/list")] == [it["is_fixed"] for it in before]


def quarters_of_repairs(office):
    return [repair["entry"]["details"]["quarter"] for repair in office.call("repairs/list")]


def check_photograph(architect):
    def newest():
        return architect.call("feed/page", filter="latest", wanted=1)["items"][0]["review"]["entry"]

    review = newest()["id"]
    picture = b"\xff\xd8\xff\xe0" + os.urandom(10_000_000 - 4)
    part = b'--edge\r\nContent-Disposition: form-data; name="%s"%s\r\n\r\n%s\r\n'
    form = part % (b"arguments", b"", json.dumps({"id": review, "photo": 1}).encode())
    form += part % (b"photo", b'; filename="a.jpg"', picture) + b"--edge--\r\n"
    architect.fetch("/_calls/photos/add", form, "multipart/form-data; boundary=edge")
    address = f"/photos/{review['repair_id']}/0/{review['architect_id']}/{newest()['photo_ids'][0]}"
    assert architect.fetch(address) == picture


@contextlib.contextmanager
def running_server():
    settings = {"ADMIN_EMAIL": "office@example.com", "ADMIN_PASSWORD": "a-password", "SMTP": "log"}
    with open("server.log", "w") as log:
        server = subprocess.Popen(os.environ["PROGRAM"], env=os.environ | settings, stdout=log, stderr=log)
    try:
        from_log(r"ready (\d+)")
        yield sign_in("office@example.com")
    finally:
        server.terminate()
        server.wait()


def main():
    with running_server() as office:
        architect = invite_architect(office)
        fill(office, architect)
        assert office.timed("quarters/in_use") == ["Batha", "Blida", "Rcif"]
        assert rename(office, "Blida", "Rcif") == (1500, 0, 0)

    with running_server() as office:
        assert quarters_of_repairs(office) == ["Rcif"] * REPAIRS
        check_lists(architect)
        check_photograph(architect)
        check_strike(office, architect)
        check_follow_up(office, architect)
        assert rename(office, "Rcif", LONGEST_NAME) == (REPAIRS + 2 * 199 - 1, 0, 1)
        check_withdrawals(office, architect)


main()
