#!/usr/bin/env python3
"""Fills the built server with a large board, checks its answers, and their size and speed.

The steps share one server, and run in the order that's at the end of this file. Each needs `fill`,
and says if it also relies on what another step has done, or hasn't done yet.
"""
import http.client
import json
import os
import random
import re
import subprocess
import time

IDEAS = 3000
CHAIN = 200  # This many ideas are merged, each into the next.
COMMENTS = 2000
FOLLOWERS = int(os.environ.get("FOLLOWERS", 100))  # slow/many_followers.sh asks for more.
CUSTOMERS = 2000
MAX_REPLY = 2_000_000  # bytes
MAX_SECONDS = 8
PASSWORD = "a-long-password"


class Client:
    def __init__(self):
        self.connection = http.client.HTTPConnection("127.0.0.1", os.environ["PORT"], timeout=60)
        self.headers = {"content-type": "application/json", "origin": os.environ["URL"]}

    def call(self, export, expected=200, **arguments):
        self.connection.request("POST", f"/_calls/{export}", json.dumps(arguments), self.headers)
        reply = self.connection.getresponse()
        body = reply.read()
        assert reply.status == expected, (export, reply.status, body)
        assert len(body) <= MAX_REPLY, (export, len(body))
        if cookie := reply.getheader("set-cookie"):
            self.headers["cookie"] = cookie.split(";")[0]
        return json.loads(body)

    def timed(self, export, expected=200, **arguments):
        start = time.monotonic()
        result = self.call(export, expected, **arguments)
        seconds = time.monotonic() - start
        print(f"{export}: {seconds * 1000:.0f} ms")
        assert seconds <= MAX_SECONDS, (export, seconds)
        return result

    def seen(self, id):
        return self.call("ideas/one", id=id)["card"]["version"]


def wait_for_log(pattern):
    for _ in range(300):
        with open("server.log") as log:
            if found := re.search(pattern, log.read()):
                return found[0]
        time.sleep(0.1)
    raise TimeoutError(pattern)


def join():
    customer = Client()
    details = {"name": "Ann", "email": "ann@example.com", "password": PASSWORD}
    customer.call("account/join", code=None, **details)
    customer.call("account/join", code=wait_for_log(r"\b\w{4}-\w{4}-\w{4}\b"), **details)
    return customer


def fill(admin):
    """Posts the longest ideas there can be, and merges the first of them into a chain."""
    words = random.Random(1)

    def text(size):
        return " ".join(f"word{words.randrange(5000)}" for _ in range(size // 6))[:size]

    for _ in range(IDEAS):
        admin.call("ideas/post", wording={"title": text(100), "details": text(2000)})
    for id in range(1, CHAIN):
        admin.call("merges/merge", duplicate=admin.seen(id), into=admin.seen(id + 1))


def check_ranking_and_search(admin, customer):
    """A vote on the far end of the chain counts for all of it, and searches cover the whole board.

    Needs no other ideas or votes yet. Leaves Ann's vote on idea 1.
    """
    customer.timed("votes/place", id=1)
    board = customer.timed("board/list")
    assert board["total"] == IDEAS - CHAIN + 1
    assert (board["rows"][0]["card"]["id"], board["rows"][0]["card"]["votes"]) == (CHAIN, 1)
    assert len(customer.timed("ideas/one", id=CHAIN)["parts"]) == CHAIN
    assert customer.timed("board/list", words="missing")["total"] == 0
    assert len(customer.timed("duplicates/similar", title="word1 word2 word3")) == 4
    assert admin.timed("duplicates/pairs") == []


def check_finishing_and_undoing(admin, customer):
    """Finishing the chain gives its vote back, and an undo splits it in half.

    Needs Ann's vote from check_ranking_and_search. Leaves the first half open.
    """
    admin.timed("triage/set_status", seen=admin.seen(CHAIN), status="finished")
    assert customer.call("votes/balance")["spare"] == 10

    # The returned vote was on the far end of the chain, so it leaves with that half.
    assert returned(admin) == (1, [1])
    admin.timed("merges/undo", merged=admin.seen(CHAIN // 2))
    assert returned(admin) == (0, [])


def returned(admin):
    """The votes that the finished chain says it gave back, and those of each of its Backers."""
    count = admin.timed("ideas/one", id=CHAIN)["card"]["votes"]
    return count, [backer["votes"] for backer in admin.call("team/backers", id=CHAIN)]


def check_discussion(admin):
    """An idea's page still opens when it has many long comments."""
    for _ in range(COMMENTS):
        admin.call("comments/add", id=CHAIN, text="\x01" * 2000)  # Each takes six bytes in JSON.
    for export in ["ideas/one", "history/of_idea", "comments/of_idea", "team/backers", "team/notes"]:
        admin.timed(export, id=CHAIN)


def check_long_search(admin, customer):
    """A very long search is still answered. Adds 400 ideas."""
    details = "".join(random.Random(1).choices("ab", k=2000))
    for _ in range(400):
        admin.call("ideas/post", wording={"title": "Noise", "details": details})

    # Each of these 55,000 words is in each of those ideas, so none ends the comparison early.
    typed = " ".join(details[at : at + size] for size in range(14, 42) for at in range(2000 - size))
    assert customer.timed("board/list", words=typed)["total"] == 400
    assert customer.timed("duplicates/similar", title=typed) == []
    assert len(admin.timed("duplicates/candidates", id=IDEAS, typed=typed)) == 8


def check_posting_limits(customer):
    """The 21st idea and the 101st comment are refused.

    Needs Ann to have posted nothing yet. Leaves her 20 ideas.
    """
    idea = {"wording": {"title": "夜" * 100, "details": "夜" * 2000}}
    comment = {"id": IDEAS, "text": "夜" * 2000}
    for export, limit, arguments in [("ideas/post", 20, idea), ("comments/add", 100, comment)]:
        for _ in range(limit):
            customer.call(export, **arguments)
        assert f"up to {limit} " in customer.timed(export, expected=400, **arguments)["message"]


def check_rewording(admin, customer):
    """A sixth rewording is refused, and a refusal isolates a right-to-left title.

    Needs one of Ann's ideas from check_posting_limits.
    """
    id = customer.call("board/list", words="夜")["rows"][0]["card"]["id"]
    was = customer.call("ideas/one", id=id)["wording"]
    for number in range(6):
        now = {"title": "א\u2069\u202e" * 33 + str(number), "details": "א" * 2000}
        reply = customer.timed("ideas/reword", 200 if number < 5 else 403, id=id, change={"was": was, "now": now})
        was = now
    assert "5 times" in reply["message"]
    refusal = admin.timed("merges/undo", expected=400, merged=admin.seen(id))["message"]
    assert refusal == f"“\u2068{'א' * 33}4\u2069” isn't merged into anything."


def invite_many(admin):
    """Invites the followers, and yields a client that is signed in as each in turn."""
    for number in range(FOLLOWERS):
        admin.call("people/invite", name="Fan", email=f"fan{number}@example.com", role="customer")
    wait_for_log(f"fan{FOLLOWERS - 1}@example.com")
    time.sleep(1)
    with open("server.log") as log:
        codes = set(re.findall(r"/reset#([\w-]+)", log.read()))
    assert len(codes) == FOLLOWERS, len(codes)
    fan = Client()
    for code in codes:
        fan.call("reset/set_password", code=code, password=PASSWORD)
    for number in range(FOLLOWERS):
        fan.headers.pop("cookie", None)
        fan.call("account/sign_in", email=f"fan{number}@example.com", password=PASSWORD)
        yield fan


def check_followers(admin):
    """Decisions reach followers who are spread over many parts, and fill two pages of updates.

    Needs the open half from check_finishing_and_undoing, which Ann follows too, so she can't be
    disabled yet. Needs no earlier invitation in the log. Leaves no votes placed.
    """
    home = CHAIN // 2
    for number, fan in enumerate(invite_many(admin)):
        fan.call("votes/place", id=1 + number % home)
    assert admin.timed("triage/audience_size", id=home, status="finished") == FOLLOWERS + 1

    for status in ["finished", "open"] * 26:
        call = admin.timed if fan.call("updates/unread_count") in (0, 51) else admin.call
        call("triage/set_status", seen=admin.seen(home), status=status, reason="\x01" * 2000)
    inbox = fan.timed("updates/list")
    assert (len(inbox["updates"]), inbox["page_count"]) == (50, 2)
    assert fan.call("updates/list", page=2)["updates"][-1]["news"]["marked"][2] == 1
    fan.timed("updates/mark_all_read", newest=inbox["newest_unread"])
    assert fan.timed("updates/unread_count") == 0
    fan.timed("follows/unfollow", id=1)
    assert admin.call("triage/audience_size", id=home, status="planned") == FOLLOWERS


def check_disabling(admin, customer):
    """Disabling someone who has backed nearly every idea takes all their votes off.

    Needs nobody to have votes placed. Leaves Ann disabled, so no later step can use her.
    """
    [ann] = [person["id"] for person in admin.call("people/list") if person["name"] == "Ann"]
    admin.call("people/set_allowance", id=ann, change={"was": 10, "now": 100})

    # She backs every open idea in turn, and leaves her votes on the last hundred.
    for id in range(CHAIN + 1, IDEAS + 1):
        customer.call("votes/place", id=id)
        if id <= IDEAS - 100:
            customer.call("votes/take_back", id=id)
    assert admin.timed("people/placed_by", id=ann) == 100
    admin.timed("people/set_disabled", id=ann, is_disabled=True)
    assert admin.call("people/placed_by", id=ann) == 0
    assert admin.call("board/list")["rows"][0]["card"]["votes"] == 0


def customers(admin):
    return [person for person in admin.timed("people/list") if person["role"] == "customer"]


def check_allowances(admin):
    """Setting everyone's allowance reaches every customer.

    Needs no votes placed, as check_disabling leaves it. Invites many people, and leaves all at 0.
    """
    for number in range(CUSTOMERS - len(customers(admin))):
        admin.call("people/invite", name="Guest", email=f"guest{number}@example.com", role="customer")

    # An allowance that was set by hand is a saved row, so each of these has to be rewritten.
    for person in customers(admin):
        admin.call("people/set_allowance", id=person["id"], change={"was": person["allowance"], "now": 25})
    for was, now in [(10, 100), (100, 0)]:
        admin.timed("people/set_everyones_allowance", change={"was": was, "now": now})
        allowances = [person["allowance"] for person in customers(admin)]
        assert len(allowances) >= CUSTOMERS and set(allowances) == {now}
        assert admin.call("people/starting_allowance") == now


def check_withdrawal(admin):
    """Demoting an admin withdraws all of her many invitations, and nobody else's."""
    admin.call("people/invite", name="Eve", email="eve@example.com", role="admin")
    code = wait_for_log(r"(?s)eve@example\.com.*?/reset#[\w-]+").rpartition("#")[2]
    eve = Client()
    eve.call("reset/set_password", code=code, password=PASSWORD)
    eve.call("account/sign_in", email="eve@example.com", password=PASSWORD)
    before = admin.call("people/list")
    for number in range(CUSTOMERS):
        eve.call("people/invite", name="Eve2", email=f"eve{number}@example.com", role="admin")
    [id] = [person["id"] for person in before if person["name"] == "Eve"]
    assert admin.timed("people/set_role", id=id, role="staff") == CUSTOMERS
    assert [person["id"] for person in admin.call("people/list")] == [person["id"] for person in before]


settings = {"ADMIN_EMAIL": "admin@example.com", "ADMIN_PASSWORD": PASSWORD, "SMTP": "log"}
with open("server.log", "w") as log:
    server = subprocess.Popen(os.environ["PROGRAM"], env=os.environ | settings, stdout=log, stderr=log)
try:
    wait_for_log(f":{os.environ['PORT']}")
    admin = Client()
    admin.call("account/sign_in", email="admin@example.com", password=PASSWORD)
    fill(admin)
    customer = join()
    check_ranking_and_search(admin, customer)
    check_finishing_and_undoing(admin, customer)
    check_discussion(admin)
    check_long_search(admin, customer)
    check_posting_limits(customer)
    check_rewording(admin, customer)
    check_followers(admin)
    check_disabling(admin, customer)
    check_allowances(admin)
    check_withdrawal(admin)
finally:
    server.terminate()
    server.wait()
