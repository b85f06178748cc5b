#!/usr/bin/env python3
"""Tries the built server, for what a simulation can't show: real sockets, files and speed."""
import http.client
import os
import random
import subprocess
import time

HEADER = "symbol,type,order,price,quantity\n"
MAX_MESSAGES = 500_000
MAX_BYTES = 20_000_000
FORM = {"content-type": "application/x-www-form-urlencoded"}
WIDER_SET = """pre_open>imbalance pre_open>uncross pre_open>halt halt>imbalance halt>uncross halt>pre_open
    imbalance>uncross imbalance>halt uncross>continuous uncross>halt continuous>halt continuous>pre_open
    continuous>imbalance imbalance>continuous"""


def start():
    server = subprocess.Popen([os.environ["PROGRAM"]], stdout=subprocess.PIPE)
    assert server.stdout.readline(), "the server didn't start"
    return server


def call(method, path, body=None, headers={}):
    connection = http.client.HTTPConnection("127.0.0.1", int(os.environ["PORT"]), timeout=120)
    connection.request(method, path, body, headers)
    reply = connection.getresponse()
    return reply, reply.read().decode()


class Reviewer:
    def __init__(self, name, route="/join"):
        reply, _ = call("POST", route, f"name={name}&password=a+long+password", FORM)
        self.cookie = {"cookie": reply.getheader("set-cookie").split(";")[0]}

    def get(self, path):
        reply, page = call("GET", path, headers=self.cookie)
        assert reply.status == 200, (path, reply.status)
        return page

    def send_form(self, statuses, session, name="day.csv", **fields):
        parts = [(f'session"; filename="{name}', session), *fields.items()]
        body = "".join(
            f'--edge\r\ncontent-disposition: form-data; name="{field}"\r\n\r\n{value}\r\n'
            for field, value in parts
        )
        headers = {**self.cookie, "content-type": "multipart/form-data; boundary=edge"}
        reply, page = call("POST", "/reviews", body + "--edge--\r\n", headers)
        assert reply.status in statuses, (reply.status, page[-300:])
        return reply, page

    def upload(self, session, **form):
        """Returns the path of the review."""
        return self.send_form([303], session, **form)[0].getheader("location")

    def refusal(self, status, session, **form):
        """Returns the page that refuses an upload."""
        return self.send_form([status], session, **form)[1]

    def is_finished(self, review):
        return ">waiting<" not in self.get(review)

    def wait_for(self, review):
        deadline = time.monotonic() + 120
        while not self.is_finished(review):
            assert time.monotonic() < deadline, "the review didn't finish"
            time.sleep(0.1)
        return self.get(review)

    def delete(self, review):
        assert call("POST", review + "/delete", "", self.cookie)[0].status == 303


def full_size(lines, column="note"):
    """Makes a session of as many messages and bytes as are allowed, by padding an unread column."""
    assert len(lines) == MAX_MESSAGES
    header = HEADER.replace("\n", f",{column}\n")
    each, extra = divmod(MAX_BYTES - len(header) - sum(len(line) + 2 for line in lines), len(lines))
    assert each >= 0
    return header + "".join(f"{line},{'x' * (each + (i < extra))}\n" for i, line in enumerate(lines))


def busy_day():
    """500 symbols that each open, trade, halt and reopen."""
    rng = random.Random(1)
    controls = {0: "reference,,100,", 200: "uncross,,,", 201: "continuous,,,", 700: "halt,,,",
                800: "imbalance,,,", 900: "uncross,,100,", 901: "continuous,,,"}

    def order(i):
        return f"{rng.choice(['buy', 'sell'])},{i},{rng.uniform(98, 102):.2f},{rng.randint(1, 500)}"

    return [f"S{symbol},{controls.get(i) or order(i)}" for i in range(1_000) for symbol in range(500)]


def deepest_book():
    """The slowest symbol: every uncross searches the widest collar over the largest book."""
    auctions = ["A,uncross,,,", "A,halt,,,"] * 100
    count = MAX_MESSAGES - len(auctions) - 1
    orders = [f"A,buy,{i},{i + 1},1" if i % 2 else f"A,sell,{i},{i + 600_000},1" for i in range(count)]
    return ["A,reference,,50000000,"] + orders + auctions


def most_rejections():
    return ["A,continuous,,,"] * MAX_MESSAGES


def most_shares():
    orders = [f"A,buy,{i},,{10**12}" for i in range(MAX_MESSAGES - 2)]
    return ["A,reference,,10,"] + orders + ["A,uncross,,,"]


def most_cancels():
    """Every bid in a deep book is cut to one share, and then nothing is said to have traded."""
    count = (MAX_MESSAGES - 4) // 2
    bids = [f"A,buy,{i},10,100" for i in range(count)]
    cancels = [f"A,cancel,{i},,99" for i in range(count)]
    return ["A,reference,,10,", f"A,sell,s,10,{10**12}"] + bids + cancels + ["A,halt,,,", "A,uncross,,,0"]


def most_periods():
    """Over a deep book, one share matches at the end of each of 100,000 mid-day imbalance periods."""
    period = ["A,imbalance,,,", "A,sell,s,,1", "A,continuous,,,"] * 100_000
    bids = [f"A,buy,{i},{i + 1},1" for i in range(MAX_MESSAGES - len(period) - 3)]
    return ["A,reference,,10,", "A,uncross,,,0", "A,continuous,,,"] + bids + period


def most_symbols():
    day = ["reference,,10,"] + ["uncross,,11,", "halt,,,"] * 49 + ["uncross,,11,"]
    return [f"S{symbol},{message}" for symbol in range(5_000) for message in day]


def try_largest_sessions(ann):
    for make, fields, expected, last_page in [
        (busy_day, {}, "500 of 500 symbols replayed", "S499&page=1"),
        (deepest_book, {"collar": 10_000, "tick": "0.0001"}, "with 0 rejections", "A&page=1"),
        (most_rejections, {}, "with 500,000 rejections", "A&page=1000"),
        (most_shares, {}, "1 of 1 symbol replayed", "A&page=1"),
        (most_cancels, {}, "At 10.00, 249998 would buy", "A&page=1"),
        (most_periods, {"transitions": WIDER_SET}, "<td>100000<td>0</tr>", "A&page=401"),
        (most_symbols, {}, "with 250,000 rejections", "S4999&page=1"),
    ]:
        session = full_size(make())
        began = time.monotonic()
        review = ann.upload(session, **fields)
        uploaded = time.monotonic()
        page = ann.wait_for(review)
        print(f"{make.__name__}: {uploaded - began:.1f} s to upload, {time.monotonic() - uploaded:.1f} s to replay")
        assert expected in page, page[:1500]
        ann.get(f"{review}/timeline?symbol={last_page}")
        assert ann.get(review + "/session") == session
        ann.delete(review)

    ann.refusal(413, session + "\n")
    page = ann.refusal(400, HEADER + "A,continuous,,,\n" * (MAX_MESSAGES + 1))
    assert "Line 500002: a session can have at most 500000 messages." in page, page[-300:]


def main():
    server = start()
    try:
        ann, bo = Reviewer("ann"), Reviewer("bob")
        try_largest_sessions(ann)

        # A small upload overtakes a large one, and the large one outlasts a kill.
        large = ann.upload(full_size(most_symbols()))
        bo.wait_for(bo.upload(HEADER + "A,halt,,,\n"))
        assert not ann.is_finished(large), "the small upload waited for the large one"
        server.kill()
        server.wait()
        server = start()
        assert "with 250,000 rejections" in ann.wait_for(large)

        server.terminate()
        assert server.wait(15) == 0, "the server didn't stop cleanly"
    finally:
        server.kill()


if __name__ == "__main__":
    main()
