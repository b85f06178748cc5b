"""Sessions for the scripts. Each maker returns the lines of a largest one, for `full_size` to pad."""
import random

HEADER = "symbol,type,order,price,quantity\n"
ONE_MESSAGE = HEADER + "A,halt,,,\n"
MAX_MESSAGES = 500_000
MAX_BYTES = 20_000_000
WIDER_SET = """pre_open>imbalance pre_open>uncross pre_open>halt halt>imbalance halt>uncross halt>pre_open
    imbalance>uncross imbalance>halt uncross>continuous uncross>halt continuous>halt continuous>pre_open
    continuous>imbalance imbalance>continuous"""


def full_size(lines, column="note"):
    """Makes a session of as many messages and bytes as are allowed, by padding an unread column."""
    assert len(lines) == MAX_MESSAGES
    header = HEADER.replace("\n", f",{column}\n")
    each, extra = divmod(MAX_BYTES - len(header) - sum(len(line) + 2 for line in lines), len(lines))
    assert each >= 0
    return header + "".join(f"{line},{'x' * (each + (i < extra))}\n" for i, line in enumerate(lines))


def busy_day():
    """500 symbols that each open, trade, halt and reopen."""
    rng = random.Random(1)
    controls = {0: "reference,,100,", 200: "uncross,,,", 201: "continuous,,,", 700: "halt,,,",
                800: "imbalance,,,", 900: "uncross,,100,", 901: "continuous,,,"}

    def order(i):
        return f"{rng.choice(['buy', 'sell'])},{i},{rng.uniform(98, 102):.2f},{rng.randint(1, 500)}"

    return [f"S{symbol},{controls.get(i) or order(i)}" for i in range(1_000) for symbol in range(500)]


def deepest_book():
    """The slowest symbol: every uncross searches the widest collar over the largest book."""
    auctions = ["A,uncross,,,", "A,halt,,,"] * 100
    count = MAX_MESSAGES - len(auctions) - 1
    orders = [f"A,buy,{i},{i + 1},1" if i % 2 else f"A,sell,{i},{i + 600_000},1" for i in range(count)]
    return ["A,reference,,50000000,"] + orders + auctions


def most_rejections():
    return ["A,continuous,,,"] * MAX_MESSAGES


def most_shares():
    orders = [f"A,buy,{i},,{10**12}" for i in range(MAX_MESSAGES - 2)]
    return ["A,reference,,10,"] + orders + ["A,uncross,,,"]


def most_cancels():
    """Every bid in a deep book is cut to one share, and then nothing is said to have traded."""
    count = (MAX_MESSAGES - 4) // 2
    bids = [f"A,buy,{i},10,100" for i in range(count)]
    cancels = [f"A,cancel,{i},,99" for i in range(count)]
    return ["A,reference,,10,", f"A,sell,s,10,{10**12}"] + bids + cancels + ["A,halt,,,", "A,uncross,,,0"]


def most_periods():
    """Over a deep book, one share matches at the end of each of 100,000 mid-day imbalance periods."""
    period = ["A,imbalance,,,", "A,sell,s,,1", "A,continuous,,,"] * 100_000
    bids = [f"A,buy,{i},{i + 1},1" for i in range(MAX_MESSAGES - len(period) - 3)]
    return ["A,reference,,10,", "A,uncross,,,0", "A,continuous,,,"] + bids + period


def most_symbols():
    day = ["reference,,10,"] + ["uncross,,11,", "halt,,,"] * 49 + ["uncross,,11,"]
    return [f"S{symbol},{message}" for symbol in range(5_000) for message in day]
