"""Times a build on a busy shop's load: load.py PROGRAM FOLDER [ORDERS REQUESTS]

The input is made once, in FOLDER. The digest of the answers is the same for every correct build.
"""
import datetime
import hashlib
import os
import random
import shutil
import subprocess
import sys
import threading
import time

DAYS = [str(datetime.date(2024, 1, 10) + datetime.timedelta(n)) for n in range(1096)]
DRAG_STEPS = 40

# Of each four stretches of requests, three are piped in bulk, and one is sent a line at a time.
STRETCH = 10_000


def random_price(rng):
    spread = 1.6 if rng.random() < 0.05 else 0.6
    return int(rng.lognormvariate(3.4, spread)) * 100 + 99


def counts(rng):
    """Yields drags, each of which moves one end of a fresh rectangle."""
    while True:
        ends = sorted(random_price(rng) + 1 for _ in range(2))
        ends += sorted(rng.randrange(len(DAYS)) for _ in range(2))
        moved, direction = rng.randrange(4), rng.choice((-1, 1))
        for _ in range(DRAG_STEPS + rng.randrange(-10, 11)):
            first, last = (DAYS[min(max(day, 0), len(DAYS) - 1)] for day in ends[2:])
            yield f"count {ends[0]} {ends[1]} {first} {last}\n"
            ends[moved] += direction * (100 if moved < 2 else 1)


def write_input(orders_path, requests_path, size, request_count):
    rng = random.Random(1)
    prices = [random_price(rng) for _ in range(size)]
    dates = [DAYS[n * (len(DAYS) - 1) // size] for n in range(size)]
    with open(orders_path, "w") as file:
        file.writelines(f"{n + 1} {prices[n]} {dates[n]}\n" for n in range(size))

    drags, next_id, rising = counts(rng), size, max(prices)
    with open(requests_path, "w") as file:
        for _ in range(request_count):
            kind, old = rng.random(), rng.randrange(size)
            if kind < 0.8:
                file.write(next(drags))
            elif kind < 0.96:
                next_id += 1
                rising += 100
                file.write(f"put {next_id} {rising if kind < 0.88 else random_price(rng)} {DAYS[-1]}\n")
            elif kind < 0.98:
                file.write(f"put {old + 1} {random_price(rng)} {dates[old]}\n")
            else:
                file.write(f"remove {old + 1}\n")


def start(*command):
    """GNU time reports the peak memory, since a child of this script would inherit the script's."""
    timer = ["/usr/bin/time", "-f", "  %U s user, %S s system, %M KB"]
    return subprocess.Popen(
        [*(timer if os.path.exists(timer[0]) else []), *command],
        stdin=subprocess.PIPE, stdout=subprocess.PIPE,
    )


def time_session(session, requests):
    answers, spent = hashlib.sha256(), {"bulk": 0, "waited": 0}
    send, receive = session.stdin.fileno(), session.stdout.fileno()
    for at in range(0, len(requests), STRETCH):
        lines, received = requests[at : at + STRETCH], []
        mode = "waited" if at // STRETCH % 4 == 3 else "bulk"
        began = time.monotonic()
        if mode == "waited":
            for line in lines:
                os.write(send, line)
                received.append(os.read(receive, 4096))
        else:
            writer = threading.Thread(target=os.write, args=(send, b"".join(lines)))
            writer.start()
            left = len(lines)
            while left:
                received.append(os.read(receive, 1 << 16) or sys.exit("the session ended early"))
                left -= received[-1].count(b"\n")
            writer.join()
        spent[mode] += time.monotonic() - began
        answers.update(b"".join(received))

    began = time.monotonic()
    session.stdin.close()
    assert session.wait() == 0
    spent["exit"] = time.monotonic() - began
    parts = ", ".join(f"{mode} {seconds:.3f}" for mode, seconds in spent.items())
    print(f"session {sum(spent.values()):.3f} s ({parts}), answers {answers.hexdigest()[:12]}")


def time_queries(store, requests):
    """Times each kind of query on the rectangles of the counts, piped in bulk and as a command."""
    areas = [line.split(b" ", 1)[1].strip() for line in requests if line.startswith(b"count ")]

    def ask(lines):
        began = time.monotonic()
        ran = subprocess.run([program, store, "session"], input=b"".join(lines), capture_output=True, check=True)
        return time.monotonic() - began, ran.stdout

    counts = [int(count) for count in ask([b"count %s\n" % area for area in areas])[1].split()]
    kinds = {
        "count": lambda area, _: b"count %s\n" % area,
        "total": lambda area, _: b"total %s\n" % area,
        "list of the first 50": lambda area, _: b"list %s 0 50\n" % area,
        "list of the middle 50": lambda area, count: b"list %s %d 50\n" % (area, count // 2),
        "list of the last 50": lambda area, count: b"list %s %d 50\n" % (area, max(count - 50, 0)),
    }
    for kind, request in kinds.items():
        lines = [request(area, count) for area, count in zip(areas, counts) if count >= 50]
        piped = min(ask(lines)[0] for _ in range(3)) / len(lines)
        began, some = time.monotonic(), lines[:: max(len(lines) // 200, 1)]
        for line in some:
            subprocess.run([program, store, *line.split()], stdout=subprocess.DEVNULL, check=True)
        print(f"{kind}: {piped * 1e6:.2f} µs piped, {(time.monotonic() - began) / len(some) * 1e3:.2f} ms as a command")


def time_purges(store, orders):
    """Purges the older half of a fresh store, and then removes those orders singly, as listed."""
    last = DAYS[len(DAYS) // 2 - 1]
    with open(orders) as file:
        doomed = sorted((int(price), int(id)) for id, price, date in map(str.split, file) if date <= last)

    ways = {
        "a purge": f"purge 0 {doomed[-1][0]} {DAYS[0]} {last}\n",
        "single removals": "".join(f"remove {id}\n" for _, id in doomed),
    }
    for cache_pages in ("500", "32768"):
        for way, lines in ways.items():
            shutil.rmtree(store)
            subprocess.run([program, store, "create", orders], check=True)
            began = time.monotonic()
            session = start(program, "--cache-pages", cache_pages, store, "session")
            session.communicate(lines.encode())
            assert session.returncode == 0
            print(f"{len(doomed)} orders by {way}, with {cache_pages} pages: {time.monotonic() - began:.2f} s")


program, folder, *sizes = sys.argv[1:]
size, request_count = map(int, sizes or (2_000_000, 400_000))
orders, requests = (f"{folder}/{name}-{size}-{request_count}" for name in ("orders", "requests"))
if not os.path.exists(requests):
    os.makedirs(folder, exist_ok=True)
    write_input(orders, requests, size, request_count)

store = f"{folder}/store"
shutil.rmtree(store, ignore_errors=True)
began = time.monotonic()
assert start(program, store, "create", orders).wait() == 0
print(f"create {time.monotonic() - began:.3f} s, {os.path.getsize(f'{store}/pages') >> 20} MB of pages")
with open(requests, "rb") as file:
    lines = file.readlines()
time_session(start(program, store, "session"), lines)
time_queries(store, lines)
time_purges(store, orders)
