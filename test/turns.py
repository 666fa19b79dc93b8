#!/usr/bin/env python3
"""Has real runs wait for one another, and kills or suspends one that's waiting."""
import fcntl
import os
import signal
import struct
import subprocess
import sys
import threading
import time

sys.dont_write_bytecode = True
sys.path.insert(0, os.path.dirname(__file__))
from driver import PROGRAM, fields, run

size = 200_000
run("db", "create", "-", input="".join(f"{id} {id} 2027-01-01\n" for id in range(size)))


def start(*arguments):
    return subprocess.Popen([PROGRAM, "db", *arguments], stdout=subprocess.PIPE, text=True)


def start_waiting_put(folder, id):
    """Returns once it has its place in line."""
    put = start("put", str(id), "1", "2027-01-01")
    query = struct.pack("hhqqi4x", fcntl.F_WRLCK, os.SEEK_SET, 0, 0, 0)
    while struct.unpack_from("h", fcntl.fcntl(folder, fcntl.F_OFD_GETLK, query)) == (fcntl.F_UNLCK,):
        assert put.poll() is None, "the put didn't wait"
        time.sleep(0.001)
    return put


# This script's own lock stands for a slow reader, which had begun before each put.
for is_killed in (True, False):
    folder = os.open("db", os.O_RDONLY)
    fcntl.flock(folder, fcntl.LOCK_SH)
    assert run("db", "get", "-1") == "missing\n"
    put = start_waiting_put(folder, -1)
    get = start("get", "-1")
    time.sleep(0.3)
    assert get.poll() is None, "a reader went ahead of the put"
    if is_killed:
        put.kill()
        assert get.communicate()[0] == "missing\n"
    os.close(folder)
    if not is_killed:
        assert put.communicate()[0] == "added\n" and get.communicate()[0] == "-1 1 2027-01-01\n"
    put.wait()

# A put that's suspended keeps its place only until its own 10 s have passed.
folder = os.open("db", os.O_RDONLY)
fcntl.flock(folder, fcntl.LOCK_SH)
put = start_waiting_put(folder, -1)
put.send_signal(signal.SIGSTOP)
try:
    os.waitpid(put.pid, os.WUNTRACED)
    os.close(folder)
    assert run("db", "get", "-1") == "-1 1 2027-01-01\n"
finally:
    put.send_signal(signal.SIGCONT)
assert put.communicate()[0] == "replaced\n"

# Loops of checks overlap, so the store is never free of readers for long.
codes = []
is_done = threading.Event()


def check_until_done():
    while not is_done.is_set():
        codes.append(subprocess.run([PROGRAM, "db", "check"], stdout=subprocess.DEVNULL).returncode)


loops = [threading.Thread(target=check_until_done) for _ in range(3)]
for loop in loops:
    loop.start()
try:
    for id in range(size, size + 3):
        time.sleep(0.2)
        assert run("db", "put", str(id), "1", "2027-01-01") == "added\n"
finally:
    is_done.set()
    for loop in loops:
        loop.join()

assert set(codes) == {0}, codes
assert int(fields(run("db", "check"))["orders"]) == size + 4
