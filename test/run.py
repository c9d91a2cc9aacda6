#!/usr/bin/env python3
"""Runs the built server on the largest catalog that it allows, with the vaguest labels, the most
answers and many operators at once, and then on changed ones. The test runner sets PROGRAM and PORT.
An argument says how many unreadable labels to send at once.
"""
import json
import os
import socket
import subprocess
import sys
import time
from concurrent.futures import ThreadPoolExecutor
from contextlib import contextmanager

PORT = int(os.environ["PORT"])
UNREADABLE = int(sys.argv[1]) if len(sys.argv) > 1 else 2
TOKEN = "0123456789abcdef0123"
RUNS, RECALLS, FEATURES, CHOICES = 10_000, 200, 20, 50
LETTERS = "ABCDEFGHIJKLMN"
ONES = 11_111_111_111_111
MAX_LINE_SIZE = 1_024


def serial(batch, unit):
    """Has 32 characters, of which 18 are digits."""
    return f"{LETTERS}{batch:04}{unit:014}"


def write_catalog(id_prefix="r", remedy="refund", run_size=8 * ONES):
    """Two models share each batch's serial numbers, and two ranges cut each run into five lots."""
    choices = [f"c{n}" for n in range(CHOICES)]
    features = [{"name": f"f{n}", "question": "Which?", "choices": choices} for n in range(FEATURES)]
    runs = [
        {"model": f"M{n}", "first": serial(n // 2, 1), "last": serial(n // 2, run_size)}
        for n in range(RUNS)
    ]
    ranges = [
        {"first": serial(batch, start * ONES), "last": serial(batch, (start + 1) * ONES)}
        for batch in range(RUNS // 2)
        for start in (2, 5)
    ]
    recalls = [
        {"id": f"{id_prefix}{n}", "remedy": remedy, "advice": "Stop.", "ranges": ranges[n::RECALLS]}
        for n in range(RECALLS)
    ]
    with open("catalog.json", "w") as file:
        json.dump({"features": features, "runs": runs, "recalls": recalls}, file)


@contextmanager
def running_server(data="data"):
    command = [os.environ["PROGRAM"], "--listen", f"127.0.0.1:{PORT}", "--catalog", "catalog.json"]
    environment = {**os.environ, "TOKENS": f"ann:{TOKEN}", "DATA": data}
    with open("server.log", "w") as log:
        server = subprocess.Popen(command, env=environment, stdout=subprocess.PIPE, stderr=log)
    with server:
        try:
            with timed("starting"):
                assert server.stdout.readline().startswith(b"listening"), logged("")
            yield server
        finally:
            server.kill()


def logged(start):
    with open("server.log") as log:
        return [line.rstrip() for line in log if line.startswith(start)]


@contextmanager
def timed(what):
    start = time.monotonic()
    yield
    print(f"{time.monotonic() - start:6.2f} s  {what}")


class Operator:
    def __init__(self):
        self.stream = socket.create_connection(("127.0.0.1", PORT), timeout=60).makefile("rw")
        self.expect(f"LOGIN {TOKEN}", "HELLO ann")

    def expect(self, request, wanted):
        print(request, file=self.stream, flush=True)
        reply = ""
        for line in self.stream:
            reply += line
            if line.startswith(("OK", "ERR")):
                break
        assert wanted in reply, f"{request} got {reply!r}"
        return reply


def longest_line(start, filler, end):
    """Repeats the filler as often as a line has room for."""
    return start + filler * ((MAX_LINE_SIZE - len(start + end)) // len(filler)) + end


# These are the unreadable label, the widest spans and the one that the lookahead can't finish.
HARD_CALLS_LEFT_ASKING = 3


def make_hard_calls():
    operator = Operator()
    with timed("no character is readable"):
        operator.expect("NEW " + "?" * 32, "ASK #19")
    with timed("every character is the widest span"):
        spans = "[0-9A-Z]" * 32
        operator.expect(f"NEW {spans}", "ASK #19")
        operator.expect(longest_line("ANSWER [", "0-9", "]"), "SAID 2 #19 [0123456789]")
        operator.expect(f"TELL serial {spans}", "SAID 3 serial [0123")
        operator.expect(f"CORRECT 2 serial {spans}", "ERR other_topic")
        operator.expect("CORRECT 2 #32 [0-9A-Z]", "ASK #19")
        operator.expect(longest_line("CORRECT 2 #19 [", "A/", "BC]"), "ERR one_mark")
    with timed("the whole label is missing"):
        operator.expect("NEW *", "REASON ambiguous")
    with timed("the lookahead runs out of steps"):
        operator.expect("NEW *???", "ASK")
    with timed("only the batch is left"):
        operator.expect(f"NEW {LETTERS}0007*", "REASON ambiguous")
    with timed("every digit is read as a letter"):
        operator.expect(f"NEW {LETTERS}OOOI{'OI' * 7}", "VERDICT unaffected")
    with timed("a hundred answers"):
        operator.expect(f"NEW {LETTERS}????7*", "VERDICT unaffected")
        for n in range(98):
            operator.expect(f"TELL f{n % FEATURES} c49", "VERDICT unaffected")
    with timed("finding the two that contradict each other"):
        operator.expect("TELL #19 2", "fits answers 1 and 100 together")
    operator.expect("CORRECT 99 #19 2", "ERR other_topic")


def claim_remedy(batch):
    operator = Operator()
    operator.expect(f"NEW {LETTERS}{batch:04}(7)5*", "ASK #19")
    operator.expect("ANSWER 2", f"RECALL r{2 * batch % RECALLS} certain")
    for field in ("name", "contact", "address"):
        operator.expect(f"FORM {field} {'x' * 500}", f"FIELD {field}")
    return operator.expect("SUBMIT", "FORM submitted")


def ring_back(case):
    """Fills the case's log with the longest notes, and leaves it due."""
    operator = Operator()
    operator.expect(f"OPEN {case}", "CALLBACK due")
    operator.expect(f"CALLER contact {'y' * 500}", "FIELD contact y")
    for number, kind in enumerate(["missed", "reached", "promised"] * 7, start=1):
        operator.expect(f"CALL {kind} {'z' * 500}", f"CALL {number} ann {kind} z")


def take_hard_and_many_calls():
    """Returns the replies to a hundred SUBMITs, by case number. The server is then killed."""
    write_catalog()
    with running_server():
        assert logged("WARNING recall") == []
        make_hard_calls()
        with timed(f"{UNREADABLE} unreadable labels at once"), ThreadPoolExecutor(UNREADABLE) as pool:
            list(pool.map(lambda _: Operator().expect("NEW " + "?" * 32, "ASK #19"), range(UNREADABLE)))
        with timed("a hundred calls at once"), ThreadPoolExecutor(100) as pool:
            return {reply.split()[1]: reply for reply in pool.map(claim_remedy, range(100))}


def check_that_a_kill_lost_nothing(submitted):
    with running_server() as server:
        operator = Operator()
        assert operator.expect("FORMS", "OK").count("ITEM") == len(submitted) == 100
        for case, reply in submitted.items():
            operator.expect(f"OPEN {case}", reply)
        server.terminate()
        assert server.wait(10) == 0, "the server didn't stop cleanly"


def rename_every_recall_and_ring_back(submitted):
    """Each submitted form is then for the wrong recall."""
    write_catalog(id_prefix="new")
    with running_server():
        operator = Operator()
        assert operator.expect("FORMS", "OK").count(" affected new") == 100
        asking = operator.expect("UNFINISHED", "OK").count(" asking ")
        assert asking == UNREADABLE + HARD_CALLS_LEFT_ASKING
        for case in submitted:
            operator.expect(f"OPEN {case}", "\nWAS affected r")
        with timed("ringing a hundred callers at once"), ThreadPoolExecutor(100) as pool:
            list(pool.map(ring_back, submitted))
        assert operator.expect("CALLBACKS", "OK").count(" affected new") == 100


def change_every_remedy_and_cut_every_run_short():
    """Has data of its own, with one case that's under half the recalls."""
    write_catalog()
    with running_server(data="other-data"):
        assert Operator().expect(f"NEW {LETTERS}????25*", "OK").count("RECALL") == RECALLS // 2
    write_catalog(remedy="repair", run_size=5 * ONES)
    with running_server(data="other-data"):
        warnings = logged("WARNING recall")
        assert len(warnings) == RUNS // 2
        assert warnings[-1] == f"WARNING recall r199 range 50 misses {serial(4999, 5 * ONES + 1)}"
        reply = Operator().expect("OPEN 1", "\nWAS affected r0 ")
        assert reply.count(" was refund\n") == RECALLS // 2


def main():
    submitted = take_hard_and_many_calls()
    check_that_a_kill_lost_nothing(submitted)
    rename_every_recall_and_ring_back(submitted)
    change_every_remedy_and_cut_every_run_short()


main()
