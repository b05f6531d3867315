#!/usr/bin/env python3
"""Calibrates a full rack with the largest plan, through the built server.

Every comparison uses all 64 weights. The fitted masses are checked against the true ones, and
against a least squares fit that's worked out here. CYCLES=100 makes it the longest possible run.
"""
import os
import random
import socket
import string
import subprocess
import time

PORT = int(os.environ["PORT"])
CYCLES = int(os.environ.get("CYCLES", "1"))
NAMES = list(string.ascii_letters + string.digits + "_.")
STANDARD, UNKNOWNS = NAMES[0], NAMES[1:]

rng = random.Random(1)
TRUTH = {name: rng.randint(-10_000, 0) for name in NAMES}  # corrections, in micrograms
PLAN = [(names[:32], names[32:]) for names in (rng.sample(NAMES, 64) for _ in range(256))]
PLAN_TEXT = " ".join("+".join(a) + ":" + "+".join(b) for a, b in PLAN)
SIGNS = [[1 if name in a else -1 for name in NAMES] for a, _ in PLAN]


class Client:
    def __init__(self):
        self.socket = socket.create_connection(("127.0.0.1", PORT), timeout=900)
        self.lines = self.socket.makefile()

    def send(self, line):
        self.socket.sendall(line.encode() + b"\n")

    def read(self):
        return self.lines.readline().rstrip("\n")

    def ask(self, line):
        self.send(line)
        return self.read()

    def read_listing(self):
        return [self.read().split() for _ in range(int(self.read().removeprefix("OK ")))]

    def result_of(self, command):
        started = time.monotonic()
        run = int(self.ask(command).removeprefix("OK "))
        assert self.ask(f"WAIT {run}") == "OK done"
        self.send(f"RESULT {run}")
        result = self.read_listing()
        print(f"run {run} took {time.monotonic() - started:.1f} s")
        return run, result


def micrograms(word):
    return float(word.split("=")[1].removesuffix("ug"))


def reference_fit(values):
    """Solves the normal equations in floats, by Gauss-Jordan elimination."""
    rows = [signs[1:] + [value] for signs, value in zip(SIGNS, values, strict=True)]
    size = len(UNKNOWNS)
    matrix = [[sum(row[i] * row[j] for row in rows) for j in range(size + 1)] for i in range(size)]
    for k in range(size):
        pivot = [cell / matrix[k][k] for cell in matrix[k]]
        matrix = [[cell - row[k] * above for cell, above in zip(row, pivot)] for row in matrix]
        matrix[k] = pivot
    return [row[-1] for row in matrix]


def check_masses(result):
    differences = [micrograms(words[3]) for words in result if words[0] == "COMPARISON"]
    values = [each - signs[0] * TRUTH[STANDARD] for signs, each in zip(SIGNS, differences)]
    masses = [words for words in result if words[0] == "MASS"]
    for name, words, reference in zip(UNKNOWNS, masses, reference_fit(values), strict=True):
        assert words[1] == name and len(words) == 5, words
        assert abs(micrograms(words[3]) - reference) < 0.00051, (words, reference)
        assert abs(micrograms(words[3]) - TRUTH[name]) < 4 * micrograms(words[4]), words


def check_detectable(result):
    """An error in one comparison pulls the fit along, and only the rest of it shows."""
    deviation = (200**2 // CYCLES + 2**2) ** 0.5 / 1000
    for index in range(0, len(PLAN), 51):
        fit = reference_fit([int(at == index) for at in range(len(PLAN))])
        shown = 1 - sum(sign * mass for sign, mass in zip(SIGNS[index][1:], fit))
        words = result[index]
        assert 0 <= micrograms(words[6]) - 4 * deviation / shown**0.5 < 0.001, (words, shown)


def dust_on(numbers):
    return " ".join(f"dust={number}:{rng.randint(20, 500_000)}ug" for number in numbers)


def check_server():
    lab = Client()
    for position, name in enumerate(NAMES, 1):
        kind = "certified" if name == STANDARD else "actual"
        mass = 10**12 + TRUTH[name]
        volume = 1_000_000 - rng.randint(0, 20)
        assert lab.ask(f"PLACE {position} {name} 1000kg {volume}cm3 {kind}={mass}ug") == "OK"
    lab.send("RACK")
    rack = lab.read_listing()

    # A few bad comparisons are each picked out, and repeating them gives the true masses.
    spoiled = sorted(rng.sample(range(1, 257), 8))
    run, result = lab.result_of(f"RUN cycles={CYCLES} {dust_on(spoiled)} {PLAN_TEXT}")
    assert result[-1] == ["REPEAT"] + [str(number) for number in spoiled], result[-1]
    check_detectable(result)
    check_masses(lab.result_of(f"REPEAT {run}")[1])

    # The most work that a result can take is when nothing agrees. Others are served meanwhile.
    run, result = lab.result_of(f"RUN cycles=1 {dust_on(range(1, 257))} {PLAN_TEXT}")
    assert len(result[-1]) > 256 - len(UNKNOWNS), result[-1]
    lab.send(f"RESULT {run}")
    assert Client().ask("STATUS") == "OK idle"
    assert lab.read_listing() == result

    # A client that has closed its sending side still hears how the run ended.
    lab.send(f"RUN cycles=100 {PLAN_TEXT}\nWAIT {run + 1}\nRACK")
    lab.socket.shutdown(socket.SHUT_WR)
    assert lab.read() == f"OK {run + 1}"
    time.sleep(0.2)
    assert Client().ask(f"CANCEL {run + 1}") == "OK"
    assert lab.read() == "OK canceled"
    assert lab.read_listing() == rack


command = [os.environ["PROGRAM"], "--listen", f"127.0.0.1:{PORT}", "--speed", "1000000"]
with subprocess.Popen(command, stdout=subprocess.PIPE) as server:
    try:
        assert server.stdout.readline().startswith(b"listening")
        check_server()
    finally:
        server.terminate()
assert server.returncode == 0
