#!/usr/bin/env python3
"""Calibrates a full rack with the largest plan, through the built server.

Every comparison uses all 64 weights. The fitted masses are checked against the true ones, and
against a least squares fit that's worked out here, as is their certificate. CYCLES=100 makes it the
longest possible run.
"""
import math
import os
import random
import socket
import string
import subprocess
import time

PORT = int(os.environ["PORT"])
CYCLES = int(os.environ.get("CYCLES", "1"))
NAMES = list(string.ascii_letters + string.digits + "_.")
STANDARD, UNKNOWNS = NAMES[0], NAMES[1:]

rng = random.Random(1)
TRUTH = {name: rng.randint(-10_000, 0) for name in NAMES}  # corrections, in micrograms
PLAN = [(names[:32], names[32:]) for names in (rng.sample(NAMES, 64) for _ in range(256))]
PLAN_TEXT = " ".join("+".join(a) + ":" + "+".join(b) for a, b in PLAN)
SIGNS = [[1 if name in a else -1 for name in NAMES] for a, _ in PLAN]
VOLUMES = [1_000_000 - rng.randint(0, 20) for _ in NAMES]
U_VOLUMES = [1_000_000 / 10 ** (at % 10) for at in range(len(NAMES))]  # up to the largest allowed
U_CERTIFIED = 10**12


class Line:
    """A line of a listing, such as `MASS A 500.000114963g correction=114.963ug provisional`."""

    def __init__(self, text):
        self.text = text
        self.kind, self.subject, *rest = text.split()
        self.fields = dict(word.split("=") for word in rest if "=" in word)
        self.last_word = text.split()[-1]

    def micrograms(self, field):
        return float(self.fields[field].removesuffix("ug"))

    def __eq__(self, other):
        return self.text == other.text

    def __repr__(self):
        return self.text


class Client:
    def __init__(self):
        self.socket = socket.create_connection(("127.0.0.1", PORT), timeout=900)
        self.lines = self.socket.makefile()

    def send(self, line):
        self.socket.sendall(line.encode() + b"\n")

    def read(self):
        return self.lines.readline().rstrip("\n")

    def ask(self, line):
        self.send(line)
        return self.read()

    def read_listing(self):
        return [Line(self.read()) for _ in range(int(self.read().removeprefix("OK ")))]

    def ask_listing(self, line):
        self.send(line)
        return self.read_listing()

    def result_of(self, command):
        started = time.monotonic()
        run = int(self.ask(command).removeprefix("OK "))
        assert self.ask(f"WAIT {run}") == "OK done"
        result = self.ask_listing(f"RESULT {run}")
        print(f"run {run} took {time.monotonic() - started:.1f} s")
        return run, result


def lines_of(result, kind):
    return [line for line in result if line.kind == kind]


def differences_in(result):
    return [line.micrograms("difference") for line in lines_of(result, "COMPARISON")]


def asked_to_repeat(result):
    kind, *numbers = result[-1].text.split()
    assert kind == "REPEAT", result[-1]
    return [int(number) for number in numbers]


def reference_fit(values, columns=range(1, 64)):
    return reference_fits([values], columns)[0]


def reference_fits(lists, columns=range(1, 64)):
    """Solves the normal equations for each list, in floats, by Gauss-Jordan elimination.

    `columns` has the indexes of the weights that are unknowns."""
    rows = [
        [signs[at] for at in columns] + values for signs, *values in zip(SIGNS, *lists, strict=True)
    ]
    size, width = len(columns), len(rows[0])
    matrix = [[sum(row[i] * row[j] for row in rows) for j in range(width)] for i in range(size)]
    for k in range(size):
        pivot = [cell / matrix[k][k] for cell in matrix[k]]
        matrix = [[cell - row[k] * above for cell, above in zip(row, pivot)] for row in matrix]
        matrix[k] = pivot
    return list(zip(*matrix))[size:]


def check_masses(result):
    differences = differences_in(result)
    values = [each - signs[0] * TRUTH[STANDARD] for signs, each in zip(SIGNS, differences)]
    masses = lines_of(result, "MASS")
    for name, line, reference in zip(UNKNOWNS, masses, reference_fit(values), strict=True):
        assert line.subject == name and list(line.fields) == ["correction", "uncertainty"], line
        assert line.last_word.startswith("uncertainty="), line
        correction = line.micrograms("correction")
        assert abs(correction - reference) < 0.00051, (line, reference)
        assert abs(correction - TRUTH[name]) < 4 * line.micrograms("uncertainty"), line


def check_detectable(result):
    """An error in one comparison pulls the fit along, and only the rest of it shows."""
    deviation = (200**2 // CYCLES + 2**2) ** 0.5 / 1000
    for index in range(0, len(PLAN), 51):
        fit = reference_fit([int(at == index) for at in range(len(PLAN))])
        shown = 1 - sum(sign * mass for sign, mass in zip(SIGNS[index][1:], fit))
        line = result[index]
        excess = line.micrograms("detectable") - 4 * deviation / shown**0.5
        assert 0 <= excess < 0.001, (line, shown)


def lift_of_a_cm3(hectopascals):
    return 1000 * (0.34848 * hectopascals - 0.009 * 50 * math.exp(0.061 * 20)) / 293.15


def check_certificate(lab, run, result, lifts):
    """`lifts` has the micrograms that a cm3 of air weighed during each comparison."""
    started = time.monotonic()
    lines = lab.ask_listing(f"CERTIFICATE {run} air=10000")
    print(f"its certificate took {time.monotonic() - started:.2f} s")

    by_cm3 = reference_fits(
        [[lift * signs[at] for signs, lift in zip(SIGNS, lifts)] for at in range(len(NAMES))]
    )
    net_volumes = [sum(sign * volume for sign, volume in zip(signs, VOLUMES)) for signs in SIGNS]
    by_air = reference_fit([lift / 100 * volume for lift, volume in zip(lifts, net_volumes)])
    by_standard = reference_fit([-signs[0] * U_CERTIFIED for signs in SIGNS])
    for j, (line, fitted) in enumerate(zip(lines, lines_of(result, "MASS"), strict=True)):
        shifts = [fit[j] * uncertainty for fit, uncertainty in zip(by_cm3, U_VOLUMES)]
        shifts[j + 1] -= 1200 * U_VOLUMES[j + 1]
        assert line.subject == fitted.subject, line
        assert line.text.endswith(f" tolerance={10**12}.000ug undecided"), line
        assert line.micrograms("balance") == fitted.micrograms("uncertainty"), line
        figures = {
            "error": fitted.micrograms("correction") - 1200 * VOLUMES[j + 1] + 150_000_000,
            "standards": abs(by_standard[j]),
            "volumes": math.hypot(*shifts),
            "air": abs(by_air[j]),
        }
        for field, figure in figures.items():
            slack = 0.00051 + abs(figure) * 1e-12  # The fit here is only as good as its floats.
            assert abs(line.micrograms(field) - figure / 0.99985) < slack, (line, field)


def dust_on(numbers):
    return " ".join(f"dust={number}:{rng.randint(20, 500_000)}ug" for number in numbers)


def fill_rack(lab):
    for at, name in enumerate(NAMES):
        kind = "certified" if name == STANDARD else "actual"
        options = f"{kind}={10**12 + TRUTH[name]}ug u_volume={U_VOLUMES[at]:.3f}cm3"
        options += f" u_certified={U_CERTIFIED}ug" if name == STANDARD else " tolerance=1000kg"
        assert lab.ask(f"PLACE {at + 1} {name} 1000kg {VOLUMES[at]}cm3 {options}") == "OK"
    return lab.ask_listing("RACK")


def check_calibration(lab):
    """A few bad comparisons are each picked out, and repeating them gives the true masses."""
    spoiled = sorted(rng.sample(range(1, 257), 8))
    run, result = lab.result_of(f"RUN cycles={CYCLES} {dust_on(spoiled)} {PLAN_TEXT}")
    assert asked_to_repeat(result) == spoiled, result[-1]
    check_detectable(result)
    assert lab.ask(f"CERTIFICATE {run}") == "ERR provisional"
    assert lab.ask("AIR 20 900 50").startswith("OK ")
    run, result = lab.result_of(f"REPEAT {run}")
    check_masses(result)
    lifts = [lift_of_a_cm3(900 if number in spoiled else 1013.25) for number in range(1, 257)]
    check_certificate(lab, run, result, lifts)


def check_hopeless_run(lab):
    """The most work that a result can take is when nothing agrees. Others are served meanwhile."""
    run, result = lab.result_of(f"RUN cycles=1 {dust_on(range(1, 257))} {PLAN_TEXT}")
    assert len(asked_to_repeat(result)) >= 256 - len(UNKNOWNS), result[-1]
    lab.send(f"RESULT {run}")
    assert Client().ask("STATUS") == "OK idle"
    assert lab.read_listing() == result
    return run


def check_half_closed_wait(lab, run, rack):
    """A client that has closed its sending side still hears how the run ended.

    `run` is the number that the next run will get, and `rack` is the first listing of the rack."""
    lab.send(f"RUN cycles=100 {PLAN_TEXT}\nWAIT {run}\nRACK")
    lab.socket.shutdown(socket.SHUT_WR)
    assert lab.read() == f"OK {run}"
    time.sleep(0.2)
    assert Client().ask(f"CANCEL {run}") == "OK"
    assert lab.read() == "OK canceled"
    assert lab.read_listing() == rack


def check_amendments(lab):
    """Amends every weight, with as many runs as are kept. Each run names the whole rack."""
    small_plan = " ".join(f"{STANDARD}:{name}" for name in UNKNOWNS)
    for _ in range(100):
        run = int(lab.ask(f"RUN cycles=1 {small_plan}").removeprefix("OK "))
        assert lab.ask(f"WAIT {run}") == "OK done"
    given = lab.ask_listing(f"CERTIFICATE {run}")
    assert all(line.fields["volumes"] != "0.000ug" for line in given), given

    started = time.monotonic()
    for name in NAMES:
        assert lab.ask(f"AMEND {name} u_volume=0cm3") == f"OK not_reached {run}"
    print(f"{len(NAMES)} amendments took {time.monotonic() - started:.2f} s")

    for earlier in (run - 99, run - 1):
        lines = lab.ask_listing(f"CERTIFICATE {earlier}")
        assert [line.fields["volumes"] for line in lines] == ["0.000ug"] * len(UNKNOWNS)
    assert lab.ask_listing(f"CERTIFICATE {run}") == given


def check_standards(lab):
    """Makes standards of half the rack. The second is certified 1 mg too light."""
    standards = NAMES[:32]
    certified = {name: TRUTH[name] - 1000 * (name == NAMES[1]) for name in standards}
    for at, name in enumerate(standards):
        assert lab.ask(f"REMOVE {name}") == "OK"
        options = f"certified={10**12 + certified[name]}ug actual={10**12 + TRUTH[name]}ug"
        options += " u_certified=100ug u_volume=0cm3"
        assert lab.ask(f"PLACE {at + 1} {name} 1000kg {VOLUMES[at]}cm3 {options}") == "OK"

    run, result = lab.result_of(f"RUN cycles={CYCLES} {dust_on([7])} {PLAN_TEXT}")
    assert asked_to_repeat(result) == [7], result[-1]
    check_detectable(result)
    run, result = lab.result_of(f"REPEAT {run}")
    offsets = result[-32:]
    assert [(line.kind, line.subject) for line in offsets] == [("STANDARD", n) for n in standards]
    values = [
        difference - sum(sign * certified[name] for sign, name in zip(signs, standards))
        for signs, difference in zip(SIGNS, differences_in(result))
    ]
    for at in (0, 1, 31):
        reference = reference_fit(values, [at, *range(32, 64)])[0]
        assert abs(offsets[at].micrograms("offset") - reference) < 0.00051, (offsets[at], reference)

    assert lab.ask(f"CERTIFICATE {run}") == f"ERR standards_disagree {NAMES[1]}"
    assert lab.ask(f"REMOVE {NAMES[1]}") == "OK"
    assert lab.ask(f"AMEND {NAMES[1]} run={run} u_certified=1000kg") == "OK"

    # Amendments that keep coming don't hold the certificate off, and each is in it or says not.
    lab.send(f"CERTIFICATE {run}")
    other, tolerance = Client(), 1
    while str(run) not in other.ask(f"AMEND {NAMES[-1]} tolerance={tolerance}ug").split():
        tolerance += 1
        assert tolerance < 1_000_000
    assert lab.read_listing()[-1].fields["tolerance"] == f"{tolerance - 1 or 10**12}.000ug"


def check_server():
    """The scenarios share one rack, and the later ones change its details and its weights."""
    rack = fill_rack(Client())
    check_calibration(Client())
    latest_run = check_hopeless_run(Client())
    check_half_closed_wait(Client(), latest_run + 1, rack)
    check_amendments(Client())
    check_standards(Client())


command = [os.environ["PROGRAM"], "--listen", f"127.0.0.1:{PORT}", "--speed", "1000000"]
with subprocess.Popen(command, stdout=subprocess.PIPE) as server:
    try:
        assert server.stdout.readline().startswith(b"listening")
        check_server()
    finally:
        server.terminate()
assert server.returncode == 0
