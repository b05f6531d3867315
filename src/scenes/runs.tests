// Checking a plan, and starting, watching and canceling its run.
import server/scenarios { becomes_true, checkpoint, close, send_sigterm, wait, write_bytes }
import ../fixtures { subdivision }
import ../main { with_server }
import ./client { ask, ask_on, race, race_scripts }
import ./sets { load_the_pan, place, place_kilogram_set }

with scenarios

// ## Plans

test "CHECK says whether a plan would be accepted, and why not" {
  with_server(() => {
    place_kilogram_set()
    expect ask("CHECK {subdivision}") == "OK comparisons=10 unknowns=5"
    expect ask("CHECK D:E K:A+B+C") == "ERR nominal_mismatch 2 1000g 900g"
    expect ask("CHECK K:A+B+C+D A:B+C+D") == "ERR undetermined B C D"
    expect ask("CHECK K:X") == "ERR no_such_weight X"
    expect ask("CHECK K:A+A") == "ERR used_twice A"
    expect ask("CHECK{" K:K".repeat(256)}") == "OK comparisons=256 unknowns=0"
    expect ask("CHECK{" K:K".repeat(257)}") == "ERR bad_argument expected 1 to 256 comparisons"
  })
}

// ## Runs

test "a run is numbered, and ends with the rack as it was" {
  with_server(() => {
    place_kilogram_set()
    rack = ask("RACK")
    expect ask("WAIT 1") == "ERR no_such_run"
    expect ask("RUN {subdivision}") == "OK 1"
    expect ask_on("other", "WAIT 1") == "OK done"
    expect ask("WAIT 1") == "OK done"
    expect ask("STATUS") == "OK idle"
    expect ask("RACK") == rack
  })
}

test "a refused plan moves nothing" {
  with_server(speed: 1, () => {
    place_kilogram_set()
    expect ask("RUN K:A+B+C+D") == "ERR undetermined A B C D"
    expect ask("RUN {subdivision} K:A") == "ERR nominal_mismatch 11 1000g 500g"
    expect ask("STATUS") == "OK idle"
    expect ask("WAIT 1") == "ERR no_such_run"
  })
}

test "a run can be watched, keeps the rack to itself, and outlasts its client" {
  with_server(speed: 1, () => {
    place_kilogram_set()
    expect ask("RUN cycles=1 K:K") == "OK 1"
    expect ask("STATUS") == "OK loading run=1 comparison=1 readings=0/4"
    close("lab")
    wait(20s)
    expect ask("STATUS") == "OK settling run=1 comparison=1 readings=0/4"
    expect ask("RACK").lines()[1] == "WEIGHT 1 K 1000g 46cm3 certified=1000.000042g on_pan"
    expect ask("RUN K:K") == "ERR busy"
    expect ask("PLACE 7 F 1g 1cm3") == "ERR busy"
    expect ask("REMOVE K") == "ERR busy"
    expect ask("WAIT 1") == "OK done"
  })
}

test "a weight that's far from its nominal mass ends the run" {
  with_server(() => {
    place_kilogram_set()
    place("7 F 100g 12.5cm3 actual=98g")
    rack = ask("RACK")
    expect ask("RUN {subdivision} E:F") == "OK 1"
    expect ask("WAIT 1") == "OK out_of_range 11"
    expect ask("RACK") == rack
  })
}

test "drift uses up some of the balance's range" {
  with_server(drift: "100", noise: "0", () => {
    place("1 S 10g 1cm3 certified=10g")
    place("2 X 10g 1cm3 actual=10.9998g")
    place("3 Y 10g 1cm3 actual=10.9999g")

    // By its last reading of the second load, the balance has drifted about 140 micrograms.
    expect ask("RUN cycles=1 S:X S:Y") == "OK 1"
    expect ask("WAIT 1") == "OK out_of_range 2"
  })
}

test "so does the air's lift, even if the loads' true masses are equal" {
  with_server(speed: 10, () => {
    place("1 S 500kg 62500cm3 certified=500kg")
    place("2 X 500kg 62500cm3 actual=500kg")
    place("3 Iron 500kg 69400cm3 actual=500kg")
    expect ask("RUN cycles=1 S:X S:Iron") == "OK 1"
    expect ask("WAIT 1") == "OK out_of_range 2"

    expect ask("RUN cycles=1 S:X") == "OK 2"
    expect becomes_true(1m, () => ask("STATUS").ends_with("readings=1/4"))
    expect ask("AIR 22 1005 50").starts_with("OK ")
    expect ask("WAIT 2") == "OK out_of_range 1"
  })
}

test "of clients that start a run at once, one gets the robot" {
  with_server(speed: 1, () => {
    place_kilogram_set()
    replies = race(["RUN K:K", "RUN K:K", "RUN K:K"])
    expect replies.sorted() == ["ERR busy", "ERR busy", "OK 1"]
  })
}

test "a run and a removal at once never both succeed" {
  with_server(speed: 1, () => {
    place_kilogram_set()
    replies = race(["RUN {subdivision}", "REMOVE E"])
    expect replies is ["OK 1", "ERR busy"] | ["ERR no_such_weight E" | "ERR weight_removed E", "OK"]
  })
}

test "a wait that races with a run's start hears that there's none, or how it ended" {
  with_server(speed: 100, () => {
    place_kilogram_set()
    replies = race(["RUN cycles=1 K:K", "WAIT 1"])
    expect replies is ["OK 1", "ERR no_such_run" | "OK done"]
  })
}

test "the latest 100 runs are kept" {
  with_server(() => {
    place_kilogram_set()
    for id in 1..=101 { expect ask("RUN cycles=1 K:K") == "OK {id}" }

    expect ask("WAIT 1") == "ERR no_such_run"
    expect ask("WAIT 2") == "OK done"
  })
}

// ## Canceling

test "a canceled run isn't over until its weights are back" {
  with_server(speed: 2, () => {
    place_kilogram_set()
    rack = ask("RACK")
    load_the_pan()
    expect ask_on("other", "CANCEL 1") == "OK"
    expect ask("STATUS") == "OK ending run=1"
    expect ask("RUN K:K") == "ERR busy"
    expect ask("WAIT 1") == "OK canceled"
    expect ask("RACK") == rack
  })
}

test "a late cancel doesn't stop the next run" {
  with_server(speed: 100, () => {
    place_kilogram_set()
    expect ask("RUN cycles=1 K:K") == "OK 1"
    expect ask("WAIT 1") == "OK done"
    expect ask("RUN K:K") == "OK 2"
    expect ask("CANCEL 1") == "ERR not_running"
    for id in [3, 0, -2] { expect ask("CANCEL {id}") == "ERR no_such_run" }

    expect ask("WAIT 2") == "OK done"
  })
}

test "clients that wait and cancel at once all see the run canceled" {
  with_server(speed: 100, () => {
    place_kilogram_set()
    rack = ask("RACK")
    expect ask("RUN {subdivision}") == "OK 1"
    replies = race_scripts([["WAIT 1"], ["CANCEL 1", "WAIT 1"], ["WAIT 1"], ["CANCEL 1", "WAIT 1"]])
    expect replies.all(each => each.last() == "OK canceled")
    expect ask("RACK") == rack
  })
}

test "a shutdown returns the weights, and tells a client that's waiting" {
  with_server(speed: 2, () => {
    place_kilogram_set()
    load_the_pan()
    expect write_bytes("lab", "WAIT 1\n", 1s).bytes() == ""
    since = checkpoint()
    send_sigterm()
    expect since.exit_codes() == [0]
    expect since.was_logged("run 1 ended, with every weight back in the rack")
    expect write_bytes("lab", "", 1s).bytes() == "ERR shutting_down\n"
  })
}
