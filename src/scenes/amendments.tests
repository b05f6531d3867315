// What AMEND changes, and which certificates that reaches.
import server/scenarios
import ../main { with_flawless_server }
import ./client { ask, certificate_of, race, race_scripts, result_of }
import ./sets {
  b_fails, b_passes, c_passes, customer_certificate, customer_plan, place, place_customer_set,
}

with scenarios

const fill_k = "AMEND K u_volume=0.0005cm3 u_certified=6ug"
const fill_c = "AMEND C tolerance=70ug u_volume=0.01cm3"

fn fill_gaps() { expect ask(fill_k) == "OK" and ask(fill_c) == "OK" }

type Fate = stays | removed | replaced

// B's line shows whether the amendment reached the run, which it has to if its reply was just OK.
fn certificate_after(amend_reply: Str) -> Text {
  customer_certificate(if amend_reply == "OK" { b_passes } else { b_fails })
}

// ## Amendments that come before a certificate

test "AMEND sets the details that it's given, and keeps the others" {
  with_flawless_server(() => {
    place_customer_set(has_gaps: true)
    fill_gaps()
    expect ask("AMEND B tolerance=200ug") == "OK"
    expect ask("RACK") == """
      OK 4
      WEIGHT 1 K 1000g 46.5cm3 certified=1000.000042g u_certified=0.000006g u_volume=0.0005cm3
      WEIGHT 2 A 500g 62.4cm3 u_volume=0.01cm3 tolerance=0.00025g
      WEIGHT 3 B 250g 31.2cm3 u_volume=0.01cm3 tolerance=0.0002g
      WEIGHT 4 C 250g 31.3cm3 u_volume=0.01cm3 tolerance=0.00007g
      """
    expect certificate_of("RUN {customer_plan}", 1) == customer_certificate(b_passes, c_passes)

    expect ask("AMEND K u_certified=0ug") == "OK not_reached 1"
    expect ask("AMEND A u_volume=0cm3") == "OK not_reached 1"
    expect ask("RACK").lines()[1].ends_with(" u_certified=0g u_volume=0.0005cm3")
    expect ask("RACK").lines()[2].ends_with(" u_volume=0cm3 tolerance=0.00025g")
  })
}

test "a run can be repeated after an amendment, and the repeat goes by it" {
  with_flawless_server(() => {
    place_customer_set(has_gaps: true)
    _ = result_of("RUN dust=3:20ug {customer_plan}", 1)
    fill_gaps()
    expect ask("CERTIFICATE 1") == "ERR provisional"
    expect certificate_of("REPEAT 1", 2) == customer_certificate(b_fails, c_passes)
  })
}

test "an amended weight keeps the true mass that was drawn for it" {
  with_flawless_server(() => {
    place_customer_set(has_gaps: true)
    place("5 D 500g 62.4cm3")
    before = result_of("RUN K:A+D K:A+D A:D A:D", 1)
    expect before.contains("\nMASS D ") and ask("AMEND D u_volume=0cm3") == "OK"
    expect result_of("RUN K:A+D K:A+D A:D A:D", 2) == before
  })
}

test "AMEND is refused for the first reason that applies, and then changes nothing" {
  malformed = [
    "AMEND",
    "AMEND K",
    "AMEND Z",
    "AMEND A+B u_volume=0cm3",
    "AMEND K certified=1kg",
    "AMEND K u_volume=1cm3 actual=1kg",
    "AMEND K u_volume",
    "AMEND K u_volume=",
    "AMEND K u_volume=1cm3 u_volume=1cm3",
    "AMEND K u_certified=1ug u_certified=1ug",
    "AMEND K u_certified=-1ug",
    "AMEND A tolerance=1ug tolerance=1ug",
    "AMEND A tolerance=0g",
    "AMEND C run=1",
    "AMEND C run=x u_volume=0cm3",
    "AMEND C run= u_volume=0cm3",
    "AMEND C run=1 u_volume=0cm3 run=1",
  ]
  of_the_wrong_kind = ["AMEND K tolerance=1ug", "AMEND A u_volume=0cm3 u_certified=1ug"]
  of_no_weight = ["AMEND Z u_volume=0cm3", "AMEND Z u_certified=1ug tolerance=1ug"]
  with_flawless_server(() => {
    place_customer_set(has_gaps: true)
    rack = ask("RACK")
    for line in malformed { expect ask(line).starts_with("ERR bad_argument expected ") }
    for line in of_the_wrong_kind { expect ask(line).starts_with("ERR bad_argument expected ") }
    for line in of_no_weight { expect ask(line) == "ERR no_such_weight Z" }

    expect ask("RACK") == rack
    expect ask("RUN cycles=100 {customer_plan}") == "OK 1"
    for line in malformed { expect ask(line).starts_with("ERR bad_argument expected ") }
    for line in of_the_wrong_kind { expect ask(line) == "ERR busy" }
    for line in of_no_weight { expect ask(line) == "ERR busy" }

    expect ask("AMEND C u_volume=0cm3") == "ERR busy"
    expect ask("CANCEL 1") == "OK" and ask("WAIT 1") == "OK canceled"
    expect ask("RACK") == rack
  })
}

test "a run gets its certificate once its gaps are filled, and keeps its result" {
  with_flawless_server(() => {
    place_customer_set(has_gaps: true)
    before = result_of("RUN {customer_plan}", 1)
    expect ask("CERTIFICATE 1") == "ERR no_uncertainty K C"
    expect ask(fill_k) == "OK" and ask("CERTIFICATE 1") == "ERR no_uncertainty C"
    expect ask(fill_c) == "OK" and ask("RESULT 1") == before
    expect ask("CERTIFICATE 1") == customer_certificate(b_fails, c_passes)
  })
}

test "an amended tolerance reaches a run that has given no certificate, with gaps or without" {
  mend_b = "AMEND B tolerance=200ug"
  lines = each([mend_b, fill_k, fill_c], [fill_k, fill_c, mend_b])
  with_flawless_server(() => {
    place_customer_set(has_gaps: true)
    _ = result_of("RUN {customer_plan}", 1)
    for line in lines { expect ask(line) == "OK" }

    expect ask("CERTIFICATE 1") == customer_certificate(b_passes, c_passes)
  })
}

test "an amendment reaches every run of the weight, and each keeps its own air" {
  with_flawless_server(() => {
    place_customer_set(has_gaps: true)
    _ = result_of("RUN {customer_plan}", 1)
    expect ask("AIR 20 900 50").starts_with("OK ")
    _ = result_of("RUN {customer_plan}", 2)
    fill_gaps()
    expect ask("CERTIFICATE 1") == customer_certificate(b_fails, c_passes)
    line_of_a = copy ask("CERTIFICATE 2").lines()[1]
    expect line_of_a.ends_with(
      " volumes=1.379ug air=8.338ug expanded=17.936ug tolerance=250.000ug pass"
    )
  })
}

test "a run keeps a removed weight's amendments, and gets none of its twin's" {
  with_flawless_server(() => {
    place_customer_set(has_gaps: true)
    _ = result_of("RUN {customer_plan}", 1)
    fill_gaps()
    expect ask("REMOVE C") == "OK" and ask(fill_c) == "ERR no_such_weight C"
    place("4 C 250g 31.3cm3 actual=250.000005g")
    expect ask("AMEND C tolerance=1ug") == "OK"
    expect ask("CERTIFICATE 1") == customer_certificate(b_fails, c_passes)
    expect certificate_of("RUN {customer_plan}", 2) == "ERR no_uncertainty C"
  })
}

test "a removed weight's gap can be filled in its run, until that gives a certificate" {
  with_flawless_server(() => {
    place_customer_set(has_gaps: true)
    expect ask(fill_k) == "OK"
    _ = result_of("RUN {customer_plan}", 1)
    expect ask("REMOVE C") == "OK" and ask("PLACE 4 C 250g 31.3cm3 actual=250.000005g") == "OK"
    expect ask("AMEND C u_volume=0.02cm3") == "OK"
    expect ask("CERTIFICATE 1") == "ERR no_uncertainty C"

    rack = ask("RACK")
    expect ask("AMEND C u_volume=0.01cm3 run=1") == "OK" and ask("RACK") == rack
    expect ask("CERTIFICATE 1") == customer_certificate()
    expect ask("REPEAT 1 1") == "ERR weight_removed C"
    expect ask("AMEND C run=1 tolerance=70ug") == "ERR final"
    expect ask("CERTIFICATE 1") == customer_certificate()
  })
}

test "run= amends a repeat without the run that it came from" {
  with_flawless_server(() => {
    place("1 S 1g 0.125cm3 certified=1g u_certified=1ug u_volume=0cm3")
    place("2 X 1g 0.125cm3 actual=1g")
    _ = result_of("RUN S:X S:X", 1)
    _ = result_of("REPEAT 1 1", 2)
    expect ask("REMOVE X") == "OK"
    expect ask("AMEND X run=2 u_volume=0cm3 tolerance=10ug") == "OK"
    expect ask("CERTIFICATE 2").ends_with(" expanded=2.001ug tolerance=10.000ug pass")
    expect ask("CERTIFICATE 1") == "ERR no_uncertainty X"

    expect ask("AMEND S u_certified=1ug") == "OK"
    expect ask("AMEND S u_certified=2ug") == "OK not_reached 2"
    expect ask("AMEND X run=1 u_volume=0cm3") == "OK"
    expect ask("CERTIFICATE 1").ends_with(" expanded=4.001ug measured")
  })
}

test "AMEND with a run is refused for the first reason that applies" {
  with_flawless_server(() => {
    place_customer_set()
    place("5 Unused 1g 0.125cm3")
    _ = result_of("RUN {customer_plan}", 1)
    for name in ["K", "C", "Unused"] { expect ask("REMOVE {name}") == "OK" }

    // The refusals are the same before and after the run's certificate, and none changes it.
    for _ in 0..2 {
      expect ask("AMEND C run=2 u_certified=1ug") == "ERR no_such_run"
      for name in ["A", "Unused", "Z"] {
        expect ask("AMEND {name} run=1 u_certified=1ug") == "ERR no_such_weight {name}"
      }

      for line in ["AMEND C run=1 u_volume=0cm3 u_certified=1ug", "AMEND K tolerance=1ug run=1"] {
        expect ask(line).starts_with("ERR bad_argument expected ")
      }

      expect ask("CERTIFICATE 1") == customer_certificate()
    }

    expect ask("PLACE 1 S 1g 0.125cm3 certified=1g") == "OK" and ask("RUN cycles=100 S:S") == "OK 2"
    for id in 1..=3 { expect ask("AMEND C run={id} u_volume=0cm3") == "ERR busy" }
  })
}

test "a run's gaps can be filled, whatever has become of its weights" {
  gaps = [("K", fill_k, each(Fate.all)), ("C", fill_c, each(Fate.all))]
  with_flawless_server(() => {
    place_customer_set(has_gaps: true)
    _ = result_of("RUN {customer_plan}", 1)
    for i, (name, _, fate) in gaps {
      if fate is not :stays { expect ask("REMOVE {name}") == "OK" }
      if fate is :replaced { expect ask("PLACE {5 + i} {name} 1g 0.125cm3") == "OK" }
    }

    for (_, line, fate) in gaps {
      expect ask(if fate is :stays { copy line } else { "{line} run=1" }) == "OK"
    }

    expect ask("CERTIFICATE 1") == customer_certificate(b_fails, c_passes)
  })
}

// ## Amendments that come after a certificate

test "a certificate that's been given never changes, whatever air is asked for" {
  with_flawless_server(() => {
    place_customer_set()
    expect certificate_of("RUN {customer_plan}", 1) == customer_certificate()
    expect ask("AMEND B tolerance=200ug") == "OK not_reached 1"
    expect ask("AMEND C tolerance=70ug") == "OK not_reached 1"
    expect ask("CERTIFICATE 1") == customer_certificate()
    expect ask("CERTIFICATE 1 air=0").ends_with(" measured")

    // A repeat goes by those amendments, and then its own certificate is as final.
    expect certificate_of("REPEAT 1 1", 2) == customer_certificate(b_passes, c_passes)
    expect ask("AMEND K u_certified=1g u_volume=1cm3") == "OK not_reached 1 2"
    expect ask("CERTIFICATE 1") == customer_certificate()
    expect ask("CERTIFICATE 2") == customer_certificate(b_passes, c_passes)
  })
}

test "not_reached leaves out a final run that already has the amended details" {
  with_flawless_server(() => {
    place_customer_set()
    expect certificate_of("RUN {customer_plan}", 1) == customer_certificate()
    expect ask("AMEND A tolerance=25ug") == "OK not_reached 1"
    expect ask("CERTIFICATE 1") == customer_certificate()
    expect certificate_of("REPEAT 1 1", 2).lines()[1].ends_with(" tolerance=25.000ug fail")

    // Run 1 went by 250 ug, and run 2 by 25 ug.
    expect ask("AMEND A tolerance=250ug") == "OK not_reached 2"
    expect ask("AMEND A tolerance=30ug") == "OK not_reached 1 2"
  })
}

// ## Amendments that race with other clients

test "an amendment that races with a run's start is in its certificate, or is refused as busy" {
  with_flawless_server(() => {
    place_customer_set()
    replies = race(["RUN {customer_plan}", "AMEND B tolerance=200ug"])
    expect replies is ["OK 1", "OK" | "ERR busy"] and ask("WAIT 1") == "OK done"
    expect ask("CERTIFICATE 1") == certificate_after(replies[1])
  })
}

// A certificate takes a while to work out, so the amendment can come in the middle of that.
test "an amendment that races with certificates is in all of them, or says not_reached" {
  with_flawless_server(() => {
    place_customer_set()
    _ = result_of("RUN {customer_plan}", 1)
    replies = race_scripts([
      ["CERTIFICATE 1"],
      ["AMEND B tolerance=200ug", "CERTIFICATE 1"],
      ["CERTIFICATE 1"],
    ])

    amend_reply = replies[1][0]
    expect amend_reply is "OK" | "OK not_reached 1"
    expect replies.all(each => each.last() == certificate_after(amend_reply))
    expect ask("CERTIFICATE 1") == certificate_after(amend_reply)
  })
}

test "an amendment with run= that races with a certificate is in it, or is refused as final" {
  with_flawless_server(() => {
    place_customer_set()
    _ = result_of("RUN {customer_plan}", 1)
    expect ask("REMOVE B") == "OK"
    replies = race(["CERTIFICATE 1", "AMEND B run=1 tolerance=200ug"])
    expect replies[1] is "OK" | "ERR final"
    expect replies[0] == certificate_after(replies[1])
  })
}
