// What CERTIFICATE gives, and when it refuses.
import server/scenarios
import ../main { with_flawless_server, with_server }
import ./client { ask, certificate_of, race, result_of }
import ./sets { customer_certificate, customer_plan, place, place_customer_set }

with scenarios

// Calibrates a gram with this true mass at each tolerance, and checks its error and verdict.
fn expect_verdicts(actual: Str, error: Str, cases: [(Str, Str)]) {
  place("1 S 1g 0.125cm3 certified=1g u_certified=1ug u_volume=0cm3")
  for i, (tolerance, verdict) in cases {
    place("2 X 1g 0.125cm3 u_volume=0cm3 actual={actual} tolerance={tolerance}")
    reply = certificate_of("RUN S:X S:X", i + 1)
    expect reply.contains(" error={error} ")
      and reply.ends_with(" expanded=2.001ug tolerance={tolerance} {verdict}")
    expect ask("REMOVE X") == "OK"
  }
}

test "a certificate gives each conventional mass, its uncertainty and a verdict" {
  with_flawless_server(() => {
    place_customer_set()
    expect certificate_of("RUN {customer_plan}", 1) == customer_certificate()
    doubtful = ask("CERTIFICATE 1 air=400")
    expect doubtful.lines()[1]
      .ends_with(" air=18.784ug expanded=38.049ug tolerance=250.000ug undecided")
    expect doubtful.lines()[2]
      .ends_with(" air=9.392ug expanded=19.025ug tolerance=100.000ug undecided")
    expect ask("CERTIFICATE 1 air=0").count(" air=0.000ug ") == 3
    expect ask("CERTIFICATE 1 air=10000").contains(" air=469.594ug ")
    expect certificate_of("RUN K:K", 2) == "OK 0"
  })
}

test "uncertainties and tolerances change nothing in a result" {
  with_flawless_server(() => {
    place_customer_set()
    before = result_of("RUN {customer_plan}", 1)
    expect ask("REMOVE K") == "OK" and ask("REMOVE A") == "OK"
    place("1 K 1kg 46.5cm3 certified=1000.000042g")
    place("2 A 500g 62.4cm3 actual=500.000110g")
    expect result_of("RUN {customer_plan}", 2) == before
  })
}

test "only the weights that an unchecked comparison moves are unverified" {
  with_flawless_server(() => {
    place_customer_set()
    expect certificate_of("RUN K:A+B+C K:A+B+C A:B+C A:B+C B:C", 1)
      == customer_certificate("tolerance=100.000ug unverified", "unverified")
  })
}

test "provisional masses get no certificate, and a repeat's has each reading's own air" {
  with_flawless_server(() => {
    place_customer_set()
    expect certificate_of("RUN dust=3:20ug {customer_plan}", 1) == "ERR provisional"
    expect ask("AIR 20 900 50").starts_with("OK ")
    mended = certificate_of("REPEAT 1", 2)
    expect ask("CERTIFICATE 1") == "ERR provisional"
    expect mended.lines()[1]
      .ends_with(" volumes=1.208ug air=9.393ug expanded=19.869ug tolerance=250.000ug pass")
    expect mended.lines()[2]
      .ends_with(" volumes=0.606ug air=4.695ug expanded=9.932ug tolerance=100.000ug fail")
  })
}

test "a certificate stays the same when the air and the rack change" {
  with_flawless_server(() => {
    place_customer_set()
    expect ask("AIR 20 900 50").starts_with("OK ")
    first = certificate_of("RUN {customer_plan}", 1)
    expect first.lines()[1]
      .ends_with(" volumes=1.379ug air=8.338ug expanded=17.936ug tolerance=250.000ug pass")
    expect ask("AIR 20 1013.25 50").starts_with("OK ")
    expect ask("REMOVE A") == "OK"
    place("2 A 500g 62.4cm3 tolerance=1ug")
    expect ask("CERTIFICATE 1") == first
  })
}

test "clients get the same certificate while others change the air and start a run" {
  with_server(speed: 100, () => {
    place_customer_set()
    first = certificate_of("RUN cycles=1 {customer_plan}", 1)
    expect first.starts_with("OK 3\n")
    replies = race(["CERTIFICATE 1", "AIR 30 900 80", "REPEAT 1 1", "CERTIFICATE 1"])
    expect replies[0] == first and replies[3] == first

    expect ask("CERTIFICATE 1") == first
    expect ask("CERTIFICATE 2") == "ERR no_result"
    expect ask("CANCEL 2") == "OK" and ask("WAIT 2") == "OK canceled"
    expect ask("CERTIFICATE 2") == "ERR no_result"
  })
}

test "a certificate is refused if a weight lacks an uncertainty" {
  with_flawless_server(() => {
    place_customer_set()
    expect ask("REMOVE K") == "OK" and ask("REMOVE C") == "OK"
    place("4 C 250g 31.3cm3 actual=250.000005g")
    place("1 K 1kg 46.5cm3 certified=1000.000042g u_volume=0.0005cm3")
    expect certificate_of("RUN {customer_plan}", 1) == "ERR no_uncertainty K C"
    expect ask("CERTIFICATE 1 air=10001").starts_with("ERR bad_argument ")
    expect ask("CERTIFICATE 2") == "ERR no_such_run"
  })
}

test "the standards' shifts add up, even if they pull opposite ways" {
  with_server(() => {
    place("1 T 1kg 125cm3 certified=1kg u_certified=15ug u_volume=0cm3")
    place("2 S 500g 62.5cm3 certified=500g u_certified=8ug u_volume=0cm3")
    place("3 X 500g 62.5cm3 u_volume=0cm3")
    expect certificate_of("RUN T:S+X T:S+X", 1).ends_with(
      " balance=0.081ug standards=23.003ug volumes=0.000ug air=0.000ug expanded=46.007ug measured"
    )
  })
}

test "a verdict turns on a nanogram of tolerance, for a heavy weight or a light one" {
  (actual, error) = each(("1.000020g", "20.003ug"), ("0.999980g", "-20.003ug"))
  with_flawless_server(() => expect_verdicts(actual, error, [
    ("22.004ug", "pass"),
    ("22.003ug", "undecided"),
    ("18.002ug", "undecided"),
    ("18.001ug", "fail"),
  ]))
}

test "a perfect weight passes only if its tolerance is three times its uncertainty" {
  with_flawless_server(() => expect_verdicts("1g", "0.000ug", [
    ("6.003ug", "pass"),
    ("6.002ug", "undecided"),
  ]))
}
