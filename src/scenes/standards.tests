// Plans with several standards, which may disagree.
import server/scenarios
import ../main { with_flawless_server }
import ./client { ask, certificate_of, endings, lines_of, result_of }
import ./sets { place }

with scenarios

const pairs = "K:X K:X L:X L:X"

// Two standards and an unknown. Only L isn't exactly 1 kg.
fn place_two_standards(mass_of_l: Str = "1000.000002g", u_volume: Str = "0cm3") {
  standard = "1kg 125cm3 certified=1kg u_certified=6ug u_volume={u_volume}"
  place("1 K {standard}")
  place("2 L {standard} actual={mass_of_l}")
  place("3 X 1kg 125cm3 actual=1kg u_volume=0cm3 tolerance=500ug")
}

fn place_unequal_standards(mass_of_s: Str) {
  place("1 K 1kg 125cm3 certified=1kg u_certified=6ug u_volume=0cm3")
  place("2 S 500g 62.5cm3 certified=500g actual={mass_of_s} u_certified=4ug u_volume=0cm3")
  place("3 X 500g 62.5cm3 actual=500g u_volume=0cm3")
}

const result_of_pairs = """
  OK 7
  COMPARISON 1 K:X difference=0.000ug air=0.000ug residual=0.000ug detectable=0.012ug ok
  COMPARISON 2 K:X difference=0.000ug air=0.000ug residual=0.000ug detectable=0.012ug ok
  COMPARISON 3 L:X difference=2.000ug air=0.000ug residual=0.000ug detectable=0.012ug ok
  COMPARISON 4 L:X difference=2.000ug air=0.000ug residual=0.000ug detectable=0.012ug ok
  MASS X 999.999999000g correction=-1.000ug uncertainty=0.001ug
  STANDARD K offset=-2.000ug
  STANDARD L offset=2.000ug
  """

test "two standards that agree within their uncertainties give a certificate" {
  with_flawless_server(() => {
    place_two_standards()
    expect result_of("RUN {pairs}", 1) == result_of_pairs
    expect ask("CERTIFICATE 1")
      == "OK 1\nCONVENTIONAL X 999.999999000g error=-1.000ug balance=0.001ug standards=6.001ug "
        + "volumes=0.000ug air=0.000ug expanded=12.003ug tolerance=500.000ug pass"
  })
}

test "dust moves the offsets, which are listed before the request to repeat" {
  with_flawless_server(() => {
    place_two_standards()
    expect result_of("RUN dust=3:20ug {pairs}", 1).ends_with(
      " provisional\nSTANDARD K offset=-12.000ug\nSTANDARD L offset=12.000ug\nREPEAT 3 4"
    )
    expect result_of("REPEAT 1", 2) == result_of_pairs
  })
}

test "a second standard gives offsets, but doesn't vouch for a comparison" {
  with_flawless_server(() => {
    place_two_standards()
    report = result_of("RUN K:X L:X", 1)
    expect endings(report) == ["unchecked", "unchecked"]
    expect report.ends_with("\nSTANDARD K offset=-2.000ug\nSTANDARD L offset=2.000ug")
    expect ask("CERTIFICATE 1").ends_with(" unverified")
    expect not result_of("RUN K:X K:X", 2).contains("STANDARD")
  })
}

test "two standards may be four deviations apart, and no more" {
  with_flawless_server(() => {
    place_two_standards("1000.0000339g")
    certificate = certificate_of("RUN {pairs}", 1)
    expect certificate.contains(" error=-16.953ug ") and certificate.ends_with(" pass")
  })
}

test "standards that disagree ask for no repeat, and get no certificate while they do" {
  with_flawless_server(() => {
    place_two_standards("1000.000034g")
    expect not result_of("RUN {pairs}", 1).contains("REPEAT")
    expect ask("CERTIFICATE 1") == "ERR standards_disagree K L"
    expect ask("AMEND L u_certified=7ug") == "OK"
    certificate = ask("CERTIFICATE 1")
    expect certificate.contains(" error=-17.003ug balance=0.001ug standards=6.501ug ")
    expect certificate.ends_with(" pass")
  })
}

test "of three standards, the odd one is named, after any other refusal" {
  with_flawless_server(() => {
    place_two_standards("1kg")
    place("4 M 1kg 125cm3 certified=1kg actual=1000.000040g u_volume=0cm3")
    expect certificate_of("RUN dust=1:1ug {pairs} M:X M:X", 1) == "ERR provisional"
    expect lines_of(result_of("RUN {pairs} M:X M:X", 2), "STANDARD")
        .map(words => words[1..].join(" "))
      == ["K offset=-20.000ug", "L offset=-20.000ug", "M offset=40.000ug"]
    expect ask("CERTIFICATE 2") == "ERR no_uncertainty M"
    expect ask("AMEND M u_certified=6ug") == "OK"
    expect ask("CERTIFICATE 2") == "ERR standards_disagree M"
  })
}

test "neither uncertain volumes nor uncertain air widen the limit on an offset" {
  with_flawless_server(() => {
    place_two_standards("1000.000034g", u_volume: "0.01cm3")
    _ = result_of("RUN {pairs}", 1)
    expect ask("CERTIFICATE 1 air=10000") == "ERR standards_disagree K L"
  })
}

test "dust on an unchecked comparison can make good standards disagree, until it's repeated" {
  with_flawless_server(() => {
    place_two_standards("1kg", u_volume: "0.01cm3")
    expect result_of("RUN dust=2:40ug K:X L:X", 1)
      .ends_with("\nSTANDARD K offset=-40.000ug\nSTANDARD L offset=40.000ug")
    expect ask("CERTIFICATE 1") == "ERR standards_disagree K L"
    expect ask("REPEAT 1") == "ERR nothing_to_repeat"

    expect result_of("REPEAT 1 2", 2)
      .ends_with("\nSTANDARD K offset=0.000ug\nSTANDARD L offset=0.000ug")
    expect ask("CERTIFICATE 2")
      == "OK 1\nCONVENTIONAL X 1000.000000000g error=0.000ug balance=0.001ug standards=6.001ug "
        + "volumes=8.482ug air=0.000ug expanded=20.781ug tolerance=500.000ug unverified"
  })
}

test "standards of different sizes have offsets of different sizes, up to the limit" {
  with_flawless_server(() => {
    place_unequal_standards("500.000020g")
    expect result_of("RUN K:S+X K:S+X S:X S:X", 1)
      .ends_with("\nSTANDARD K offset=-40.000ug\nSTANDARD S offset=20.000ug")
    certificate = ask("CERTIFICATE 1")
    expect certificate.contains(" error=0.000ug ") and certificate.contains(" standards=3.000ug ")
    expect certificate.ends_with(" expanded=6.001ug measured")
  })
}

test "standards of different sizes both disagree once one is a nanogram too heavy" {
  with_flawless_server(() => {
    place_unequal_standards("500.000020001g")
    expect result_of("RUN K:S+X K:S+X S:X S:X", 1)
      .ends_with("\nSTANDARD K offset=-40.002ug\nSTANDARD S offset=20.001ug")
    expect ask("CERTIFICATE 1") == "ERR standards_disagree K S"
  })
}
