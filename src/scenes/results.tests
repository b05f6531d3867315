// What RESULT says of the comparisons and the masses.
import server/scenarios
import ../fixtures { subdivision }
import ../main { with_flawless_server, with_server }
import ./client { ask, endings, lines_of, result_of }
import ./sets { expect_true_masses, place, place_exact, place_kilogram_set }

with scenarios

// Carries the kilogram K down to the 1 g check standard S.
const descent = "K:A+B+C+D A:B+C+D B:C B:D+E D:E D:F+G+H+I F:G+H+I G:H G:I+J I:J "
  + "I:L+M+N+O L:M+N+O M:N M:O+S O:S"

fn place_descent_set() {
  place_exact(
    standards: "K=1000 S=1",
    unknowns: "A=500 B=200 C=200 D=100 E=100 F=50 G=20 H=20 I=10 J=10 L=5 M=2 N=2 O=1",
  )
}

// Builds up from the 1 g standard S to 8 g in two ways, and compares the two results.
const ascents = "E:Z S:T A:S B:S+A C:A+B D:B+C E:C+D U:T V:T+U W:U+V Y:V+W Z:W+Y"

fn place_ascent_set() {
  place_exact(standards: "S=1", unknowns: "A=1 B=2 C=3 D=5 E=8 T=1 U=1 V=2 W=3 Y=5 Z=8")
}

// How the lines of the ascents end, if they have these verdicts.
fn ascent_endings(verdict: fn(Int) -> Text) -> List<Text> {
  detectable =
    "0.097 0.013 0.020 0.033 0.049 0.097 0.097 0.020 0.033 0.049 0.097 0.097".words().list()
  List.filled_by(detectable.size, i => "detectable={detectable[i]}ug {verdict(i + 1)}")
}

fn weak_at_the_top(number: Int) -> Text {
  if number is 1 | 6 | 7 | 11 | 12 { "weak" } else { "ok" }
}

// ## Results

test "a run finds the weights' true masses" {
  with_server(() => {
    place_kilogram_set()
    expect ask("RUN {subdivision}") == "OK 1"
    expect ask("WAIT 1") == "OK done"
    report = ask("RESULT 1")
    expect report.starts_with("OK 15\n") and lines_of(report, "COMPARISON").size == 10
    expect_true_masses(report)
    expect not report.contains("provisional")
  })
}

test "the robot asks to repeat a comparison that dust has spoiled" {
  with_server(() => {
    place_kilogram_set()
    expect ask("RUN dust=6:20ug {subdivision}") == "OK 1"
    expect ask("WAIT 1") == "OK done"
    report = ask("RESULT 1")
    expect report.starts_with("OK 16\n") and report.ends_with("\nREPEAT 6")
    expect lines_of(report, "COMPARISON").map(words => words[7]).join(" ")
      == "ok ok ok ok ok repeat ok ok ok ok"
    expect report.count(" provisional\n") == 5
  })
}

test "a result shows each difference, and what the air added to it" {
  with_flawless_server(() => {
    place("1 S 1g 0.125cm3 certified=1.000002g")
    place("2 X 1g 0.375cm3 actual=0.999990g")
    expect ask("RUN S:X X:S") == "OK 1"
    expect ask("WAIT 1") == "OK done"
    expect ask("RESULT 1") == """
      OK 3
      COMPARISON 1 S:X difference=12.000ug air=-299.823ug residual=0.000ug detectable=0.012ug ok
      COMPARISON 2 X:S difference=-12.000ug air=299.823ug residual=0.000ug detectable=0.012ug ok
      MASS X 0.999990000g correction=-10.000ug uncertainty=0.001ug
      """
  })
}

test "a residual is a difference less the best fit to the comparisons alone" {
  with_flawless_server(() => {
    place("1 S 1g 0.125cm3 certified=1g")
    place("2 X 1g 0.125cm3 actual=1g")
    expect result_of("RUN dust=2:8ug X:S X:S X:S X:S", 1) == """
      OK 6
      COMPARISON 1 X:S difference=0.000ug air=0.000ug residual=-2.000ug detectable=0.010ug ok
      COMPARISON 2 X:S difference=8.000ug air=0.000ug residual=6.000ug detectable=0.010ug repeat
      COMPARISON 3 X:S difference=0.000ug air=0.000ug residual=-2.000ug detectable=0.010ug ok
      COMPARISON 4 X:S difference=0.000ug air=0.000ug residual=-2.000ug detectable=0.010ug ok
      MASS X 1.000002000g correction=2.000ug uncertainty=0.001ug provisional
      REPEAT 2
      """
  })
}

test "a run is judged by the balance's noise and its own number of cycles" {
  with_server(noise: "8", () => {
    place("1 S 1g 0.125cm3 certified=1g")
    place("2 X 1g 0.125cm3")

    // The speck is one standard deviation of a single cycle, and eight of the mean of 64.
    rough = result_of("RUN cycles=1 dust=1:8ug S:S S:X", 1)
    expect rough.ends_with(" uncertainty=8.000ug")
    fine = result_of("RUN cycles=64 dust=1:8ug S:S S:X", 2)
    expect fine.ends_with(" uncertainty=1.000ug provisional\nREPEAT 1")
    expect result_of("REPEAT 2", 3).ends_with(" uncertainty=1.000ug")
  })
}

test "of several cycles= options, the last counts" {
  (first, last, detectable, uncertainty) = each((1, 4, "0.566", "0.070"), (4, 1, "1.132", "0.141"))
  with_server(() => {
    place_exact(standards: "S=1", unknowns: "X=1")
    report = result_of("RUN cycles={first} S:X S:X cycles={last}", 1)
    expect endings(report) == List<Text>.filled(2, "detectable={detectable}ug ok")
    expect report.ends_with(" uncertainty={uncertainty}ug")
  })
}

test "the masses are the same if the weather changes throughout the run" {
  with_server(speed: 1000, () => {
    place_kilogram_set()
    expect ask("AIR") == "OK temperature=20 pressure=1013.25 humidity=50 density=1.19929"
    expect ask("RUN {subdivision}") == "OK 1"
    while ask("STATUS") != "OK idle" {
      expect ask("AIR 30 900 80") == "OK temperature=30 pressure=900 humidity=80 density=1.01977"
      expect ask("AIR 10 1100 0").starts_with("OK ")
    }

    expect_true_masses(ask("RESULT 1"))
  })
}

test "only a run that's done has a result" {
  with_server(speed: 1, () => {
    place_kilogram_set()
    expect ask("RESULT 1") == "ERR no_such_run"
    expect ask("RUN K:K") == "OK 1"
    expect ask("RESULT 1") == "ERR no_result"
    expect ask("CANCEL 1") == "OK"
    expect ask("WAIT 1") == "OK canceled"
    expect ask("RESULT 1") == "ERR no_result"
    expect ask("REPEAT 1 1") == "ERR no_result"
  })
}

// ## How well a comparison is checked

test "a comparison that only a second standard could check is unchecked" {
  dust = each("100ug", "1mg")
  with_server(() => {
    place_descent_set()
    report = result_of("RUN cycles=4 dust=1:{dust} {descent}", 1)
    expect endings(report) == List<Text>.filled(15, "unchecked")
    expect not report.contains("provisional") and not report.contains("REPEAT")
  })
}

test "measuring an unchecked comparison twice finds the dust on it" {
  with_server(() => {
    place_descent_set()
    report = result_of("RUN cycles=4 dust=1:100ug K:A+B+C+D {descent}", 1)
    expect endings(report)[..3]
      == ["detectable=0.566ug repeat", "detectable=0.566ug repeat", "unchecked"]
    expect report.ends_with("\nREPEAT 1 2")
  })
}

test "a comparison that's barely checked is weak, which is only a warning" {
  with_flawless_server(() => {
    place_ascent_set()
    report = result_of("RUN dust=1:0.05ug {ascents}", 1)
    expect endings(report) == ascent_endings(weak_at_the_top)
    expect not report.contains("provisional") and not report.contains("REPEAT")
    expect ask("REPEAT 1") == "ERR nothing_to_repeat"
  })
}

test "measuring a weak comparison twice finds the dust on it" {
  with_flawless_server(() => {
    place_ascent_set()
    report = result_of("RUN dust=1:0.05ug E:Z {ascents}", 1)
    expect endings(report)[..2] == ["detectable=0.012ug repeat", "detectable=0.012ug repeat"]
    expect endings(report)[6] == "detectable=0.097ug weak"
    expect report.ends_with("\nREPEAT 1 2")
  })
}

test "neither dust nor a repeat changes what's detectable" {
  with_flawless_server(() => {
    place_ascent_set()
    expect endings(result_of("RUN dust=1:1mg {ascents}", 1)) == ascent_endings(_ => "repeat")
    expect endings(result_of("REPEAT 1", 2)) == ascent_endings(weak_at_the_top)
  })
}

test "what's detectable depends on the balance's noise" {
  (noise, ending) = each(("0.2", "detectable=0.654ug ok"), ("0", "detectable=0.012ug ok"))
  with_server(noise: noise, () => {
    place_exact(standards: "S=1", unknowns: "O=1")
    expect endings(result_of("RUN O:S O:S", 1)) == [ending, ending]
  })
}

test "a comparison that nothing checks has no detectable error" {
  with_server(() => {
    place_exact(standards: "S=1", unknowns: "O=1")
    expect result_of("RUN O:S", 1).lines()[1].ends_with(" residual=0.000ug unchecked")
  })
}
