// Which comparisons the robot asks to repeat, and what REPEAT does.
import server/scenarios
import ../fixtures { subdivision }
import ../main { with_flawless_server, with_server }
import ./client { ask, lines_of, result_of }
import ./sets { expect_true_masses, place, place_exact, place_kilogram_set }

with scenarios

// Returns the numbers of the comparisons whose differences aren't the same in two results.
fn changed(before: Str, after: Str) -> List<Text> {
  earlier = lines_of(before, "COMPARISON")
  lines_of(after, "COMPARISON")
    .filter(words => not earlier.any(other => other[..4] == words[..4]))
    .map(words => copy words[1])
}

fn place_three_grams() { place_exact(standards: "S=1", unknowns: "A=1 B=1") }

test "a repeat measures what the robot asked for, and mends the masses" {
  with_server(() => {
    place_kilogram_set()
    spoiled = result_of("RUN dust=6:20ug {subdivision}", 1)
    mended = result_of("REPEAT 1", 2)
    expect changed(spoiled, mended) == ["6"]
    expect_true_masses(mended)
    expect ask("REPEAT 2") == "ERR nothing_to_repeat"
    expect ask("RESULT 1") == spoiled
  })
}

test "a client can choose what to repeat" {
  with_server(() => {
    place_kilogram_set()
    first = result_of("RUN {subdivision}", 1)
    expect ask("REPEAT 1 11") == "ERR no_such_comparison"
    expect changed(first, result_of("REPEAT 1 10 2 10", 2)) == ["2", "10"]
  })
}

test "two specks that put the blame on a sound comparison are still got rid of" {
  with_server(() => {
    place_kilogram_set()
    place("7 F 1kg 125cm3")
    expect result_of("RUN dust=1:9ug dust=2:9ug K:F K:F K:F", 1).ends_with("\nREPEAT 3")
    expect result_of("REPEAT 1", 2).ends_with("\nREPEAT 1 2 3")
    expect not result_of("REPEAT 2", 3).contains("REPEAT")
  })
}

test "a comparison that's off isn't passed on the word of suspects alone" {
  with_flawless_server(() => {
    place_three_grams()

    // 3, 4 and 5 contradict each other, and nothing else checks 1 or 2.
    report = result_of("RUN dust=2:30ug dust=3:10ug dust=4:30ug A:S B:A S:B B:S S:B", 1)
    expect report.ends_with("\nREPEAT 1 2 3 4 5")
  })
}

test "after a repeat too, the comparisons that are passed agree with each other" {
  with_flawless_server(() => {
    place_three_grams()
    dust =
      "dust=1:0.003ug dust=2:0.021ug dust=3:0.02ug dust=5:0.012ug dust=6:0.003ug dust=7:0.011ug"
    _ = result_of("RUN {dust} S:A A:S A:B B:S S:B S:A A:B S:B", 1)

    // 1, 2, 3 and 6 are off. Without them, 5 is nearly five standard deviations from 4 and 8.
    expect result_of("REPEAT 1 8", 2).ends_with("\nREPEAT 1 2 3 5 6")
  })
}

test "small specks that outvote a sound comparison are got rid of too" {
  with_server(() => {
    place_kilogram_set()
    place("7 F 1kg 125cm3")

    // Each of the seven is close to what the rest predict, so only the eighth is ever off.
    dust = List.filled_by(7, i => "dust={i + 1}:1.5ug").join(" ")
    expect result_of("RUN {dust}{" K:F".repeat(8)} K:K", 1).ends_with("\nREPEAT 8")
    expect result_of("REPEAT 1", 2).ends_with("\nREPEAT 1 2 3 4 5 6 7 8")
    expect not result_of("REPEAT 2", 3).contains("REPEAT")
  })
}

test "the older checks on each of the comparisons that are still off are asked for" {
  with_flawless_server(() => {
    place_three_grams()

    // The specks outvote 4 and 8, and no comparison checks both of those.
    dust = [1, 2, 3, 5, 6, 7].map(number => "dust={number}:0.02ug").join(" ")
    expect result_of("RUN {dust} A:S A:S A:S A:S B:S B:S B:S B:S", 1).ends_with("\nREPEAT 4 8")
    expect result_of("REPEAT 1", 2).ends_with("\nREPEAT 1 2 3 4 5 6 7 8")
    mended = result_of("REPEAT 2", 3)
    expect not mended.contains("REPEAT")
    expect lines_of(mended, "MASS").map(words => words[3])
      == ["correction=0.000ug", "correction=0.000ug"]
  })
}

test "older checks aren't asked for until all that's off has been measured again" {
  with_flawless_server(() => {
    place_three_grams()
    dust = "dust=1:0.02ug dust=2:0.02ug dust=3:0.02ug dust=5:1ug"
    expect result_of("RUN {dust} A:S A:S A:S A:S B:S B:S", 1).ends_with("\nREPEAT 4 5 6")
    expect result_of("REPEAT 1 4", 2).ends_with("\nREPEAT 4 5 6")
  })
}

test "a repeat is refused once any of the plan's weights has left the rack" {
  with_server(() => {
    place_kilogram_set()
    spoiled = result_of("RUN dust=6:20ug {subdivision}", 1)
    expect ask("REMOVE A") == "OK"
    place("2 A 500g 62.5cm3")
    expect ask("REPEAT 1") == "ERR weight_removed A"
    expect ask("RESULT 1") == spoiled
  })
}
