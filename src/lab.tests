import ./balance { Flaws }
import ./fixtures { kilogram_set, plan_of }

// What clients and the driver can do. A cancel names a run by how many have started since.
type Action = start | cancel(age: u8) | fault | steps(u8) | finish

// What the rules say about a run, in the words of WAIT and STATUS.
type Expected = running | ending(Text) | ended(Text)

fn filled_lab() -> Lab {
  var lab = Lab { robot: Robot(Balance(Flaws { drift_per_minute: 0, noise: 0 }, 1)) }
  for _, weight in kilogram_set().weights { lab.place(weight.value, none) }

  lab
}

fn ending_of(run: Run) -> Text? {
  match try run.outcome {
    :measured(_) => "done"
    :canceled => "canceled"
    :fault => "fault"
    :out_of_range(_) => "out_of_range"
  }
}

test "runs start, stop and end as a plain list of them says" (actions: List<Action>) {
  var lab = filled_lab(), tx = Tx.for_test(), model = List<Expected>()
  plan = Frozen.of(plan_of(lab.robot.rack, "K:A+B+C+D A:B+C+D B:C B:D+E D:E"))
  for action in actions.first_items(40) {
    is_busy = model.last() is some(:running | :ending(_))
    latest = model.size - 1
    match action {
      :start => if is_busy {
        expect lab.start(edit tx, Run(plan, 1, Map())) fails Refusal.busy
      } else {
        model.push(:running)
        expect lab.start(edit tx, Run(plan, 1, Map())) == model.size
      }
      :cancel(age) => {
        id = model.size - age % 3
        match model.get(id - 1) {
          none => expect lab.cancel(id) fails Refusal.no_such_run
          some(:ended(_)) => expect lab.cancel(id) fails Refusal.not_running
          some(:ending(_)) => lab.cancel(id)
          some(:running) => {
            lab.cancel(id)
            model[latest] = :ending("canceled")
          }
        }
      }
      :fault => {
        lab.stop(:fault)
        if model.last() is some(:running) { model[latest] = :ending("fault") }
      }
      :steps(_) | :finish => if is_busy {
        for _ in 0..(if action is :steps(count) { Int(count) } else { 1_000 }) {
          was_clear = lab.robot.rack.pan.is_empty()
          if lab.step(edit tx) is none {
            :ending(word) = model[latest] else panic("a run can't end unannounced")
            expect was_clear
            model[latest] = :ended(word)
            break
          }

          has_measured_all = lab.robot.job?.differences.size == 5
          if model[latest] is :running and has_measured_all { model[latest] = :ending("done") }
        }

        expect action is :steps(_) or model[latest] is :ended(_)
      }
    }

    for index, expected in model {
      word: Text? = if expected is :ended(how) { how } else { none }
      expect ending_of(lab.run(index + 1)) == word
      expect lab.is_running(index + 1) == (word is none)
    }

    expect lab.robot.rack.weights == kilogram_set().weights
  }
}
