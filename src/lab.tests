import ./balance { Flaws }
import ./fixtures { kilogram_set, plan_of, steel }
import ./replies
import ./units { gram }

// What clients and the driver can do. A cancel names a run by how many have started since.
type Action = start | cancel(age: u8) | fault | steps(u8) | finish

// What the rules say about a run, in the words of WAIT and STATUS.
type Expected = running | ending(Text) | ended(Text)

fn filled_lab() -> Lab {
  var lab = Lab { robot: Robot(Balance(Flaws { drift_per_minute: 0, noise: 0 }, 1)) }
  for _, weight in kilogram_set().weights { lab.place(weight.value, none) }

  lab
}

fn ending_of(run: Run) -> Text? {
  match try run.outcome {
    :measured(_) => "done"
    :canceled => "canceled"
    :fault => "fault"
    :out_of_range(_) => "out_of_range"
  }
}

test "runs start, stop and end as a plain list of them says" (actions: List<Action>) {
  var lab = filled_lab(), tx = Tx.for_test(), model = List<Expected>()
  plan = Frozen.of(plan_of(lab.robot.rack, "K:A+B+C+D A:B+C+D B:C B:D+E D:E"))
  for action in actions.first_items(40) {
    is_busy = model.last() is some(:running | :ending(_))
    latest = model.size - 1
    match action {
      :start => if is_busy {
        expect lab.start(edit tx, Run(plan, 1, Map())) fails Refusal.busy
      } else {
        model.push(:running)
        expect lab.start(edit tx, Run(plan, 1, Map())) == model.size
      }
      :cancel(age) => {
        id = model.size - age % 3
        match model.get(id - 1) {
          none => expect lab.cancel(id) fails Refusal.no_such_run
          some(:ended(_)) => expect lab.cancel(id) fails Refusal.not_running
          some(:ending(_)) => lab.cancel(id)
          some(:running) => {
            lab.cancel(id)
            model[latest] = :ending("canceled")
          }
        }
      }
      :fault => {
        lab.stop(:fault)
        if model.last() is some(:running) { model[latest] = :ending("fault") }
      }
      :steps(_) | :finish => if is_busy {
        for _ in 0..(if action is :steps(count) { Int(count) } else { 1_000 }) {
          was_clear = lab.robot.rack.pan.is_empty()
          if lab.step(edit tx) is none {
            :ending(word) = model[latest] else panic("a run can't end unannounced")
            expect was_clear
            model[latest] = :ended(word)
            break
          }

          has_measured_all = lab.robot.job?.differences.size == 5
          if model[latest] is :running and has_measured_all { model[latest] = :ending("done") }
        }

        expect action is :steps(_) or model[latest] is :ended(_)
      }
    }

    for index, expected in model {
      word: Text? = if expected is :ended(how) { how } else { none }
      expect ending_of(lab.run(index + 1)) == word
      expect lab.is_running(index + 1) == (word is none)
    }

    expect lab.robot.rack.weights == kilogram_set().weights
  }
}

// ## Amendments, against a lab that was given the right details from the start

type Slot = Int where 0 <= it < 3

// A twin is placed with the details that are given. A run compares the standard with one weight.
type Event =
  | amend(Slot, Details)
  | twin(Slot, Details)
  | run(Slot)
  | certify(age: u8)
  | amend_removed(age: u8, Slot, Details)

// A run's weights are indexes into a list of all that were ever placed. By slot, `amended` has
// the details of any that were amended for this run alone.
data Measured {
  slot: Slot,
  weights: List<Int>,
  amended: Map<Int, Details> = Map(),
  certified_with: List<Details>? = none,
}

fn Measured.details(self, placed: [Details]) -> List<Details> {
  @certified_with else List.filled_by(3, slot => @amended.get(slot) else placed[@weights[slot]])
}

fn apply(edit details: Details, amendment: Details) {
  if amendment.certified_uncertainty is some(new) { details.certified_uncertainty = new }
  if amendment.volume_uncertainty is some(new) { details.volume_uncertainty = new }
  if amendment.tolerance is some(new) { details.tolerance = new }
}

const names: List<Text> = ["S", "A", "B"]

// Drops the detail that this slot's kind of weight can't have.
fn suited(slot: Int, details: Details) -> Details {
  if slot == 0 {
    Details { ..details, tolerance: none }
  } else {
    Details { ..details, certified_uncertainty: none }
  }
}

fn Lab.place_gram(edit self, slot: Int, details: Details) {
  certified: Mass? = if slot == 0 { gram } else { none }
  @place(Weight { ..steel(slot + 1, names[slot], 1), certified }, gram + 50 * slot, details)
}

fn lab_of_grams(details: [Details]) -> Lab {
  var lab = Lab { robot: Robot(Balance(Flaws { drift_per_minute: 0, noise: 0 }, 1)) }
  for slot, each in details { lab.place_gram(slot, each) }

  lab
}

fn Lab.measure(edit self, slot: Slot) {
  var tx = Tx.for_test()
  plan = plan_of(@robot.rack, "S:{names[slot]} S:{names[slot]}")
  _ = @start(edit tx, Run(Frozen.of(plan), 1, Map()))
  while @step(edit tx) is not none {}
}

fn Lab.certificate_reply(edit self, id: Int) -> Text {
  {
    draft = @run(id).draft(0)
    replies.certificate_listing(@certify(id, draft, 200))
  } catch Refusal(refusal) {
    "ERR {refusal.explain()}"
  }
}

test "a certificate is as if its weights had been placed as they stood when it was first given" (
  events: List<Event>,
) {
  var placed = List.filled(3, Details {}), in_rack: List<Int> = [0, 1, 2]
  var lab = lab_of_grams(placed), model = List<Measured>()
  for event in [Event.run(1)] + events.first_items(30) {
    match event {
      :amend(slot, drawn) => {
        amendment = suited(slot, drawn)
        not_reached = lab.amend(names[slot], amendment)
        apply(edit placed[in_rack[slot]], amendment)
        expect not_reached == List.filled_by(model.size, i => i + 1).filter(id => {
          measured = model[id - 1]
          (slot == 0 or slot == measured.slot)
            and measured.weights[slot] == in_rack[slot]
            and measured.certified_with is some(used)
            and used[slot] != placed[in_rack[slot]]
        })
      }
      :amend_removed(age, slot, drawn) => {
        (id, name, amendment) = (model.size - age % model.size, names[slot], suited(slot, drawn))
        edit measured = model[id - 1]
        if (slot != 0 and slot != measured.slot) or measured.weights[slot] == in_rack[slot] {
          expect lab.amend_removed(id, name, amendment) fails Refusal.no_such_weight(_)
        } else if measured.certified_with is not none {
          expect lab.amend_removed(id, name, amendment) fails Refusal.final
        } else {
          lab.amend_removed(id, name, amendment)
          var details = copy measured.details(placed)[slot]
          apply(edit details, amendment)
          measured.amended[slot] = details
        }
      }
      :twin(slot, drawn) => {
        lab.remove(names[slot])
        lab.place_gram(slot, suited(slot, drawn))
        in_rack[slot] = placed.size
        placed.push(suited(slot, drawn))
      }
      :run(slot) => {
        lab.measure(slot)
        model.push(Measured { slot, weights: in_rack })
      }
      :certify(age) => {
        id = model.size - age % model.size
        edit measured = model[id - 1]
        details = measured.details(placed)
        var fresh = lab_of_grams(details)
        fresh.measure(measured.slot)
        reply = lab.certificate_reply(id)
        expect reply == fresh.certificate_reply(1)
        if reply.starts_with("OK ") { measured.certified_with = copy details }
      }
    }
  }
}

test "a run's details are kept as long as the run is" {
  var lab = lab_of_grams([Details {}])
  for _ in 0..101 { lab.measure(0) }

  expect lab.amend("S", Details { certified_uncertainty: 0, volume_uncertainty: 0 }) == []
  expect not lab.kept.has(1)
  expect lab.certificate_reply(2) == "OK 0"

  for id in [101, 10, 9] { _ = lab.certificate_reply(id) }
  expect lab.amend("S", Details { volume_uncertainty: 1 }) == [2, 9, 10, 101]
}

test "of two drafts that straddle an amendment, either gives the amended certificate" {
  complete = Details { certified_uncertainty: 0, volume_uncertainty: 0 }
  var lab = lab_of_grams([complete, suited(1, complete)])
  lab.measure(1)
  before = lab.run(1).draft(0)
  expect lab.amend("A", Details { tolerance: gram }) == []
  after = lab.run(1).draft(0)

  (first, second) = each((before, after), (after, before))
  given = lab.certify(1, first, 200)
  expect given[0].verdict is :pass and lab.certify(1, second, 200) == given
}
