import ./balance { Balance, Flaws }
import ./fixtures { kilogram_set, plan_of, subdivision }
import ./runs { Run }

// No client can see this, since one that's waiting is only told that the server is shutting down.
test "a shutdown records its run as canceled, with the weights back"
    with Shared = lab.new(Balance(Flaws { drift_per_minute: 0, noise: 0 }, 1)) {
  shared_state.change(Shared, (lab, tx) => {
    for _, weight in kilogram_set().weights { lab.place(weight.value, none) }

    _ = lab.start(edit tx, Run(Frozen.of(plan_of(lab.robot.rack, subdivision)), 1, Map()))
  })

  tasks.cancel_when(
    () => drive(1),
    () => {
      _ = tasks.sleep(20s)
      expect shared_state.read(Shared, lab => lab.robot.rack.pan.size) == 1
    },
  )

  expect shared_state.read(Shared, lab => lab.run(1).outcome == some(:canceled))
  expect shared_state.read(Shared, lab => lab.robot.rack == kilogram_set())
}
