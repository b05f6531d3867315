import ./details { Details }
import ./fixtures { plan_of, steel }
import ./rack { Rack }
import ./units { gram }

test "the plan's weights that lack an uncertainty are named once each, in rack order" {
  var rack = Rack()
  rack.place(Weight { ..steel(9, "A", 1), certified: gram }, Details { certified_uncertainty: 0 })
  rack.place(Weight { ..steel(7, "B", 1), certified: gram }, Details { volume_uncertainty: 0 })
  rack.place(steel(5, "C", 1), Details { volume_uncertainty: 0 })
  rack.place(Weight { ..steel(3, "D", 1), certified: gram })
  rack.place(steel(2, "E", 1))
  rack.place(steel(1, "Unused", 1))
  register = rack.register.value
  plan = plan_of(rack, "A:B B:C C:E A+D:B+D")
  expect check(plan, register) fails Refusal.no_uncertainty(["E", "D", "B", "A"])
  expect check(plan_of(rack, "B:B"), register) fails Refusal.no_uncertainty(["B"])
}
