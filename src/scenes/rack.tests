// PLACE, REMOVE and RACK.
import server/scenarios { becomes_true }
import ../main { with_server }
import ./client { ask, ask_on, race }
import ./sets { place_customer_set }

with scenarios

test "the rack lists its weights by position, to any client" {
  with_server(() => {
    expect ask("RACK") == "OK 0"
    expect ask("PLACE 64 A 500mg 0.0625cm3") == "OK"
    expect ask("PLACE 1 K 1kg 46.5cm3 certified=1000.000042g") == "OK"
    expect ask_on("other", "RACK") == """
      OK 2
      WEIGHT 1 K 1000g 46.5cm3 certified=1000.000042g
      WEIGHT 64 A 0.5g 0.0625cm3
      """
  })
}

test "the rack shows uncertainties and tolerances in one order, however they were given" {
  with_server(speed: 1, () => {
    place_customer_set()
    expect ask("PLACE 5 S 1g 0.125cm3 u_volume=0cm3 u_certified=0ug certified=1g") == "OK"
    expect ask("RACK") == """
      OK 5
      WEIGHT 1 K 1000g 46.5cm3 certified=1000.000042g u_certified=0.000006g u_volume=0.0005cm3
      WEIGHT 2 A 500g 62.4cm3 u_volume=0.01cm3 tolerance=0.00025g
      WEIGHT 3 B 250g 31.2cm3 u_volume=0.01cm3 tolerance=0.0001g
      WEIGHT 4 C 250g 31.3cm3 u_volume=0.01cm3
      WEIGHT 5 S 1g 0.125cm3 certified=1g u_certified=0g u_volume=0cm3
      """
    expect ask("RUN K:K") == "OK 1"
    expect becomes_true(1m, () => ask("RACK").contains(" u_volume=0.0005cm3 on_pan\n"))
  })
}

test "a position and a name are each used once" {
  with_server(() => {
    expect ask("PLACE 1 A 1g 0.125cm3") == "OK"
    expect ask("PLACE 1 B 1g 0.125cm3") == "ERR position_taken"
    expect ask("PLACE 2 A 1g 0.125cm3") == "ERR name_taken"
    expect ask("RACK") == "OK 1\nWEIGHT 1 A 1g 0.125cm3"
  })
}

test "a name has up to 32 characters, and its case counts" {
  with_server(() => {
    expect ask("PLACE 1 {"n".repeat(33)} 1g 0.125cm3").starts_with("ERR bad_argument expected ")
    expect ask("PLACE 1 {"n".repeat(32)} 1g 0.125cm3") == "OK"
    expect ask("PLACE 2 a_1-B.2 1g 0.125cm3") == "OK"
    expect ask("PLACE 3 A_1-B.2 1g 0.125cm3") == "OK"
    expect ask("RACK").ends_with("\nWEIGHT 2 a_1-B.2 1g 0.125cm3\nWEIGHT 3 A_1-B.2 1g 0.125cm3")
  })
}

test "removing a weight frees its position and its name" {
  with_server(() => {
    expect ask("PLACE 1 A 1g 0.125cm3") == "OK"
    expect ask("REMOVE A") == "OK"
    expect ask("REMOVE A") == "ERR no_such_weight A"
    expect ask("PLACE 1 A 2g 0.25cm3") == "OK"
    expect ask("RACK") == "OK 1\nWEIGHT 1 A 2g 0.25cm3"
  })
}

test "of clients that want one position at once, one gets it" {
  with_server(() => {
    replies = race(List.filled_by(3, i => "PLACE 1 W{i} 1g 0.125cm3"))
    expect replies.sorted() == ["ERR position_taken", "ERR position_taken", "OK"]
  })
}
