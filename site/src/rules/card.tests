import ./fixtures { bottled_card, developer, plain_card }

test "a tank's rolls count only against the bottles on its card" {
  expect bottled_card(1, rolls: 3).rolls_for(developer) == 3
  expect bottled_card(1, rolls: 3).rolls_for(BottleId { bath: :develop, serial: 9 }) == 0
  expect plain_card(1, rolls: 3).rolls_for(developer) == 0
}

test "a member with two rolls in a tank is named once" {
  var shared = plain_card(1, rolls: 3)
  shared.rolls[1].member = "Ben"
  expect shared.owners() == "Ada & Ben"
}
