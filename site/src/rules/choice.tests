import ./bottle { Bottle }
import ./games

const blue = Mix { blue: 4000 }

test "a bottle is the ink until a pot or another bottle is picked" {
  workshop = games.with_bottle(Bottle { dyes: blue })
  var choice = Choice()
  choice.pick_pot(3)
  choice.pick_bottle_as_ink()
  choice.pick_bottle(0)
  choice.keep_up_with(workshop)
  expect choice.ink(workshop) == :bottle(0, blue)
  if each(true, false) { choice.pick_pot(3) } else { choice.pick_bottle(1) }
  expect choice.ink(workshop) == :pot(3, workshop.shelf[3])
}

test "a bottle that has lost its dye gives way to the last pot, even once it's filled again" {
  var workshop = games.with_bottle(Bottle { dyes: blue }), choice = Choice()
  choice.pick_pot(2)
  choice.pick_bottle_as_ink()
  workshop.rinse(0)
  choice.keep_up_with(workshop)
  _ = workshop.put_back()
  choice.keep_up_with(workshop)
  expect choice.ink(workshop) == :pot(2, workshop.shelf[2])
}
