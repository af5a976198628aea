import ./samples { kit_with }

expect Kit {}.speed() == 20
expect not Kit { has_otter: true, hook: :bamboo }.has_helpers()
expect kit_with([:crab]).has_helpers()

test "a hook speeds up the player and every helper" {
  kit = kit_with([:shrimp, :shrimp, :crab])
  expect kit.speed() == 20 + 10 + 10 + 40
  expect Kit { ..kit, hook: :bamboo }.speed() == 120
}

test "the reef's speed is for everyone, and its helper speed only for helpers" {
  kit = Kit { ..kit_with([:crab]), bonuses: Bonuses { speed: 50, helper_speed: 100 } }
  expect kit.speed() == 30 + 120
}

test "each helper asks a third more than the last of its kind" {
  kit = kit_with([:shrimp, :shrimp])
  expect kit.price(:helper(:shrimp)) == 19
  expect kit.price(:helper(:crab)) == 150
}

test "a bargain lowers only its own prices, and never to nothing" {
  kit = Kit { bonuses: Bonuses { tool_bargain: 50 } }
  expect kit.price(:next_hook) == 20 and kit.price(:next_fiber) == 667
  expect kit.price(:helper(:shrimp)) == 10 and kit.price(:otter) == 100
  expect Kit { bonuses: Bonuses { helper_bargain: 9999 } }.price(:helper(:shrimp)) == 1
}

test "the shop runs out of each thing in the end" {
  (item, stock) =
    each((Item.next_hook, 6), (Item.next_fiber, 4), (Item.helper(:octopus), 40), (Item.otter, 1))
  var kit = Kit { bonuses: Bonuses { top_shelf: 5 } }
  for _ in 0..stock { kit.add(item) }
  expect kit.price(item) is none
}

test "nothing is for sale until its shelf is open" {
  expect Kit {}.price(:helper(:seahorse)) is none and Kit {}.shelf(:helper(:seahorse)) == 1
  expect Kit { hook: :shell }.price(:next_hook) is none
  expect Kit { hook: :shell, bonuses: Bonuses { top_shelf: 1 } }.price(:next_hook) == 12_000
}
