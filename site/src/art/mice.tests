import ../life/haunts
import ../life/helpers { in_library }
import ../life/luck { Luck }
import ../life/portrait { mouse_near }
import ../looking { trade_by_hue }
import ../rules/trades { Good }

table good_in(load: Load) -> Good? {
  :clean_plate or :dinner or :dirty_plate => :plate
  :sheet or :dirty_sheet                  => :sheet
  :coal or :cinder                        => :coal
  :soot                                   => :soot
  :nothing or :sun_hat                    => none
}

test "each mouse is drawn where it is, holding what the rules say that it holds" {
  var world = World(1)
  world.run_for(80)
  if each(false, true) {
    world.obey(:soot(in_library))
    world.run_for(20)
    world.obey(:vacation(:cooking))
    expect world.household.servants.any(servant => servant.carries(:soot))
    expect world.household.servants.any(
      servant => servant.is_on_vacation and servant.carries(:plate)
    )
  }

  for k, servant in world.household.servants {
    sprite = sprite_of(world, k, 0, none)
    expect sprite.at == world.mice[k].walker.at
    expect good_in(sprite.load) == Good.all.first_where(good => servant.carries(good))
  }
}

test "a load is changed by its stop at the bench" {
  var world = World(1)
  world.run_for(80)
  for k, servant in world.household.servants {
    job = servant.job else continue
    is_at_last_stop = world.mice[k].walker.stops_ahead().is_empty()
    load = load_of(job, world.mice[k])
    if is_at_last_stop and job.stage == :returning { expect load is :clean_plate | :sheet | :coal }
    if is_at_last_stop and job.stage == :delivering { expect load is :dinner | :sheet | :coal }
  }

  loads = sprites(world, 0, none).map(sprite => sprite.load)
  expect [Load.dirty_plate, :dirty_sheet, :cinder].all(dirty => loads.has(dirty))
}

// What the shader paints low on a mouse's apron, at noon.
fn apron_of(sprite: Sprite) -> Trade? {
  at = sprite.at + vec2(-1.3 * sprite.facing, -2.2) * sprite.size()
  color = sprite.color_at(at, Look(72, 0.1))
  trade_by_hue(color.r, color.g, color.b)
}

test "a specialist's apron has the color of the trade that it's keenest on, and a novice's has none" {
  var world = World(1), seen = Set<Trade>(), novices = 0
  world.run_for(100)
  for k, servant in world.household.servants {
    apron = apron_of(sprite_of(world, k, 0, none))
    [best, second, ..] = Trade.all.sorted_by(trade => servant.tolerance(trade)) else never
    level = servant.tolerance(best)

    // An apron is half a second behind at most, in which two tolerances can close by 95.
    if level <= 3200 and servant.tolerance(second) > level + 95 {
      expect apron == best
      seen.add(best)
    } else if level > 5500 {
      expect apron is none
      novices += 1
    }
  }

  expect seen.size == 6 and novices > 500
}

test "picking out a trade fades everyone but its specialists" {
  var world = World(1)
  world.run_for(100)
  expect sprites(world, 0, none).all(sprite => sprite.opacity == 1)
  for trade in Trade.all {
    bright = sprites(world, 0, trade).filter(sprite => sprite.opacity > 0.1)
    expect bright.size == world.mice.count(body => body.is_specialist and body.trade == trade)
    expect bright.size > 50 and bright.all(sprite => apron_of(sprite) == trade)
  }
}

test "mice that are let go aren't picked out with their trade, and are drawn until they're in the tree" {
  var world = World(1)
  world.run_for(100)
  world.set_staff(300)
  expect Trade.all.sum(trade => sprites(world, 0, trade).count(sprite => sprite.opacity == 1))
    == 300

  for _ in 0..12 {
    in_tree = world.mice.count(body => body.walker.at == haunts.tree_foot)
    expect sprites(world, 0, none).size == 2400 - in_tree
    world.run_for(10)
  }

  expect sprites(world, 0, none).size == 300
}

test "a click anywhere on a mouse picks one nearby, which isn't faded unless that mouse is" {
  var world = World(1), luck = Luck(1)
  world.run_for(100)
  spotlight: Trade? = Trade.all.get(each(0..=6))
  for sprite in sprites(world, 0, spotlight) {
    at = sprite.at + vec2(luck.between(-3, 3), luck.between(-12, 0))
    k = mouse_near(world, at, spotlight) else panic("it picked nobody")
    picked = sprite_of(world, k, 0, spotlight)
    expect picked.opacity >= sprite.opacity and (picked.at - at).length() < 18
  }
}
