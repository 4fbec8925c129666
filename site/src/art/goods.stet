// Draws every plate, sheet and lump that isn't in a mouse's paws, one for one.
import shading { Vec2, random, vec2 }
import ../life/haunts
import ../life/layout { Fixture, bedstead_height, sheet_thickness }
import ../life/world { World }
import ../rules/trades { Good }
import ./paint { Paint, linen, walnut }
import ./sketch { Sketch }
import ./workrooms { store_shelf_spacing, store_shelves }

const dinners: [Paint; 5] = [0xe89830, 0xd84838, 0x78b840, 0xf4d048, 0xe880a0]
const sheet_paints: [Paint; 4] = [0xfffaf0, 0xf8a8c0, 0xfffaf0, 0x98c8f0]
const embers: [Paint; 4] = [0xff7020, 0x40181c, 0xe03818, 0xffb030]

pub fn add_all(edit sketch: Sketch, world: World) {
  for fixture in world.layout.fixtures {
    match fixture.kind.good {
      :plate => add_plates(edit sketch, world, fixture)
      :sheet => add_sheets(edit sketch, world, fixture)
      :coal => add_lumps(edit sketch, world, fixture)
      :soot => {}
    }
  }

  add_stacks(edit sketch, :plate, world.household.in_store(:plate), 25)
  add_stacks(edit sketch, :sheet, world.household.in_store(:sheet), 17)
  add_coal_heap(edit sketch, world.household.in_store(:coal))
}

fn add_plates(edit sketch: Sketch, world: World, fixture: Fixture) {
  for at in fixture.first..fixture.end {
    state = world.household.spots[at].state
    if not state.is_filled { continue }
    sketch.origin = world.layout.sites[at].at
    if state == :fresh {
      sketch.oval(0, 0, 5.8, 3.2, linen)
      sketch.oval(0, 0.8, 3.6, 2.8, dinners[at % dinners.size])
    } else {
      sketch.oval(0, 0, 5.8, 3.2, 0xb8b098)
      sketch.oval(random(at) - 0.5, 0, 2.6, 1, walnut, finish: :flat)
    }
  }
}

// The pile settles wherever a sheet has been pulled out.
fn add_sheets(edit sketch: Sketch, world: World, bed: Fixture) {
  sketch.origin = bed.foot
  var y = bedstead_height
  for at in bed.first..bed.end {
    match world.household.spots[at].state {
      :fresh => sketch.box(0, y, 37, 1.6, sheet_paints[at % sheet_paints.size], rounding: 0.8)
      :used => {
        sketch.box(random(at) * 10 - 5, y, 37, 1.8, 0xa89c88, rounding: 0.9)
        sketch.tilt(random(at + 9) * 0.16 - 0.08)
      }
      else => continue
    }

    y += sheet_thickness
  }
}

// The cinders sink to the bottom of the grate.
fn add_lumps(edit sketch: Sketch, world: World, hearth: Fixture) {
  cinders = world.count_in(hearth, :used)
  for k in 0..cinders + world.count_in(hearth, :fresh) {
    sketch.origin = world.layout.sites[hearth.first + k].at
    sketch.oval(0, 0, 4.6, 4.2, if k < cinders { 0xa8a4a4 } else { embers[k % 7 % embers.size] })
  }
}

// The shelves fill from the bottom, nine to a stack.
fn add_stacks(edit sketch: Sketch, good: Good, count: Size, stacks_per_shelf: Int) {
  room = haunts.store_of(good)
  sketch.origin = room.on_floor(19, 0.04)
  spacing = (room.width() - 38) / F32(stacks_per_shelf)
  for k in 0..count {
    (stack, layer) = (k / 9, k % 9)
    x = (F32(stack % stacks_per_shelf) + 0.5) * spacing + random(k) * 0.6
    y = F32(stack / stacks_per_shelf) * store_shelf_spacing + 2 + F32(layer) * 1.1
    if good == :plate {
      sketch.box(x, y, 5, 1.2, if stack % 3 == 0 { 0xa8c8f0 } else { linen }, taper: 1.35)
    } else {
      sketch.box(x, y, spacing - 1.6, 1.4, sheet_paints[stack % sheet_paints.size], rounding: 0.7)
    }
  }
}

// The heap's lumps, in the order that they pile up.
const heap: List<Vec2> = List
  .filled_by(
    58 * 14,
    k => vec2(F32(k % 58) * 3.7 - 106 + random(k) * 2, F32(k / 58) * 3 + 1 + random(k + 999)),
  )
  .sorted_by(at => at.y + (at.x - 40).abs() * 0.22)

fn add_coal_heap(edit sketch: Sketch, count: Size) {
  room = haunts.store_of(:coal)
  sketch.origin = room.on_floor(room.width() / 2, 0.06)
  for k, at in heap[..count] {
    sketch.oval(at.x, at.y, 4.8, 4.2, if k % 3 == 0 { 0x444858 } else { 0x26242e })
  }
}

expect heap.size >= Good.coal.supply
expect store_shelves * 25 * 9 >= Good.plate.supply and store_shelves * 17 * 9 >= Good.sheet.supply
