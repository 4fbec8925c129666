// What the dolls get up to when the viewer has left them alone for a while.
import shading { vec2 }
import ./layout { Layout }
import ./plan
import ./world { Order, World }

const patience_seconds: F32 = 140

data Whim { news: Text, orders: List<Order> }

pub type Whims { quiet_seconds: F32 = 0, count: Size = 0 }

pub fn Whims.new() -> Whims { Whims {} }

// Has the house obey the viewer or the dolls. Only an order that makes work ends the quiet.
pub fn Whims.pass_on(edit self, order: Order, edit world: World) -> ignorable Bool {
  claim result == World.obey returned true
  claim identical(@quiet_seconds, if result { 0 } else { old @quiet_seconds })

  if not world.obey(order) { return false }
  @quiet_seconds = 0
  true
}

// Returns the news of what the dolls have done, if anything. When a whim comes to nothing, as a
// banquet does while the hall is in use, the next call tries another.
pub fn Whims.wait_for(edit self, seconds: F32, edit world: World) -> Text? {
  claim (result is not none) == World.obey returned true

  @quiet_seconds += seconds
  if @quiet_seconds < patience_seconds { return none }
  whim = @next(world.layout)
  var has_made_work = false
  for order in whim.orders {
    if @pass_on(order, edit world) { has_made_work = true }
  }

  if has_made_work { whim.news } else { none }
}

// They take turns, so that a patient viewer sees every kind of emergency.
fn Whims.next(edit self, layout: Layout) -> Whim {
  @count += 1
  match @count % 3 {
    1 => Whim { news: "The dolls have decided to throw a banquet.", orders: [:banquet] }
    2 => chimney_fall(layout, is_west: @count % 2 == 0)
    else => Whim { news: "The best cooks have gone to the seaside.", orders: [:vacation(:cooking)] }
  }
}

fn chimney_fall(layout: Layout, is_west: Bool) -> Whim {
  hearths = layout.fixtures.filter(fixture => {
    fixture.kind == :hearth
      and (if is_west { fixture.room.left == 0 } else { fixture.room.right == plan.house_width })
  })

  inward: F32 = if is_west { 90 } else { -90 }
  Whim {
    news: "A pigeon has fallen down the {if is_west { "west" } else { "east" }} chimney.",
    orders: hearths.flat_map(hearth => [
      Order.soot(hearth.foot),
      :soot(hearth.foot + vec2(inward, 0)),
    ]),
  }
}
