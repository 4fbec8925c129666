// What the dolls get up to when the viewer has left them alone for a while.
import shading { vec2 }
import ./layout { Layout }
import ./plan
import ./world { Order }

const patience_seconds: F32 = 140

pub data Whim { news: Text, orders: List<Order> }

pub type Whims { quiet_seconds: F32 = 0, count: Size = 0 }

pub fn Whims.new() -> Whims { Whims {} }

pub fn Whims.put_off(edit self) { @quiet_seconds = 0 }

// They take turns, so that a patient viewer sees every kind of emergency.
pub fn Whims.wait_for(edit self, seconds: F32, layout: Layout) -> Whim? {
  @quiet_seconds += seconds
  if @quiet_seconds < patience_seconds { return none }
  @put_off()
  @count += 1
  match @count % 3 {
    1 => Whim { news: "The dolls have decided to throw a banquet.", orders: [:banquet] }
    2 => chimney_fall(layout, is_west: @count % 2 == 0)
    else => Whim { news: "The best cooks have gone to the seaside.", orders: [:vacation(:cooking)] }
  }
}

fn chimney_fall(layout: Layout, is_west: Bool) -> Whim {
  hearths = layout.fixtures.filter(fixture => {
    fixture.kind == :hearth
      and (if is_west { fixture.room.left == 0 } else { fixture.room.right == plan.house_width })
  })

  inward: F32 = if is_west { 90 } else { -90 }
  Whim {
    news: "A pigeon has fallen down the {if is_west { "west" } else { "east" }} chimney.",
    orders: hearths.flat_map(hearth => [
      Order.soot(hearth.foot),
      :soot(hearth.foot + vec2(inward, 0)),
    ]),
  }
}
