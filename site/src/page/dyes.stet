// The aprons' dyes, as the page's styles take them.
import colors { Color }
import ../art/mice { dye_of }
import ../rules/trades { Trade }

pub fn color_of(trade: Trade) -> Color {
  dye = dye_of(trade)
  colors.rgb(u8.wrap(dye >> 16), u8.wrap(dye >> 8), u8.wrap(dye))
}

expect colors.parse("rgb(255 82 48)") == color_of(:cooking)
