// Values that several modules' tests start from.
import ./arena { Arena, Point }

// A box of one square meter, with so many places along each side.
pub fn meter_box(side: Int) -> Arena {
  Arena.divided(Point { x: 0.0, y: 0.0 }, 100.0, 100.0, 100.0 / F64(side))
    else panic("the side is in range")
}
