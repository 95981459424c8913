// Values that several modules' tests start from.
import ./arena { Arena, Point }
import ./generator { Plan }
import ./recording { Recording }
import ./tracking

// A box of one square meter, with so many places along each side.
pub fn meter_box(side: Int) -> Arena {
  Arena.divided(Point { x: 0.0, y: 0.0 }, 100.0, 100.0, 100.0 / F64(side))
    else panic("the side is in range")
}

// Allows for rounding alone.
pub fn is_about(value: F64?, expected: F64) -> Bool {
  value is some(found) and (found - expected).abs() < 1e-9
}

// A generated session in a box of 20 by 20 places.
pub fn recording_of(plan: Plan) -> Recording {
  made = generator.generate(plan, meter_box(20))
  Recording.new(meter_box(20), made.samples, made.spike_times, tracking.usual_min_speed)
}
