// Finds a triangular grid in an autocorrelogram, and measures it.
import math { pi }
import ./arena { Arena, Point }
import ./correlation { Pairs }
import ./field { Field }

// `offset` is in centimeters from the middle of the autocorrelogram, and `right` and `up` are the
// nearest shift in whole places.
pub data Peak { offset: Point, right: Int, up: Int, height: F64 }

pub data Lattice {
  // The mean distance to the six nearest peaks, in centimeters.
  spacing: F64,
  // Degrees counterclockwise from the x axis, from 0 up to 60, after which a grid repeats.
  orientation: F64,
  // How much better the ring of peaks matches itself turned by 60° and 120° than by 30°, 90° or
  // 150°.
  gridness: F64,
  // The peaks' mean height, which is about how well the map would match another of the same grid.
  height: F64,
  // Three of the six peaks. The others are opposite them.
  peaks: List<Peak>,
}

// Noise has peaks too, and now and then they fall in a hexagon. A grid has to pass all of these.
const min_peak_height = 0.1
const min_mean_peak_height = 0.3
const max_angle_error = 15.0
const max_distance_ratio = 1.4
const min_gridness = 0.3

// Where a shift takes a cell's only fields out of the overlap, its stray spikes make the peaks.
const min_repeated_share = 0.15

// A wide grid's shifts take most of its fields out of the overlap too. It's told from such a cell
// by having high peaks, and three fields that reach this share of the map's highest rate.
const min_plain_height = 0.7
const min_field_share = 0.3

// `correlogram` is the autocorrelogram of `map`.
pub fn find(map: Field, correlogram: Field, box: Arena) -> Lattice? {
  // A grid has passed these tests of its strength, which a NaN doesn't.
  claim if result is some(found) {
    found.peaks.size == 3
      and found.height >= 0.3
      and found.gridness >= 0.3
      and (every peak in found.peaks {
        correlation.repeated_share(map, peak.right, peak.up) >= 0.15
      } or (found.height >= 0.7 and count_fields(map, found.spacing, box) >= 3))
  }

  shifts = Shifts { correlogram, step_x: box.place_width(), step_y: box.place_height() }
  peaks = copy shifts.peaks().first_items(3)
  if peaks.size < 3 or not is_hexagon(peaks) { return none }

  height = peaks.sum(peak => peak.height) / 3.0
  if not (height >= min_mean_peak_height) { return none }

  spacing = peaks.sum(peak => peak.distance()) / 3.0
  has_real_peaks = peaks.all(peak => peak.repeats_fields_of(map))
    or (height >= min_plain_height and count_fields(map, spacing, box) >= 3)
  if not has_real_peaks { return none }

  gridness = try shifts.gridness(spacing)
  if not (gridness >= min_gridness) { return none }

  Lattice { spacing, orientation: orientation(peaks), gridness, height, peaks }
}

// Going down from the highest rate, a strong place is a new field if it's over half a spacing from
// the fields so far.
fn count_fields(map: Field, spacing: F64, box: Arena) -> Int {
  highest = map.peak() else return 0
  var strong = List<(F64, Point)>()
  for place, value in map.values {
    if value is some(rate) and rate >= min_field_share * highest {
      (column, row) = (F64(place % map.columns), F64(place / map.columns))
      strong.push((rate, Point { x: column * box.place_width(), y: row * box.place_height() }))
    }
  }

  var fields = List<Point>()
  for (_, point) in strong.sorted_by(((rate, _)) => -rate) {
    if fields.all(field => field.distance(point) > spacing / 2.0) { fields.push(point) }
  }

  fields.size
}

// Returns the smallest turn from one orientation to another, from -30° up to 30°.
pub fn turn(from: F64, to: F64) -> F64 { (to - from + 30.0).floor_mod(60.0) - 30.0 }

pub fn Peak.distance(self) -> F64 { @offset.x.hypot(@offset.y) }

pub fn Peak.degrees(self) -> F64 { @offset.y.atan2(@offset.x).to_degrees() }

fn Peak.repeats_fields_of(self, map: Field) -> Bool {
  correlation.repeated_share(map, @right, @up) >= min_repeated_share
}

// The peaks are in order of distance.
fn is_hexagon(peaks: [Peak]) -> Bool {
  axes = peaks.map(peak => peak.degrees().floor_mod(180.0)).sorted_by(angle => angle)
  gaps = [axes[1] - axes[0], axes[2] - axes[1], axes[0] + 180.0 - axes[2]]
  gaps.all(gap => (gap - 60.0).abs() <= max_angle_error)
    and peaks[2].distance() <= max_distance_ratio * peaks[0].distance()
}

// Averages the angles on a circle of 60°, so that 59° and 1° give 0° and not 30°.
fn orientation(peaks: [Peak]) -> F64 {
  angles = peaks.map(peak => (6.0 * peak.degrees()).to_radians())
  mean = angles.sum(angle => angle.sin()).atan2(angles.sum(angle => angle.cos()))
  (mean.to_degrees() / 6.0).floor_mod(60.0)
}

// An autocorrelogram that's read by shift. The steps are a place's size in centimeters.
type Shifts { correlogram: read Field, step_x: F64, step_y: F64 }

fn Shifts.max_right(self) -> Int { @correlogram.columns / 2 }

fn Shifts.max_up(self) -> Int { @correlogram.rows / 2 }

fn Shifts.at(self, right: Int, up: Int) -> F64? {
  @correlogram.at(@max_right() + right, @max_up() + up)
}

// Returns one of each opposite pair of peaks, nearest first, without the one in the middle.
fn Shifts.peaks(self) -> List<Peak> {
  var found = List<Peak>()
  for up in 0..=@max_up() {
    for right in (if up == 0 { 1 } else { -@max_right() })..=@max_right() {
      if @peak_at(right, up) is some(peak) { found.push(peak) }
    }
  }

  // One hill may have several summits, and only the highest of them counts.
  found
    .filter(peak => not found.any(other => other.height > peak.height and is_beside(peak, other)))
    .sorted_by(peak => peak.distance())
}

// A grid's peaks are as far from each other as from the middle.
fn is_beside(peak: Peak, other: Peak) -> Bool {
  opposite = Point { x: -other.offset.x, y: -other.offset.y }
  min(peak.offset.distance(other.offset), peak.offset.distance(opposite)) < peak.distance() / 3.0
}

fn Shifts.peak_at(self, right: Int, up: Int) -> Peak? {
  height = try @at(right, up)
  if height < min_peak_height { return none }
  for row in up - 1..=up + 1 {
    for column in right - 1..=right + 1 {
      // Next to a blank, the slope may go on rising.
      if (try @at(column, row)) > height { return none }
    }
  }

  x = F64(right) + summit(try @at(right - 1, up), height, try @at(right + 1, up))
  y = F64(up) + summit(try @at(right, up - 1), height, try @at(right, up + 1))
  Peak { offset: Point { x: x * @step_x, y: y * @step_y }, right, up, height }
}

// Returns how far the top of the parabola through three values is from the middle one.
fn summit(before: F64, middle: F64, after: F64) -> F64 {
  bend = 2.0 * middle - before - after
  if bend > 0.0 { (after - before) / (2.0 * bend) } else { 0.0 }
}

fn Shifts.gridness(self, spacing: F64) -> F64? {
  aligned = min(try @match_when_turned(spacing, 2), try @match_when_turned(spacing, 4))
  crossed = max(try @match_when_turned(spacing, 1), try @match_when_turned(spacing, 3))
  aligned - max(crossed, try @match_when_turned(spacing, 5))
}

// Correlates the ring around the six peaks with itself, turned by so many twelfths of a circle.
fn Shifts.match_when_turned(self, spacing: F64, twelfths: Int) -> F64? {
  angle = F64(twelfths) * pi / 6.0
  (cos, sin) = (angle.cos(), angle.sin())
  var pairs = Pairs.new()
  for up in -@max_up()..=@max_up() {
    for right in -@max_right()..=@max_right() {
      (x, y) = (F64(right) * @step_x, F64(up) * @step_y)
      if 0.5 * spacing <= x.hypot(y) <= 1.25 * spacing {
        pairs.add(@at(right, up), @interpolated(x * cos - y * sin, x * sin + y * cos))
      }
    }
  }

  pairs.correlation()
}

fn Shifts.interpolated(self, x: F64, y: F64) -> F64? {
  (across, along) = (x / @step_x, y / @step_y)
  (right, up) = (try across.floor().to_int(), try along.floor().to_int())
  below = mix(try @at(right, up), try @at(right + 1, up), across - F64(right))
  above = mix(try @at(right, up + 1), try @at(right + 1, up + 1), across - F64(right))
  mix(below, above, along - F64(up))
}

fn mix(from: F64, to: F64, share: F64) -> F64 { from + (to - from) * share }
