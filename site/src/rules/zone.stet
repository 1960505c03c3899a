// The area that takes orders: a boundary, less its cut-outs. An edit is refused if it would leave a
// cut-out touching another curve, or on the wrong side of one.
import ./curve { Curve, handles_round, most_handles }
import ./geometry { Point }
import ./region { Region, lie_apart, lies_inside }

pub const most_cut_outs = 5
const most_cut_out_handles = 12

// The oldest cut-out comes first.
pub type Zone { pub readonly boundary: Curve, pub readonly cut_outs: List<Curve> }
  claim can_have(@boundary, @cut_outs)

// Says which of a zone's curves is meant.
pub type CurveId = boundary | cut_out(Size)

pub fn CurveId.most_handles(self) -> Int {
  if self == :boundary { most_handles } else { most_cut_out_handles }
}

// `not_a_curve` is for handles that break the rules of any curve, which curve.stet has.
pub type Refusal =
  | too_many_cut_outs
  | too_many_cut_out_handles
  | not_a_curve
  | not_inside
  | not_apart

pub fn can_have(boundary: Curve, cut_outs: [Curve]) -> Bool {
  claim result == are_allowed(boundary, cut_outs)

  fault_in(boundary, cut_outs) is none
}

// The limits are written out again, so that a slip in a constant would be noticed.
pub spec fn are_allowed(boundary: Curve, cut_outs: [Curve]) -> Bool {
  cut_outs.size <= 5
    and (every it in cut_outs { it.handles.size <= 12 })
    and are_inside(boundary, cut_outs)
    and are_apart(cut_outs)
}

spec fn are_inside(boundary: Curve, cut_outs: [Curve]) -> Bool {
  every it in cut_outs { lies_inside(it.outline, boundary.outline) }
}

spec fn are_apart(cut_outs: [Curve]) -> Bool {
  every later in 0..cut_outs.size {
    every earlier in 0..later {
      lie_apart(cut_outs[earlier].outline, cut_outs[later].outline)
    }
  }
}

fn fault_in(boundary: Curve, cut_outs: [Curve]) -> Refusal? {
  claim (result is none) == are_allowed(boundary, cut_outs)

  // The reason that's given is a true one.
  claim (result == :too_many_cut_outs) == (cut_outs.size > 5)
  claim if result == :too_many_cut_out_handles {
    any it in cut_outs { it.handles.size > 12 }
  }

  claim if result == :not_inside { not are_inside(boundary, cut_outs) }
  claim if result == :not_apart { not are_apart(cut_outs) }

  if cut_outs.size > most_cut_outs { return :too_many_cut_outs }
  if cut_outs.any(it => it.handles.size > most_cut_out_handles) { return :too_many_cut_out_handles }
  area = region_of(boundary, cut_outs)
  if not area.has_holes_inside() { return :not_inside }
  if not area.has_holes_apart() { return :not_apart }
  none
}

fn region_of(boundary: Curve, cut_outs: [Curve]) -> Region {
  Region { outer: boundary.outline, holes: cut_outs.map(it => it.outline) }
}

pub fn Zone.new(take boundary: Curve, take cut_outs: List<Curve> = []) -> Zone {
  proved require can_have(boundary, cut_outs)
  claim result.boundary == boundary and result.cut_outs == cut_outs

  Zone { boundary, cut_outs }
}

fn Zone.checked(take boundary: Curve, take cut_outs: List<Curve>) -> Zone {
  claim succeeds == are_allowed(boundary, cut_outs)
  claim if succeeds { result.boundary == boundary and result.cut_outs == cut_outs }

  if fault_in(boundary, cut_outs) is some(refusal) { fail refusal }
  Zone { boundary, cut_outs }
}

pub fn Zone.region(self) -> Region {
  claim result.outer == @boundary.outline and result.holes == @cut_outs.map(it => it.outline)

  region_of(@boundary, @cut_outs)
}

pub fn Zone.curve_ids(self) -> List<CurveId> {
  claim every curve_id in result { @has(curve_id) }

  [CurveId.boundary] + List.filled_by(@cut_outs.size, index => CurveId.cut_out(index))
}

pub fn Zone.has(self, curve_id: CurveId) -> Bool {
  if curve_id is :cut_out(index) { index < @cut_outs.size } else { true }
}

pub fn Zone.curve(self, curve_id: CurveId) -> read Curve {
  require @has(curve_id)

  if curve_id is :cut_out(index) { @cut_outs[index] } else { @boundary }
}

// The boundary and the cut-outs that there would be with this curve in place of one of them.
pub spec fn Zone.boundary_with(self, curve_id: CurveId, curve: Curve) -> Curve {
  if curve_id == :boundary { curve } else { @boundary }
}

pub spec fn Zone.cut_outs_with(self, curve_id: CurveId, curve: Curve) -> [Curve] {
  require @has(curve_id)

  :cut_out(index) = curve_id else return @cut_outs
  @cut_outs[..index] + [curve] + @cut_outs[index + 1..]
}

// `edited` is what an edit of that curve gave, which is none if the curve's own rules refused it.
pub fn Zone.with_curve(self, curve_id: CurveId, edited: Curve?) -> Zone {
  require @has(curve_id)
  claim succeeds
    == (edited is some(curve)
      and are_allowed(@boundary_with(curve_id, curve), @cut_outs_with(curve_id, curve)))
  claim if succeeds and edited is some(curve) {
    result.boundary == @boundary_with(curve_id, curve)
      and result.cut_outs == @cut_outs_with(curve_id, curve)
  }

  curve = edited else fail Refusal.not_a_curve
  :cut_out(index) = curve_id else return Zone.checked(curve, @cut_outs)
  Zone.checked(@boundary, @cut_outs[..index] + [curve] + @cut_outs[index + 1..])
}

pub fn Zone.with_cut_out(self, handles: [Point]) -> Zone {
  claim succeeds
    == (Curve.through(handles) is some(curve) and are_allowed(@boundary, @cut_outs + [curve]))
  claim if succeeds { result.is_cut_from(self, handles) }
  claim (fails :too_many_cut_outs) == (@cut_outs.size == 5)

  // This reason comes first, since no other handles would do either.
  if @cut_outs.size == most_cut_outs { fail Refusal.too_many_cut_outs }
  Zone.checked(@boundary, @cut_outs + [Curve.through(handles) else fail Refusal.not_a_curve])
}

// It's the other zone with one more cut-out, which has these handles.
pub spec fn Zone.is_cut_from(self, other: Zone, handles: [Point]) -> Bool {
  @boundary == other.boundary
    and @cut_outs.size == other.cut_outs.size + 1
    and @cut_outs[..other.cut_outs.size] == other.cut_outs
    and @cut_outs[other.cut_outs.size].handles == handles
}

pub fn Zone.with_cut_out_round(self, home: Point) -> Zone {
  spec wide = handles_round(home, 90.0, 6)
  spec narrow = handles_round(home, 60.0, 6)
  claim succeeds == (@has_room_for(wide) or @has_room_for(narrow))
  claim if succeeds {
    result.is_cut_from(self, if @has_room_for(wide) { wide } else { narrow })
  }

  claim (fails :too_many_cut_outs) == (@cut_outs.size == 5)

  @with_cut_out(handles_round(home, 90.0, 6)) catch _ {
    @with_cut_out(handles_round(home, 60.0, 6))
  }
}

spec fn Zone.has_room_for(self, handles: [Point]) -> Bool {
  Curve.through(handles) is some(curve) and are_allowed(@boundary, @cut_outs + [curve])
}

pub fn Zone.without_cut_out(self, index: Size) -> Zone {
  require index < @cut_outs.size
  claim result.boundary == @boundary
  claim result.cut_outs == @cut_outs[..index] + @cut_outs[index + 1..]

  Zone { boundary: @boundary, cut_outs: @cut_outs[..index] + @cut_outs[index + 1..] }
}
