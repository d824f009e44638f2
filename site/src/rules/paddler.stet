// Who is in the squad, and which sides of the boat they can paddle.

pub type PaddlerId = distinct Int

pub table Side | label: Str {
  left         | "Left"
  right        | "Right"
}

pub table Sides | label: Str {
  left_only     | "Left"
  either        | "Either"
  right_only    | "Right"
}

pub data Paddler {
  key id: PaddlerId,
  name: Text,
  sides: Sides,
  // Someone who's away can still be selected for the race, but can't be tried at the next practice.
  is_away: Bool = false,
  // Someone who has left is never selected. Their pieces still say something about the others.
  has_left: Bool = false,
  // The side of row 1 that the coach has kept for them, if any.
  stroke: Side? = none,
}

pub fn Paddler.can_paddle(self, side: Side) -> Bool {
  claim if @sides == :left_only { result == (side == :left) }
  claim if @sides == :right_only { result == (side == :right) }
  claim if @sides == :either { result }

  match side {
    :left => @sides != :right_only
    :right => @sides != :left_only
  }
}

pub fn Paddler.can_be_stroke(self, side: Side) -> Bool { not @has_left and @can_paddle(side) }

pub fn Paddler.is_stroke(self) -> Bool { @stroke is not none }

// The sides that a suggestion may put them on. A stroke keeps to one, so they never cross over.
pub fn Paddler.open_sides(self) -> Sides {
  match @stroke {
    none => @sides
    some(:left) => :left_only
    some(:right) => :right_only
  }
}
