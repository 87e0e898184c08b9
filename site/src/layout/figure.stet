// A piece as it's drawn on the paper.
import ../geometry { Direction, Point, Pose, Rect, Shape, mm, nearest }
import ../set/kinds { Kind }
import ../set/piece { Piece }
import ../set/scale { Scale }

// A finger can't tell the shape of anything smaller than this.
pub const smallest_symbol = 9 * mm

pub const outline_thickness = 800

// The solid bar that stands for a seat's back, a sofa's arm or a bed's head.
pub const bar_thickness = 2500

// Lines and openings are as thick at every scale.
table fixed_depth(kind: Kind) -> Int? {
  :wall            => 2000
  :curtain         => 4000
  :edge            => 1200
  :door or :window => 6000
  else             => none
}

// `home` is where the center would be if nothing had been moved.
pub data Figure { piece: Piece, home: Point, pose: Pose, width: Int, depth: Int }

// Its home is its true place, and it has its true size but for a side that's under 9 mm.
pub spec fn Figure.is_to_scale(self, scale: Scale) -> Bool {
  @home.x == scale.origin.x + @piece.x * scale.per_cm
    and @home.y == scale.origin.y - @piece.y * scale.per_cm
    and @width == max(@piece.width * scale.per_cm, 9000)
    and (if @piece.kind.role.has_depth { @depth == max(@piece.depth * scale.per_cm, 9000) })
}

// Only furniture is moved, and by at most 20 mm each way.
pub spec fn Figure.is_near_home(self) -> Bool {
  limit = if @piece.kind.role == :furniture { 20_000 } else { 0 }
  -limit <= @pose.center.x - @home.x <= limit and -limit <= @pose.center.y - @home.y <= limit
}

pub fn Figure.of(piece: Piece, scale: Scale) -> Figure {
  claim result.width >= smallest_symbol and result.width >= piece.width * scale.per_cm
  claim if piece.kind.role.has_depth {
    result.depth >= smallest_symbol and result.depth >= piece.depth * scale.per_cm
  }

  pose = scale.pose(piece)
  Figure {
    piece,
    home: pose.center,
    pose,
    width: max(piece.width * scale.per_cm, smallest_symbol),
    depth: fixed_depth(piece.kind) else max(piece.depth * scale.per_cm, smallest_symbol),
  }
}

pub fn Figure.moved_to(self, center: Point) -> Figure {
  Figure { ..self, pose: Pose { ..@pose, center } }
}

pub fn Figure.shift(self) -> Point { @pose.center.minus(@home) }

// How many times its true size the figure is, along the side that grew most.
pub fn Figure.enlargement(self, scale: Scale) -> F64 {
  wider = F64(@width) / F64(@piece.width * scale.per_cm)
  deeper = F64(@depth) / F64(@piece.depth * scale.per_cm)
  if @piece.kind.role.has_depth { max(wider, deeper) } else { wider }
}

// All of the figure's ink is inside this.
pub fn Figure.outline(self) -> Shape {
  if @piece.kind.role == :line {
    Shape.line(@pose.at(-@width / 2, 0), @pose.at(@width / 2, 0), @depth)
  } else if @piece.kind.is_round {
    Shape.round(@pose, @width, @depth)
  } else {
    Shape.box(@pose, @width, @depth)
  }
}

// Whether the symbol is drawn on a patch of white, which wipes out what was drawn there before it.
pub fn Figure.wipes_paper(self) -> Bool {
  @piece.kind is :curtain | :door | :window | :fireplace | :steps
}

// A box round the outline. It's worked out directly, since it's needed for every pair of figures.
pub fn Figure.bounds(self) -> Rect {
  (cos, sin) = (@pose.across.x.abs(), @pose.across.y.abs())
  length = if @piece.kind.role == :line { @width + @depth } else { @width }
  x = nearest((F64(length) * cos + F64(@depth) * sin) / 2.0)
  y = nearest((F64(length) * sin + F64(@depth) * cos) / 2.0)
  center = @pose.center
  Rect { left: center.x - x, top: center.y - y, right: center.x + x, bottom: center.y + y }
}

// The empty middle of a symbol that's drawn in outline, where its label may go.
pub fn Figure.hollow(self) -> Shape? {
  (line, bar) = (outline_thickness, bar_thickness)
  match @piece.kind {
    :round_table => Shape.round(@pose, @width - @rims(), @depth - @rims())
    :table => @inset(line, line)
    :chair => @inset(bar, line)
    :sofa => @inset(bar, bar)
    :bed => @inset(@pillow_depth() + line, line)
    else => none
  }
}

// How much of a table's width its two edges take. A circle is drawn as short straight lines, which
// cut a little way inside it.
fn Figure.rims(self) -> Int {
  2 * outline_thickness + if @piece.kind.is_round { min(@width, @depth) / 400 } else { 0 }
}

// The gap from a shape that's inside a table out to its edge, which is negative for any other
// shape.
pub fn Figure.gap_inside(self, shape: Shape) -> Int {
  (width, depth) = (@width - @rims(), @depth - @rims())
  var least = F64.infinity()
  for corner in shape.corners {
    least = min(least, @pose.depth_of(corner, width, depth, @piece.kind.is_round))
  }

  nearest(least) - shape.radius
}

// Points round a circle, or a stretched one, that has the figure's center.
pub fn Figure.oval(self, width: Int, depth: Int, steps: Size) -> List<Point> {
  radius = min(width, depth) / 2
  List.filled_by(steps, step => {
    out = Direction.at(360.0 * (F64(step) + 0.5) / F64(steps)).times(F64(radius))
    @pose.at(
      out.x + out.x.clamp(-1, 1) * (width / 2 - radius),
      out.y + out.y.clamp(-1, 1) * (depth / 2 - radius),
    )
  })
}

// A plant's ink, which touches its outline only at the tips.
pub fn Figure.spokes(self) -> List<Shape> {
  @oval(@width - outline_thickness, @depth - outline_thickness, 8)
    .map(tip => Shape.line(@pose.center, tip, outline_thickness))
}

// How far down a bed the line is that marks off its pillows.
pub fn Figure.pillow_depth(self) -> Int { max(@depth / 4, 2 * bar_thickness) }

fn Figure.inset(self, back: Int, sides: Int) -> Shape {
  middle = Pose { ..@pose, center: @pose.at(0, (back - outline_thickness) / 2) }
  Shape.box(middle, @width - 2 * sides, @depth - back - outline_thickness)
}

// What other pieces have to keep clear of. They may stand within a zone, but not on its edge.
pub fn Figure.parts(self) -> List<Shape> {
  if @piece.kind.role != :zone { return [@outline()] }
  edge = Shape.box(@pose, @width - outline_thickness, @depth - outline_thickness)
  edge.sides().map(((from, to)) => Shape.line(from, to, outline_thickness))
}

// For each of the parts of a line or a zone, the line that nothing may be moved across. A zone's
// are its true edges, since its ink is inside those, or outside them if it's enlarged.
pub fn Figure.barriers(self, scale: Scale) -> List<Shape> {
  if @piece.kind.role == :zone { scale.true_edges(@piece) } else { [@outline()] }
}

pub fn Figure.gap_to(self, shape: Shape) -> Int {
  @parts().map(part => part.gap(shape)).min() else panic("a figure has a part")
}

// The gap to a piece's outline or label. A thing's belong inside its base, and all others outside.
pub fn Figure.gap_for(self, owner: Piece, shape: Shape) -> Int {
  if owner.base == @piece.id { @gap_inside(shape) } else { @gap_to(shape) }
}

pub fn Figure.gap(self, other: Figure) -> Int {
  if @piece.base == other.piece.id { return other.gap_inside(@outline()) }
  other.parts().map(part => @gap_for(other.piece, part)).min() else panic("a figure has a part")
}
