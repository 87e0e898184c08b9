// The raised symbol for each kind of piece. They differ in texture, which a finger notices before
// it notices shape. Points here are measured from a figure's center, and its back is at the top.
import ../geometry { Point, Rect, Shape, mm }
import ../layout/figure { Figure, bar_thickness, outline_thickness, smallest_symbol }
import ../set/kinds { Kind }
import ../set/piece { Piece }
import ../set/scale { Scale }
import ./marks { Mark, dashes, ring }

pub const sample_width = 18 * mm
pub const sample_depth = 10 * mm

pub fn draw(figure: Figure) -> List<Mark> {
  if not figure.wipes_paper() { return raised(figure) }
  [Mark.fill(Shape.box(figure.pose, figure.width, figure.depth).corners, :white)] + raised(figure)
}

fn raised(figure: Figure) -> List<Mark> {
  shape = figure.outline()
  match figure.piece.kind {
    :wall => [:stroke(shape.corners, figure.depth)]
    :curtain => [zigzag(figure)]
    :edge => dashes(shape.corners[0], shape.corners[1], 9 * mm, 4 * mm, figure.depth)
    :door => arms(figure, 1500)
    :window => [border(figure)]
    :fireplace => [back(figure, 4 * mm)] + arms(figure, 3 * mm)
    :steps => [border(figure)] + treads(figure)
    :platform => broken_border(figure, 3 * mm, 2500)
    :rug => broken_border(figure, 300, 2 * mm)
    :table | :round_table => [border(figure)]
    :chair => [border(figure), back(figure, bar_thickness)]
    :sofa => [border(figure), back(figure, bar_thickness)] + arms(figure, bar_thickness)
    :bed => [border(figure), back(figure, bar_thickness), crossbar(figure, figure.pillow_depth())]
    :cabinet => [border(figure)] + diagonals(figure)
    :lamp => [border(figure), :fill(figure.oval(3 * mm, 3 * mm, 24), :black)]
    :plant => figure.spokes().map(spoke => Mark.stroke(spoke.corners, outline_thickness))
    :prop => thick_border(figure)
  }
}

// A small figure that stands for its kind, as in the key.
pub fn sample(kind: Kind, center: Point) -> Figure {
  is_square = kind.width <= kind.depth
  usual = Figure.of(
    Piece { ..Piece(kind, 0, 0), depth: 1 },
    Scale { per_cm: sample_depth, origin: center },
  )
  ends = if kind.role == :line { usual.depth } else { 0 }
  Figure { ..usual, width: if is_square { sample_depth } else { sample_width - ends } }
}

// The path of a line that runs just inside the figure's outline.
fn inner_edge(figure: Figure) -> List<Point> {
  (width, depth) = (figure.width - outline_thickness, figure.depth - outline_thickness)
  if figure.piece.kind.is_round { return figure.oval(width, depth, 48) }
  Shape.box(figure.pose, width, depth).corners
}

fn border(figure: Figure) -> Mark { ring(inner_edge(figure), outline_thickness) }

fn broken_border(figure: Figure, dash: Int, space: Int) -> List<Mark> {
  figure.parts()
    .flat_map(side => dashes(side.corners[0], side.corners[1], dash, space, outline_thickness))
}

// A prop is heavy but never solid, since a wide area of black blisters when it's heated.
fn thick_border(figure: Figure) -> List<Mark> {
  (whole, thickness) = (area(figure), smallest_symbol / 3)
  front = bar(figure, Rect { ..whole, top: whole.bottom - thickness })
  [back(figure, thickness), front] + arms(figure, thickness)
}

fn area(figure: Figure) -> Rect {
  (x, y) = (figure.width / 2, figure.depth / 2)
  Rect { left: -x, top: -y, right: x, bottom: y }
}

fn bar(figure: Figure, rect: Rect) -> Mark {
  :fill(rect.shape().corners.map(corner => figure.pose.at(corner.x, corner.y)), :black)
}

fn back(figure: Figure, thickness: Int) -> Mark {
  whole = area(figure)
  bar(figure, Rect { ..whole, bottom: whole.top + thickness })
}

fn arms(figure: Figure, thickness: Int) -> List<Mark> {
  whole = area(figure)
  [
    bar(figure, Rect { ..whole, right: whole.left + thickness }),
    bar(figure, Rect { ..whole, left: whole.right - thickness }),
  ]
}

fn crossbar(figure: Figure, from_back: Int) -> Mark {
  (x, y) = ((figure.width - outline_thickness) / 2, from_back - figure.depth / 2)
  :stroke([figure.pose.at(-x, y), figure.pose.at(x, y)], outline_thickness)
}

fn treads(figure: Figure) -> List<Mark> {
  count = max(figure.depth / (4 * mm), 3)
  List.filled_by(count - 1, i => crossbar(figure, figure.depth * (i + 1) / count))
}

fn diagonals(figure: Figure) -> List<Mark> {
  corners = inner_edge(figure)
  List.filled_by(2, i => Mark.stroke([corners[i], corners[i + 2]], outline_thickness))
}

fn zigzag(figure: Figure) -> Mark {
  (folds, swing) = (figure.width / (3 * mm), (figure.depth - outline_thickness) / 2)
  points = List.filled_by(folds + 1, i => {
    figure.pose.at(
      figure.width * i / folds - figure.width / 2,
      if i % 2 == 0 { swing } else { -swing },
    )
  })

  :stroke(points, outline_thickness)
}
