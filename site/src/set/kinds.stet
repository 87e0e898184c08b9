// The kinds of piece that a set is made of.

// A line, such as a wall, and an opening in one have a length but no depth. A fixture is built in.
// A zone is a rug or a platform. Other pieces stand within it, so only its edge is raised.
// A higher layer is drawn over a lower one.
pub table Role | has_depth: Bool | is_barrier: Bool | layer: Int {
  line         | false           | true             | 2
  opening      | false           | false            | 3
  fixture      | true            | false            | 1
  zone         | true            | true             | 0
  furniture    | true            | false            | 4
}

// The width and the depth are what a new piece starts with, in centimeters.
pub table Kind | title: Str    | role: Role | is_round: Bool | width: Int | depth: Int {
  wall         | "Wall"        | :line      | false          | 300        | 10
  curtain      | "Curtain"     | :line      | false          | 300        | 10
  edge         | "Stage edge"  | :line      | false          | 400        | 10
  door         | "Door"        | :opening   | false          | 90         | 10
  window       | "Window"      | :opening   | false          | 120        | 10
  fireplace    | "Fireplace"   | :fixture   | false          | 130        | 45
  steps        | "Steps"       | :fixture   | false          | 100        | 80
  platform     | "Platform"    | :zone      | false          | 300        | 200
  rug          | "Rug"         | :zone      | false          | 240        | 160
  table        | "Table"       | :furniture | false          | 140        | 80
  round_table  | "Round table" | :furniture | true           | 90         | 90
  chair        | "Chair"       | :furniture | false          | 45         | 45
  sofa         | "Sofa"        | :furniture | false          | 190        | 85
  bed          | "Bed"         | :furniture | false          | 140        | 200
  cabinet      | "Cabinet"     | :furniture | false          | 120        | 45
  lamp         | "Lamp"        | :furniture | true           | 25         | 25
  plant        | "Plant"       | :furniture | true           | 40         | 40
  prop         | "Prop"        | :furniture | false          | 20         | 20
}

// "Thing" always means one of these, which may stand on a base. A piece with no base is on the
// floor.
pub fn Kind.is_thing(self) -> Bool { self is :lamp | :plant | :prop }

pub fn Kind.is_base(self) -> Bool {
  self is :table | :round_table | :cabinet | :chair | :sofa | :bed | :fireplace
}
