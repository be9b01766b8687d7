// Drawings of the research gear and provisions. Each stands upright, and is tallest along x = 0.
import ./marks { Mark, Wash, burst, cloud, line, oval, shape }
import ./point

pub fn kettle() -> List<Mark> {
  [
    shape(:black, "M -21,-8 C -26,-54 26,-54 21,-8 L 17,-10 C 20,-47 -20,-47 -17,-10 Z"),
    shape(:copper, "M 24,24 C 40,22 38,6 46,0 L 38,-4 C 32,2 32,8 22,8 Z"),
    shape(:copper, "M -9,42 C -42,34 -34,-14 0,-15 C 34,-14 42,34 9,42 Z"),
    shape(:straw, "M -15,-10 Q 0,-24 15,-10 Q 0,-5 -15,-10"),
    oval(:black, "0,-20", "3.5,3"),
    shape(:white, "M -21,20 Q -23,5 -13,-1 Q -18,8 -21,20"),
    line("M -25,31 Q 0,39 25,31 M 43,-7 C 37,-13 49,-16 43,-23 M 50,-4 C 46,-10 57,-12 52,-18"),
  ]
}

pub fn magnet() -> List<Mark> {
  [
    shape(
      :red,
      "M 10,-27 L 0,-27 C -34,-27 -34,27 0,27 L 10,27 L 10,12 L 0,12 C -14,12 -14,-12 0,-12 L 10,-12 Z",
    ),
    shape(:white, "M 10,-27 L 21,-26 L 21,-12 L 10,-12 Z M 10,27 L 21,26 L 21,12 L 10,12 Z"),
  ]
}

pub fn sparks() -> List<Mark> {
  [
    shape(:yellow, "M 23,-20 L 35,-27 L 34,-21 L 47,-23 L 31,-12 L 32,-19 Z"),
    shape(:yellow, "M 23,20 L 35,27 L 34,21 L 47,23 L 31,12 L 32,19 Z"),
    burst(:yellow, "16,0", "11,9", 6),
  ]
}

pub fn thermometer(reading: Int) -> List<Mark> {
  [
    line("M 3,-24 Q 14,-26 17,-15"),
    shape(:straw, "M 17,-17 L 25,-13 L 28,5 L 15,7 L 12,-11 Z"),
    line("M 22,-8 C 13,-8 17,-3 20,-3 C 25,-3 25,3 18,2 M 19,-11 L 21,5"),
    shape(:steel, "M -9,-22 C -9,-34 9,-34 9,-22 L 9,22 C 9,34 -9,34 -9,22 Z"),
    shape(:white, "M -4,18 L -4,-23 Q 0,-28 4,-23 L 4,18 Z"),
    shape(:red, "M -4,16 L -4,{-reading} L 4,{-reading} L 4,16 C 13,30 -13,30 -4,16"),
    line("M -9,-16 L -5,-16 M -9,-8 L -5,-8 M -9,0 L -5,0 M -9,8 L -5,8"),
  ]
}

pub fn boiled_thermometer() -> List<Mark> { thermometer(22) + [burst(:red, "0,-23", "17,12", 8)] }

pub fn battery() -> List<Mark> {
  [
    shape(:steel, "M -4,-18 L -4,-23 L 4,-23 L 4,-18 Z"),
    shape(:green, "M -13,-18 L 13,-18 L 13,21 Q 0,25 -13,21 Z"),
    shape(:steel, "M -13,-18 L 13,-18 L 13,-11 L -13,-11 Z"),
    shape(:yellow, "M 4,-7 L -7,7 L -1,7 L -4,19 L 7,3 L 1,3 Z"),
  ]
}

pub fn corn() -> List<Mark> {
  [
    shape(:yellow, "M -9,18 C -15,-44 15,-44 9,18 Z"),
    line(
      "M -3,-26 L -3,16 M 3,-26 L 3,16 M -7,-19 L 7,-19 M -9,-12 L 9,-12 M -9,-5 L 9,-5 M -9,2 L 9,2"
    ),
    shape(:green, "M 0,29 C -16,24 -10,8 -19,-4 C -4,0 2,14 0,29"),
    shape(:green, "M 0,29 C 16,24 10,10 19,0 C 4,2 -4,16 0,29"),
  ]
}

pub fn popcorn() -> List<Mark> {
  var puffs: List<Mark> = [shape(:green, "M 0,54 L -18,34 L 0,40 L 18,34 Z")]
  centers = ["0,-41", "-11,-25", "11,-23", "0,29", "-16,-4", "17,-2", "-11,15", "12,16", "0,-7"]
  for index, center in centers {
    puffs.push(cloud(if index % 3 == 1 { :straw } else { :white }, center, "14,13", 3 + index % 2))
    puffs.push(line("M -5,-2 Q -2,4 5,1").moved(it => it + point.parse(center)))
  }

  puffs
}

// `spread` is how far out it holds its arms.
pub fn squid(skin: Wash, spread: Int) -> List<Mark> {
  [
    shape(
      skin,
      "M -11,8 Q -14,22 {-spread},28 Q -8,30 -4,12 Z M 11,8 Q 14,22 {spread},28 Q 8,30 4,12 Z",
    ),
    shape(skin, "M -8,10 C -4,24 -16,32 -5,44 C -7,32 3,26 0,10 Z"),
    shape(skin, "M 0,10 C 0,24 9,32 2,45 C 16,34 7,24 8,10 Z"),
    shape(skin, "M 0,-45 L 19,-24 L 0,-18 L -19,-24 Z"),
    shape(skin, "M 0,-45 C 12,-30 16,-8 13,10 Q 0,19 -13,10 C -16,-8 -12,-30 0,-45"),
    oval(:white, "-6,2", "5,5"),
    oval(:white, "6,2", "5,5"),
    oval(:black, "-5,3", "1.4,1.4"),
    oval(:black, "5,3", "1.4,1.4"),
  ]
}

pub fn furious_squid() -> List<Mark> {
  squid(:red, 28) + [
    line(
      "M -12,-8 L -1,-1 M 12,-8 L 1,-1 M -19,-6 L -27,-11 M 19,-6 L 27,-11 M -20,2 L -29,2 M 20,2 L 29,2"
    ),
  ]
}

pub fn proposal() -> List<Mark> {
  [
    shape(:copper, "M -3,-42 L 37,-20 L 3,42 L -37,20 Z"),
    shape(:white, "M -2,-35 L 30,-17 L 2,36 L -31,18 Z"),
    shape(:steel, "M 11,-36 L 25,-28 L 21,-21 L 7,-29 Z"),
    line("M -2,-24 L 20,-12 M -6,-17 L 16,-5 M -10,-10 L 3,-3"),
    line("M -15,-1 L -23,15 L 0,28 M -19,13 L -10,10 L -8,16 L 7,8"),
  ]
}

pub fn ink_blot() -> List<Mark> {
  [cloud(:black, "0,0", "19,21", 7), oval(:black, "-16,21", "4,4"), oval(:black, "4,-27", "3,3")]
}

pub fn carrot(is_nibbled: Bool) -> List<Mark> {
  side = if is_nibbled { "Q 1,-9 4,-4 Q -4,0 1,5 Q -1,11 5,13 L 0,30" } else { "Q 8,12 0,30" }
  [
    shape(
      :green,
      "M -2,-13 Q -16,-20 -12,-27 Q -5,-25 -3,-20 Q -4,-28 0,-30 Q 5,-27 3,-20 Q 6,-25 12,-27 Q 15,-19 2,-13 Z",
    ),
    shape(:orange, "M -10,-10 Q 0,-19 10,-10 {side} Q -8,12 -10,-10"),
    line("M -9,-3 L -4,-3 M -7,7 L -3,7 M -4,17 L 0,17"),
  ]
}
