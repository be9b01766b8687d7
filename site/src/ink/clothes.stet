// Drawings of the things to wear. Each stands upright, and is at its widest along y = 0.
import ./marks { Mark, Wash, burst, cloud, line, oval, shape }

pub fn sombrero() -> List<Mark> {
  [
    oval(:red, "-56,14", "4,4"),
    oval(:red, "-38,18", "4,4"),
    oval(:red, "38,18", "4,4"),
    oval(:red, "56,14", "4,4"),
    oval(:straw, "0,-2", "75,11"),
    shape(:straw, "M -24,-2 C -20,-30 -14,-50 0,-50 C 14,-50 20,-30 24,-2 Q 0,6 -24,-2"),
    shape(:red, "M -23,-8 L -20,-21 Q 0,-15 20,-21 L 23,-8 Q 0,0 -23,-8"),
    shape(:green, "M -75,-2 Q 0,12 75,-2 C 60,20 -60,20 -75,-2"),
    line(
      "M -56,3 L -46,10 L -37,4 L -28,12 L -19,6 L -9,13 L 0,6 L 9,13 L 19,6 L 28,12 L 37,4 L 46,10 L 56,3"
    ),
  ]
}

pub fn helmet() -> List<Mark> {
  [
    shape(:white, "M -24,8 C -50,22 -66,2 -47,-24 C -50,-4 -40,0 -20,-10 Z"),
    shape(:white, "M 24,8 C 50,22 66,2 47,-24 C 50,-4 40,0 20,-10 Z"),
    line("M -38,12 L -35,4 M -48,8 L -43,3 M 38,12 L 35,4 M 48,8 L 43,3"),
    shape(:steel, "M -29,8 C -30,-38 30,-38 29,8 Z"),
    shape(:straw, "M -4,4 L -4,-26 L 0,-33 L 4,-26 L 4,4 Z"),
    shape(:straw, "M -31,2 Q 0,6 31,2 L 31,11 Q 0,15 -31,11 Z"),
    line("M -21,8 L -20,8 M -8,9 L -7,9 M 7,9 L 8,9 M 20,8 L 21,8"),
  ]
}

pub fn top_hat() -> List<Mark> {
  [
    oval(:black, "0,0", "48,8"),
    shape(:black, "M -24,-1 L -27,-44 L 27,-44 L 24,-1 Q 0,5 -24,-1"),
    shape(:red, "M -24,-3 L -25,-14 Q 0,-8 25,-14 L 24,-3 Q 0,3 -24,-3"),
    oval(:slate, "0,-44", "27,5"),
  ]
}

pub fn hare() -> List<Mark> {
  [
    shape(:white, "M -10,-62 C -26,-98 -2,-100 -2,-64 Z M 2,-64 C 4,-100 28,-94 10,-62 Z"),
    shape(
      :pink,
      "M -7,-68 Q -16,-84 -11,-85 Q -6,-82 -7,-68 M 7,-68 Q 7,-82 12,-84 Q 16,-82 7,-68",
    ),
    oval(:white, "0,-55", "16,13"),
    oval(:black, "-6,-58", "1.2,1.2"),
    oval(:black, "6,-58", "1.2,1.2"),
    line("M -4,-49 Q 0,-48 0,-53 Q 0,-48 4,-49 M -11,-52 L -23,-55 M 11,-52 L 23,-55"),
    oval(:white, "-14,-41", "5,4"),
    oval(:white, "14,-41", "5,4"),
  ]
}

pub fn wig() -> List<Mark> {
  [
    cloud(:orange, "0,-20", "27,28", 10),
    cloud(:orange, "-27,1", "14,15", 6),
    cloud(:orange, "27,1", "14,15", 6),
    line("M -28,6 C -37,0 -26,-9 -23,-1 Q -24,3 -28,0 M 28,6 C 37,0 26,-9 23,-1 Q 24,3 28,0"),
    line("M -14,-10 Q -16,-24 -6,-28 M 14,-10 Q 16,-24 6,-28 M -5,-4 Q -7,-14 0,-19 Q 7,-14 5,-4"),
    shape(:pink, "M 0,-38 L -12,-45 L -12,-31 L 12,-45 L 12,-31 Z"),
  ]
}

pub fn frizzed_wig() -> List<Mark> {
  [
    burst(:orange, "0,-8", "70,34", 22),
    burst(:yellow, "0,-8", "40,19", 14),
    shape(:pink, "M 0,-36 L -12,-43 L -12,-29 L 12,-43 L 12,-29 Z"),
  ]
}

pub fn tutu(skirt: Wash, frill: Wash) -> List<Mark> {
  [
    cloud(skirt, "0,0", "62,21", 18),
    cloud(frill, "0,-3", "47,14", 14),
    line(
      "M -27,-5 L -39,-3 M -20,-3 L -28,4 M -8,-1 L -11,7 M 8,-1 L 11,7 M 20,-3 L 28,4 M 27,-5 L 39,-3"
    ),
    shape(skirt, "M -26,-15 Q 0,-10 26,-15 L 25,-7 Q 0,1 -25,-7 Z"),
  ]
}

pub fn life_ring() -> List<Mark> {
  [
    shape(:white, "M -27,-13 C -66,-6 -54,17 0,17 C 54,17 66,-6 27,-13 L 27,-5 Q 0,4 -27,-5 Z"),
    shape(:red, "M -9,-1 L 9,-1 Q 12,8 10,17 L -10,17 Q -12,8 -9,-1"),
    shape(:red, "M -27,-5 Q -42,-8 -50,1 Q -47,9 -35,13 Q -35,2 -27,-5"),
    shape(:red, "M 27,-5 Q 42,-8 50,1 Q 47,9 35,13 Q 35,2 27,-5"),
    line("M -27,-13 Q 0,-17 27,-13"),
  ]
}

pub fn glove() -> List<Mark> {
  fingers =
    "C -21,-24 -12,-26 -10,-8 C -14,-36 -2,-36 -2,-10 C -2,-40 9,-38 6,-9 C 10,-34 20,-30 13,2"
  [
    shape(:yellow, "M -11,26 L -11,16 Q -17,8 -17,-4 {fingers} C 26,-12 30,-2 11,17 L 11,26 Z"),
    shape(:yellow, "M -13,25 L 13,25 L 13,31 L -13,31 Z"),
  ]
}

pub fn inflated_glove() -> List<Mark> {
  left = "C -26,26 -38,18 -42,9 C -76,14 -76,-12 -41,-9 L -36,-17 C -62,-40 -42,-54 -23,-28"
  right = "C 42,-56 62,-40 36,-17 L 41,-9 C 76,-12 76,14 42,9 C 38,18 26,26 7,28"
  [
    shape(:yellow, "M -6,26 L -11,37 L 11,37 L 6,26 Z"),
    shape(:yellow, "M -7,28 {left} L -12,-32 C -16,-70 14,-70 11,-32 L 22,-28 {right} Z"),
    shape(:white, "M -29,-4 Q -25,-18 -10,-21 Q -21,-13 -29,-4"),
  ]
}

pub fn umbrella() -> List<Mark> {
  [
    line("M 0,-44 L 0,20 C 0,29 -9,29 -9,20"),
    shape(:violet, "M 0,-38 L 11,2 Q 6,0 4,6 Q 0,1 -4,6 Q -6,0 -11,2 Z"),
    line("M 0,-38 L 4,6 M 0,-38 L -4,6 M -7,-12 L 8,-9"),
  ]
}

pub fn open_umbrella() -> List<Mark> {
  hem = "Q 62,-9 47,2 Q 32,-8 16,3 Q 0,-7 -16,3 Q -32,-8 -47,2 Q -62,-9 -78,0"
  [
    line("M 0,-50 L 0,20 C 0,30 -11,30 -11,20"),
    shape(:violet, "M -78,0 C -54,-54 54,-54 78,0 {hem}"),
    shape(:white, "M 0,-40 Q 36,-32 47,2 Q 32,-8 16,3 Q 14,-24 0,-40"),
    shape(:white, "M 0,-40 Q -36,-32 -47,2 Q -32,-8 -16,3 Q -14,-24 0,-40"),
  ]
}
