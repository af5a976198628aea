// The sea's creatures and the shop's goods, as felt toys. Each fits a square of 100, and faces
// right. The paths are SVG's, so that the same toy can go on the canvas and in a list.
import ../rules/kit { Helper }
import ../rules/reef { Visitor }

pub type Part =
  | felt(path: Literal, color: Literal)
  | cord(path: Literal, color: Literal, width: F64)
  | seam(path: Literal)
  | eye(x: F64, y: F64)

pub table of_helper(helper: Helper) -> [Part] {
  :shrimp   => shrimp
  :crab     => crab
  :seahorse => seahorse
  :squid    => squid
  :octopus  => octopus
}

pub table of_visitor(visitor: Visitor) -> [Part] {
  :clownfish => clownfish
  :jellyfish => jellyfish
  :turtle    => turtle
  :manta     => manta
  :whale     => whale
}

const shrimp: List<Part> = [
  :cord("M82 38 C94 28 90 12 72 8 M83 40 C98 38 99 24 94 16", "#f08a7a", 2.0),
  :cord("M54 53 l2 9 M62 52 l3 9 M70 50 l4 8", "#e5705f", 3.0),
  :felt("M42 75 L62 64 C66 74 65 82 60 89Z", "#e5705f"),
  :felt(
    "M84 40 C70 20 30 20 20 50 C15 68 28 82 46 80 L46 70 C36 68 36 56 48 54 C62 53 76 52 84 40Z",
    "#ff9d8a",
  ),
  :seam("M53 28 Q46 40 50 52 M37 33 Q34 46 41 57 M22 52 Q28 60 37 62"),
  :eye(69.0, 38.0),
]

const crab: List<Part> = [
  :cord("M28 62 L12 68 L9 78 M31 68 L20 77 L19 86 M30 52 L19 40", "#c8402f", 5.0),
  :cord("M72 62 L88 68 L91 78 M69 68 L80 77 L81 86 M70 52 L81 40", "#c8402f", 5.0),
  :felt("M19 44 C4 40 4 20 16 16 L19 30 L27 19 C34 28 31 42 19 44Z", "#ea5a43"),
  :felt("M81 44 C96 40 96 20 84 16 L81 30 L73 19 C66 28 69 42 81 44Z", "#ea5a43"),
  :felt("M22 60 C22 36 78 36 78 60 C78 82 22 82 22 60Z", "#ea5a43"),
  :seam("M29 62 C32 75 68 75 71 62"),
  :eye(41.0, 55.0),
  :eye(59.0, 55.0),
]

const seahorse: List<Part> = [
  :felt(
    "M42 46 L24 42 Q20 52 26 62 L42 58Z M39 24 L30 16 L39 14 L37 5 L46 9 L50 2 L55 12Z",
    "#e08a1e",
  ),
  :cord("M47 68 C42 78 44 92 56 92 C66 92 66 80 57 81", "#f7bf3f", 8.0),
  :felt(
    "M38 24 C38 8 60 6 64 20 L80 23 L80 31 L58 33 C54 38 68 44 66 56 C64 68 54 70 50 76 L42 72 C34 56 44 42 38 24Z",
    "#f7bf3f",
  ),
  :seam("M53 42 C62 50 60 60 50 66"),
  :eye(53.0, 21.0),
]

const squid: List<Part> = [
  :felt("M50 3 L74 31 L26 31Z", "#4f9fd6"),
  :cord("M40 64 C36 76 42 82 33 92 M47 66 C44 78 50 84 45 95", "#4f9fd6", 5.0),
  :cord("M60 64 C64 76 58 82 67 92 M53 66 C56 78 50 84 55 95", "#4f9fd6", 5.0),
  :felt("M50 8 C64 22 68 46 65 62 C62 72 38 72 35 62 C32 46 36 22 50 8Z", "#86c9f0"),
  :seam("M37 47 Q50 53 63 47 M50 18 V46"),
  :eye(43.0, 60.0),
  :eye(57.0, 60.0),
]

const octopus: List<Part> = [
  :cord(
    "M32 56 C22 68 8 68 9 56 M38 60 C32 78 22 86 15 79 M46 62 C46 78 42 90 34 91",
    "#9561cf",
    8.0,
  ),
  :cord(
    "M68 56 C78 68 92 68 91 56 M62 60 C68 78 78 86 85 79 M54 62 C54 78 58 90 66 91",
    "#9561cf",
    8.0,
  ),
  :felt("M24 40 C24 4 76 4 76 40 C76 74 24 74 24 40Z", "#b184e6"),
  :seam("M31 36 C32 14 68 14 69 36"),
  :eye(40.0, 47.0),
  :eye(60.0, 47.0),
]

pub const otter: List<Part> = [
  :cord("M20 66 Q8 64 5 52 M26 58 L21 46", "#7a5236", 8.0),
  :felt("M14 64 C18 50 50 50 66 54 C78 58 76 78 60 79 C40 82 18 78 14 64Z", "#96694a"),
  :felt("M31 43 a13 13 0 1 0 26 0 a13 13 0 1 0 -26 0", "#ef7f86"),
  :seam("M35 37 Q46 40 51 52 M42 32 Q52 36 55 46 M24 69 Q42 77 60 72"),
  :cord("M60 62 L51 53 M64 36 h0 M88 36 h0", "#7a5236", 8.0),
  :felt("M59 48 a17 16 0 1 0 34 0 a17 16 0 1 0 -34 0", "#c9a583"),
  :felt("M72 51 h8 l-4 5Z", "#33281f"),
  :eye(69.0, 45.0),
  :eye(83.0, 45.0),
]

const clownfish: List<Part> = [
  :felt("M28 50 L6 34 Q12 50 6 66Z M38 36 Q50 16 68 32Z M44 66 Q50 82 62 68Z", "#e0651a"),
  :felt("M20 50 C34 24 80 22 94 50 C80 78 34 76 20 50Z", "#ff8a33"),
  :cord("M67 35 Q61 50 67 65 M44 36 Q40 50 44 64", "#fff6e8", 7.0),
  :seam("M30 50 H58"),
  :eye(80.0, 46.0),
]

const jellyfish: List<Part> = [
  :cord(
    "M32 48 q-8 12 0 22 t0 20 M44 48 q-7 12 0 24 t0 23 M56 48 q7 12 0 24 t0 23 M68 48 q8 12 0 22 t0 20",
    "#e58fc4",
    4.0,
  ),
  :felt("M18 48 C16 2 84 2 82 48 q-8 10 -16 0 q-8 10 -16 0 q-8 10 -16 0 q-8 10 -16 0Z", "#f7b8de"),
  :seam("M26 38 C28 13 72 13 74 38"),
  :eye(41.0, 37.0),
  :eye(59.0, 37.0),
]

const turtle: List<Part> = [
  :felt("M70 48 C78 34 98 38 97 50 C96 60 80 62 70 58Z M24 58 L8 72 Q22 76 34 62Z", "#9fd08a"),
  :felt("M14 58 C14 18 76 18 76 58 Q45 68 14 58Z", "#4a9459"),
  :felt("M56 58 C52 70 44 80 36 85 C56 86 68 74 70 58Z", "#9fd08a"),
  :seam("M19 54 Q45 62 71 54 M36 32 L32 44 L38 57 M54 32 L58 44 L52 57 M32 44 H58"),
  :eye(87.0, 47.0),
]

const manta: List<Part> = [
  :cord("M32 50 Q16 54 2 46 M82 43 L94 41 M82 57 L94 59", "#586fa8", 3.5),
  :felt(
    "M86 50 C86 32 62 26 42 6 C44 26 42 40 26 50 C42 60 44 74 42 94 C62 74 86 68 86 50Z",
    "#6f88c4",
  ),
  :seam("M50 24 Q62 50 50 76 M38 50 H70"),
  :eye(77.0, 42.0),
  :eye(77.0, 58.0),
]

const whale: List<Part> = [
  :felt(
    "M98 52 C98 24 58 26 42 40 C32 48 22 48 18 40 C24 36 26 30 25 25 C20 28 16 30 14 34 C11 30 6 29 1 29 C2 35 6 40 10 42 C14 82 98 84 98 52Z",
    "#5b93c7",
  ),
  :felt("M97 57 C90 76 52 77 32 66 C54 68 76 64 97 57Z", "#d6e8f5"),
  :felt("M62 60 C58 70 52 76 44 79 C44 70 46 64 50 59Z", "#4478ab"),
  :seam("M44 45 C58 34 84 31 92 45"),
  :eye(78.0, 53.0),
]

pub const hook: List<Part> = [
  :cord("M16 86 L80 18 C88 10 76 4 70 14", "#b9803f", 6.0),
  :cord("M16 86 L44 56", "#c8434f", 14.0),
  :seam("M17 85 L43 57"),
]

pub const ball: List<Part> = [
  :cord("M58 80 C74 92 82 76 94 86", "#d9606a", 3.5),
  :felt("M14 48 a34 34 0 1 0 68 0 a34 34 0 1 0 -68 0", "#ef7f86"),
  :cord("M22 30 Q52 36 64 76 M32 20 Q62 26 74 66 M48 16 Q72 26 80 52", "#c8434f", 2.5),
  :cord("M16 52 L34 36 M21 66 L44 43 M33 77 L52 53 M48 80 L58 65", "#c8434f", 2.5),
]

pub const skein: List<Part> = [
  :felt("M8 72 C0 50 50 8 78 14 C102 22 96 40 82 54 C60 78 20 96 8 72Z", "#5fb8b0"),
  :cord("M12 68 Q40 30 82 20 M16 76 Q54 44 88 28 M28 80 Q66 62 88 38", "#3a8c88", 2.5),
  :felt("M33 33 L50 21 L72 62 L54 74Z", "#e9d5ac"),
  :seam("M43 31 L61 64"),
]
