// The figures on the sisters' cloths. Each is drawn around (0, 0), and reaches about 100 from it.

pub type Motif = ripples | fish | cowries | fans | hibiscus | leaves

// The colours that a palette fills in. `bare` is cloth that the wax kept clean.
pub type Dye = dark | bright | accent | bare

// SVG path data, which is repeated `copies` times around the centre.
pub data Shape { path: Text, dye: Dye, copies: Int = 1 }

fn shape(path: Str, dye: Dye, copies: Int = 1) -> Shape { Shape { path, dye, copies } }

fn disc(x: Int, y: Int, radius: Int) -> Text {
  "M{x - radius} {y}a{radius} {radius} 0 1 0 {2 * radius} 0a{radius} {radius} 0 1 0 {-2 * radius} 0Z"
}

// From the back to the front.
pub fn Motif.shapes(self) -> List<Shape> {
  match self {
    :ripples => [
      shape(disc(0, 0, 100), :dark),
      shape(disc(0, -87, 8), :bare, 22),
      shape(disc(0, 0, 74), :bright),
      shape("M-11-52L0-73L11-52Z", :dark, 14),
      shape(disc(0, 0, 52), :accent),
      shape(disc(0, 0, 34), :bare),
      shape(disc(0, 0, 21), :bright),
      shape(disc(0, 0, 8), :dark),
    ]
    :fish => [
      shape("M-52 0L-108-46Q-88 0-108 46Z", :accent),
      shape("M-30-34L-22-78Q22-74 40-42ZM-30 34L-22 78Q22 74 40 42Z", :accent),
      shape("M-70 0C-30-66 66-70 108 0C66 70-30 66-70 0Z", :bright),
      shape("M-40-28Q-22 0-40 28L-26 36Q-4 0-26-36Z", :dark),
      shape("M-10-44Q14 0-10 44L6 48Q32 0 6-48Z", :dark),
      shape("M44-48Q88-34 108 0Q88 34 44 48Q24 0 44-48Z", :bare),
      shape(disc(68, -8, 15), :accent),
      shape(disc(69, -8, 5), :dark),
    ]
    :cowries => [
      shape("M0 0L52-76L78-78L76-52Z", :accent, 4),
      shape("M0-14C-50-26-44-92 0-112C44-92 50-26 0-14Z", :bright, 4),
      shape("M0-26C-30-36-27-84 0-99C27-84 30-36 0-26Z", :bare, 4),
      shape("M0-34Q-7-62 0-91Q7-62 0-34ZM-12-48H12ZM-14-62H14ZM-11-76H11Z", :dark, 4),
      shape(disc(0, 0, 17), :accent),
    ]
    :fans => [
      shape("M-32 92L0 56L32 92Z", :accent),
      shape("M0 76L-108-14A118 118 0 0 1 108-14Z", :dark),
      shape("M0 66L-94-12A21 21 0 0 1-68-44ZM0 66L94-12A21 21 0 0 0 68-44Z", :bright),
      shape("M0 66L-64-48A22 22 0 0 1-25-67ZM0 66L64-48A22 22 0 0 0 25-67Z", :bare),
      shape("M0 66L-21-66A22 22 0 0 1 21-66Z", :bright),
      shape("M0 72L-50 30A58 58 0 0 1 50 30Z", :accent),
      shape("{disc(-24, 30, 7)}{disc(0, 20, 7)}{disc(24, 30, 7)}", :bare),
    ]
    :hibiscus => [
      shape("M0 0Q-34 62 0 116Q34 62 0 0Z", :dark, 5),
      shape("M0 0C-62-36-66-100-20-98Q0-112 20-98C66-100 62-36 0 0Z", :bright, 5),
      shape("M0 0Q-36-46-20-68L-9-54L0-80L9-54L20-68Q36-46 0 0Z", :accent, 5),
      shape(disc(0, 0, 25), :dark),
      shape(disc(0, -14, 6), :bare, 6),
    ]
    :leaves => [
      shape("M-122 0C-60-86 60-86 122 0C60 86-60 86-122 0Z", :dark),
      shape("M-104 0C-52-68 52-68 104 0Z", :bright),
      shape("M-104 0C-52 68 52 68 104 0Z", :accent),
      shape("M-74 0L-46-42L-60 0L-46 42ZM-38 0L-4-51L-22 0L-4 51Z", :dark),
      shape("M0 0L36-45L16 0L36 45ZM38 0L68-31L52 0L68 31Z", :dark),
      shape("M-112 0Q0-15 112 0Q0 15-112 0Z", :bare),
    ]
  }
}

// The small figure that fills the gaps between the large ones.
pub fn Motif.filler(self) -> List<Shape> {
  match self {
    :ripples | :fans => [shape("M0-30L9-9L30 0L9 9L0 30L-9 9L-30 0L-9-9Z", :bare)]
    :fish => [shape("{disc(0, 0, 13)}{disc(22, -18, 8)}{disc(-20, 16, 7)}", :bare)]
    :cowries | :leaves => [shape(disc(0, 0, 21), :bare), shape(disc(0, 0, 10), :accent)]
    :hibiscus => [shape(disc(0, -13, 10), :bare, 3)]
  }
}

// In degrees. Neighbouring rows take one each, so that the cloth has a rhythm.
pub table Motif.turns(self) -> [Int; 2] {
  :ripples  => [0, 8]
  :fish     => [-18, 162]
  :cowries  => [0, 45]
  :fans     => [0, 180]
  :hibiscus => [0, 36]
  :leaves   => [-38, 38]
}
