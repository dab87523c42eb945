// The sign painter's capitals. Each is the path of the brush, so that it can be seen being written,
// and looks the same whatever fonts a device has.

// A letter's top is at 0, and it stands on this line.
pub const height = 10.0

pub const gap = 3.5

pub table glyph(letter: Char) -> (F64, Str)? {
  ' '        => (1.5, "")
  'A'        => (8.0, "M0 10 Q2.4 5.4 4 0 Q5.6 5.4 8 10 M1.4 6.9 Q4 6 6.5 6.7")
  'B'        => (6.2, "M0 0 V10 M-.8 0 H2.6 C6.6 0 6.4 4.6 2.4 4.6 H0 M2.4 4.6 C7.6 4.4 7.4 10 2.6 10 H-.8")
  'C'        => (7.2, "M7 2.2 V1 C4 -1.4 0 .4 0 5 C0 10 4.6 11.2 7.2 8.6")
  'D'        => (7.2, "M0 0 V10 M-.8 0 H2 C9 0 9 10 2 10 H-.8")
  'E'        => (5.8, "M0 0 V10 M-.8 0 H5.5 V1.4 M0 4.7 H4 M-.8 10 H5.8 V8.4")
  'F'        => (5.4, "M0 0 V10 M-.8 0 H5.6 V1.4 M0 4.9 H4 M-.8 10 H1")
  'G'        => (7.6, "M7 2.2 V1 C4 -1.4 0 .4 0 5 C0 10 4.4 11 7.2 9 V5.6 M4.8 5.6 H7.8")
  'H'        => (6.8, "M0 0 V10 M6.8 0 V10 M0 4.8 H6.8 M-.8 0 H.8 M6 0 H7.6 M-.8 10 H.8 M6 10 H7.6")
  'I'        => (1.0, "M.5 0 V10 M-.4 0 H1.4 M-.4 10 H1.4")
  'J'        => (4.6, "M4.2 0 V7 C4.2 11 0 10.8 0 7.8 M3 0 H5.2")
  'K'        => (6.8, "M0 0 V10 M6.2 0 L0 5.8 M2 4 Q4.4 9.6 7 10 M-.8 0 H.8 M-.8 10 H.8")
  'L'        => (5.4, "M0 0 V10 M-.8 10 H5.5 V8.4 M-.8 0 H.9")
  'M'        => (9.4, "M0 10 L.7 0 L4.7 8.6 L8.7 0 L9.4 10 M-.8 10 H.8 M8.6 10 H10.2")
  'N'        => (7.0, "M0 10 V0 L7 10 V0 M-.8 10 H.8 M6.2 0 H7.8")
  'O'        => (8.2, "M4.1 0 C-1.4 0 -1.4 10 4.1 10 C9.6 10 9.6 0 4.1 0")
  'P'        => (5.8, "M0 0 V10 M-.8 0 H2.4 C7.2 0 7.2 5.7 2.2 5.7 H0 M-.8 10 H1")
  'Q'        => (8.2, "M4.1 0 C-1.4 0 -1.4 10 4.1 10 C9.6 10 9.6 0 4.1 0 M3.6 7.6 C6 8 6.4 12.4 10 11.6")
  'R'        => (6.8, "M0 0 V10 M-.8 0 H2.4 C7 0 7 5.2 2.2 5.2 H0 M2.6 5.2 Q4.6 10 7 10 M-.8 10 H.9")
  'S'        => (6.0, "M5.5 2 V.8 C1 -1.8 -2.4 3 2.8 4.8 C8.8 7 5.2 12 0 9.2 V7.8")
  'T'        => (7.2, "M0 1.5 V0 H7.2 V1.5 M3.6 0 V10 M2.6 10 H4.6")
  'U'        => (7.0, "M0 0 V6.2 C0 11.4 7 11.4 7 6.2 V0 M-.8 0 H.8 M6.2 0 H7.8")
  'V'        => (7.6, "M0 0 L3.8 10 L7.6 0 M-.7 0 H.8 M6.8 0 H8.3")
  'W'        => (11.4, "M0 0 L2.8 10 L5.7 1 L8.6 10 L11.4 0 M-.7 0 H.8 M10.6 0 H12.1")
  'X'        => (7.0, "M.2 0 L7 10 M6.8 0 L0 10")
  'Y'        => (7.2, "M0 0 L3.6 5.6 V10 M7.2 0 L3.6 5.6 M2.6 10 H4.6 M-.7 0 H.8 M6.4 0 H7.9")
  'Z'        => (6.4, "M.2 1.4 V0 H6.2 L0 10 H6.4 V8.4")
  '0'        => (6.0, "M3 0 C-1 0 -1 10 3 10 C7 10 7 0 3 0")
  '1'        => (3.2, "M0 1.8 L2.2 0 V10 M1 10 H3.4")
  '2'        => (5.8, "M.2 2.2 C.8 -1.4 7.6 -.4 4.8 4.4 L0 10 H5.8")
  '3'        => (5.6, "M.3 1.2 C4 -2.2 8 3.4 2.2 4.6 C8.4 5 5.6 12.6 0 9")
  '4'        => (6.4, "M4.8 10 V0 L0 7 H6.4")
  '5'        => (5.6, "M5.2 0 H.9 L.4 4.4 C7.4 1.6 7.4 13 0 9.2")
  '6'        => (5.8, "M4.6 0 C-1.2 1.4 -1.2 10 3 10 C7.6 10 6.6 1.8 .2 5.4")
  '7'        => (5.6, "M0 1.2 V0 H5.8 Q2.6 5 2 10")
  '8'        => (5.8, "M2.9 4.6 C-1 3.4 0 0 2.9 0 C5.8 0 6.8 3.4 2.9 4.6 C-1.6 6 -.4 10 2.9 10 C6.2 10 7.4 6 2.9 4.6")
  '9'        => (5.8, "M1.2 10 C7 8.6 7 0 2.8 0 C-1.8 0 -.8 8.2 5.6 4.6")
  '&'        => (8.0, "M8 10 C5 9 -1 1.6 2.4 .2 C5.6 -.8 6.4 3 2.6 4.8 C-3 8 3.6 14 7.6 5.4")
  '\''       => (0.2, "M.4 -.2 Q.6 1.6 -.3 2.6")
  ','        => (0.6, "M.4 9.4 Q.6 11 -.4 11.8")
  '.'        => (0.4, "M.2 9.6 V10")
  '·'        => (0.4, "M.2 4.8 V5.2")
  '-' or '–' => (3.4, "M0 5.6 H3.4")
  else       => none
}

pub fn width_of(text: Str) -> F64 {
  var width = -gap
  for letter in text.chars {
    width += (glyph(letter)?.0 else panic("the alphabet lacks a letter")) + gap
  }

  width
}

expect width_of("AN") == 8.0 + gap + 7.0
