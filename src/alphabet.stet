// A child's handwriting, as strokes of x,y points. Capitals go from y = 0 down to the baseline at
// 14, and small letters start at 5. Semicolons separate strokes, and ~ starts a curved one.

pub const baseline = 14.0

pub table letter_strokes(letter: Char) -> Str? {
  'A'         => "0,14 5,0 10,14; 2,9 8,9"
  'B'         => "0,0 0,14; ~0,0 5,0 7,3 5,6 1,7; ~1,7 6,7 9,10 6,14 0,14"
  'C'         => "~10,2 6,0 2,2 0,7 2,12 6,14 10,12"
  'D'         => "0,0 0,14; ~0,0 6,1 10,7 6,13 0,14"
  'E'         => "8,0 0,0 0,14 8,14; 0,7 6,7"
  'F'         => "8,0 0,0 0,14; 0,7 6,7"
  'G'         => "~10,2 6,0 2,2 0,7 2,12 6,14 10,12 10,8; 6,8 11,8"
  'H'         => "0,0 0,14; 9,0 9,14; 0,7 9,7"
  'I'         => "3,0 3,14; 0,0 6,0; 0,14 6,14"
  'J'         => "~7,0 7,9 6,13 3,14 0,11; 3,0 10,0"
  'K'         => "0,0 0,14; 8,0 0,7 9,14"
  'L'         => "0,0 0,14 8,14"
  'M'         => "0,14 1,0 6,9 11,0 12,14"
  'N'         => "0,14 0,0 9,14 9,0"
  'O'         => "~6,0 2,2 0,7 2,12 6,14 10,12 12,7 10,2 5,0"
  'P'         => "0,0 0,14; ~0,0 5,0 8,4 5,8 0,8"
  'Q'         => "~6,0 2,2 0,7 2,12 6,14 10,12 12,7 10,2 5,0; 7,10 12,15"
  'R'         => "0,0 0,14; ~0,0 5,0 8,3 5,7 0,7; 3,7 9,14"
  'S'         => "~8,1 4,0 0,3 2,6 6,8 8,11 4,14 0,12"
  'T'         => "0,0 10,0; 5,0 5,14"
  'U'         => "~0,0 0,8 1,12 5,14 9,12 10,8 10,0"
  'V'         => "0,0 5,14 10,0"
  'W'         => "0,0 3,14 7,4 11,14 14,0"
  'X'         => "0,0 9,14; 9,0 0,14"
  'Y'         => "0,0 5,7 10,0; 5,7 5,14"
  'Z'         => "0,0 9,0 0,14 9,14"
  'a'         => "~7,7 4,5 1,7 0,10 2,14 5,13 7,10; 7,5 7,11 8,14"
  'b'         => "0,0 0,14; ~0,8 3,5 6,6 7,10 4,14 0,13"
  'c'         => "~7,6 4,5 1,7 0,10 3,14 7,13"
  'd'         => "~7,7 4,5 1,7 0,10 2,14 5,13 7,10; 7,0 7,14"
  'e'         => "~0,10 4,10 7,8 4,5 1,7 0,10 3,14 7,13"
  'f'         => "~7,1 4,0 2,3 2,8 2,14; 0,6 6,6"
  'g'         => "~7,7 4,5 1,7 0,10 3,13 7,10; ~7,5 7,13 6,18 3,19 0,17"
  'h'         => "0,0 0,14; ~0,9 3,5 6,6 7,9 7,14"
  'i'         => "0,6 0,14; 0,1"
  'j'         => "~4,6 4,14 3,18 0,18; 4,1"
  'k'         => "0,0 0,14; 6,5 0,10 7,14"
  'l'         => "~0,0 0,9 0,13 2,14"
  'm'         => "0,5 0,14; ~0,8 3,5 5,7 5,14; ~5,8 8,5 10,7 11,14"
  'n'         => "0,5 0,14; ~0,9 3,5 6,6 7,9 7,14"
  'o'         => "~4,5 1,6 0,10 2,13 5,14 8,10 7,6 3,5"
  'p'         => "0,5 0,19; ~0,8 3,5 6,6 7,10 4,14 0,13"
  'q'         => "~7,7 4,5 1,7 0,10 2,14 5,13 7,10; 7,5 7,19 9,17"
  'r'         => "0,5 0,14; ~0,9 3,5 6,6"
  's'         => "~6,6 3,5 0,7 3,9 6,12 3,14 0,13"
  't'         => "~2,1 2,10 3,14 6,13; 0,5 6,5"
  'u'         => "~0,5 0,11 2,14 5,13 7,10; 7,5 7,14"
  'v'         => "0,5 4,14 8,5"
  'w'         => "0,5 3,14 6,7 9,14 12,5"
  'x'         => "0,5 7,14; 7,5 0,14"
  'y'         => "0,5 4,13; 8,5 2,19"
  'z'         => "0,5 7,5 0,14 7,14"
  '0'         => "~4,0 1,2 0,7 1,12 4,14 7,12 8,7 7,2 4,0"
  '1'         => "0,3 3,0 3,14"
  '2'         => "~0,3 4,0 8,3 5,9 0,14; 0,14 8,14"
  '3'         => "~0,2 4,0 7,3 3,7; ~3,7 7,8 8,11 4,14 0,12"
  '4'         => "5,0 0,10 9,10; 6,5 6,14"
  '5'         => "7,0 1,0 0,6; ~0,6 5,6 8,10 4,14 0,13"
  '6'         => "~6,0 2,3 0,9 1,13 5,14 8,10 5,7 0,9"
  '7'         => "0,0 8,0 3,14"
  '8'         => "~4,0 1,3 4,7 8,11 4,14 0,11 4,7 7,3 4,0"
  '9'         => "~8,3 4,0 0,4 3,7 8,4; 8,2 7,14"
  '.'         => "0,14"
  ','         => "1,13 0,17"
  ':'         => "0,6; 0,13"
  '!'         => "0,0 0,9; 0,14"
  '?'         => "~0,3 4,0 7,3 4,7 3,10; 3,14"
  '-'         => "0,8 5,8"
  '+'         => "0,8 8,8; 4,4 4,12"
  '/'         => "6,0 0,15"
  '('         => "~4,-1 1,3 0,8 1,12 4,17"
  ')'         => "~0,-1 3,3 4,8 3,12 0,17"
  '&'         => "~10,14 4,7 2,3 5,0 7,3 0,10 3,14 7,13 10,8"
  '"'         => "0,0 0,4; 3,0 3,4"
  '\'' or '’' => "1,0 0,4"
  else        => none
}

// An accent is centered on x = 0, and placed for a small letter.
pub table accent_strokes(accent: Char) -> Str? {
  '\u{300}' => "-2,-1 1,2"
  '\u{301}' => "2,-1 -1,2"
  '\u{302}' => "-3,2 0,-1 3,2"
  '\u{303}' => "~-3,2 -1,0 1,2 3,0"
  '\u{308}' => "-2,1; 2,1"
  '\u{30c}' => "-3,-1 0,2 3,-1"
  else      => none
}
