// The letter stands for a costume in a picture's text.
pub table Costume | label: Str | letter: u8 {
  gold            | "Gold"     | 'Y'
  green           | "Green"    | 'G'
  blue            | "Blue"     | 'B'
  white           | "White"    | 'W'
  pink            | "Pink"     | 'P'
  red             | "Red"      | 'R'
}
