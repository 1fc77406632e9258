// The four seats of a quartet, in the order of a score.

pub table Seat  | title: Str  | short: Str {
  first_violin  | "Violin I"  | "Vn I"
  second_violin | "Violin II" | "Vn II"
  viola         | "Viola"     | "Va"
  cello         | "Cello"     | "Vc"
}
