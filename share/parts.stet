// The four parts, in score order. `in_words` is for the middle of a sentence.
pub table Part  | title: Str  | short_title: Str | in_words: Str {
  first_violin  | "Violin I"  | "Vn I"           | "first violin"
  second_violin | "Violin II" | "Vn II"          | "second violin"
  viola         | "Viola"     | "Va"             | "viola"
  cello         | "Cello"     | "Vc"             | "cello"
}
