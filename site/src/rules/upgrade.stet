// What coins can buy, in the order that it's offered.
pub table Upgrade | label: Str     | price: Int | benefit: Str {
  fourth_jar      | "A fourth jar" | 40         | "One more strip to tend."
  broad_nib       | "A broad nib"  | 90         | "Half as much ink again in every spot."
  fifth_jar       | "A fifth jar"  | 150        | "As many as anyone can watch."
}
