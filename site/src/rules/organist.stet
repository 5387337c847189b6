// How many sharps or flats the organist can play.

pub table Organist | most: Int? | label: Str {
  any_key          | none       | "any key"
  up_to_1          | 1          | "up to 1 sharp or flat"
  up_to_2          | 2          | "up to 2 sharps or flats"
  up_to_3          | 3          | "up to 3 sharps or flats"
  up_to_4          | 4          | "up to 4 sharps or flats"
  up_to_5          | 5          | "up to 5 sharps or flats"
}
