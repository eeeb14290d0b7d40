// Small panels are few, so the fresh ones soon repeat. A repeat has the same set of sides as a
// panel in the book, or as a fresh one of its own grade with a lower number.
import ./grade { Grade }

const last_compared = 200

// Only the first 200 of each grade are compared, so no later one counts as a repeat.
pub fn is_repeat(grade: Grade, number: Int) -> Bool {
  number <= last_compared and not originals[Int(grade)].has(number)
}

// For each grade in order, the numbers that aren't repeats. They're written out since making 800
// panels would hold up a screen, and is too much for a constant. repeats.tests works them out.
const originals: List<List<Int>> = [
  [
    2, 3, 4, 5, 6, 8, 11, 12, 13, 14, 15, 16, 19, 21, 22, 25, 27, 29, 30, 33, 37, 39, 49, 56, 64,
    71, 74, 77, 118, 123, 127, 134, 179, 196,
  ],
  [
    1, 2, 3, 4, 5, 7, 8, 10, 12, 14, 17, 19, 20, 21, 24, 25, 30, 31, 33, 37, 39, 40, 52, 55, 57, 60,
    72, 84, 96, 97, 99, 134, 147, 175,
  ],
  [
    1, 2, 3, 4, 5, 7, 8, 10, 11, 12, 13, 14, 16, 17, 18, 20, 21, 22, 23, 24, 25, 27, 28, 29, 30, 31,
    34, 35, 36, 38, 39, 40, 42, 44, 47, 49, 51, 52, 53, 54, 55, 56, 58, 59, 61, 63, 72, 73, 74, 76,
    81, 82, 84, 85, 87, 88, 90, 92, 94, 95, 97, 102, 111, 114, 121, 135, 144, 145, 155, 156, 166,
    167, 181, 188, 189, 195, 196,
  ],
  [
    1, 2, 3, 4, 5, 6, 7, 11, 12, 13, 16, 22, 28, 30, 31, 32, 36, 40, 45, 46, 51, 63, 72, 78, 79, 87,
    102, 115, 151, 167, 172, 189, 199,
  ],
]
