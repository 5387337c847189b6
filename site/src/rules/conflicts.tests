import ./helpers { section }

// A part of one note, whose singers reach it only at these shifts.
fn fitting_at(shifts: [Int]) -> Section {
  section((60, 60), shifts.map(shift => (60 + shift, 60 + shift)))
}

test "there's no conflict while one key is left" {
  expect conflicts([fitting_at([0, 1]), fitting_at([1, 2])]).is_empty()
}

test "two parts that pull opposite ways are named, and a bystander isn't" {
  expect conflicts([fitting_at([-2, -1]), fitting_at([-1, 0, 1]), fitting_at([1, 2])]) == [[0, 2]]
}

test "every conflicting pair is named" {
  expect conflicts([fitting_at([-1]), fitting_at([-1]), fitting_at([1])]) == [[0, 2], [1, 2]]
}

test "a part that fits nowhere is named alone, and doesn't hide a pair" {
  expect conflicts([fitting_at([0]), fitting_at([]), fitting_at([1])]) == [[0, 2], [1]]
}

test "three parts can conflict when no two do" {
  choir = [fitting_at([0, 2]), fitting_at([0, 2, 4]), fitting_at([2, 4]), fitting_at([0, 4])]
  expect conflicts(choir) == [[0, 2, 3]]
}

test "in every choir of four over three keys, no part is named needlessly" {
  // Each bit of a part's mask is a shift at which it fits.
  for choice in 0..4096 {
    masks = List.filled_by(4, part => (choice >> (3 * part)) & 7)
    choir = masks.map(mask => fitting_at([0, 1, 2].filter(bit => ((mask >> bit) & 1) == 1)))
    for group in conflicts(choir) {
      for excused in group {
        var shared = 7
        for part in group {
          if part != excused { shared &= masks[part] }
        }

        expect shared != 0
      }
    }
  }
}
