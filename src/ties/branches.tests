import random
import ../recording { Recording }
import ../samples { span }

// A span's ancestors from the top down, and then the span itself.
fn line_of(index: Size, forest: Forest) -> List<Size> {
  var line: List<Size> = [index]
  while forest.parents_in_lane[line[0]] is some(parent) { line.insert(0, parent) }
  line
}

test "the siblings are where the two lines of ancestors first differ" (seed: u32) {
  var rng = random.new(seed)
  var spans = List.filled_by(40, id => {
    parent = id - 1 - rng.below(3)
    span(id, 0, 0, if parent < 0 { none } else { parent })
  })

  rng.shuffle(edit spans)
  forest = Forest.of(Recording { spans })
  jumps = jumps_of(forest)
  for _ in 0..20 {
    (a, b) = (rng.below(40), rng.below(40))
    (left, right) = (line_of(a, forest), line_of(b, forest))
    var depth = 0
    while depth + 1 < min(left.size, right.size) and left[depth] == right[depth] { depth += 1 }
    expect siblings_above(a, b, jumps, forest) == (left[depth], right[depth])
  }
}
