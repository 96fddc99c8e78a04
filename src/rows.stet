// Finds the times that a span's children take from it. Children with no free microsecond between
// them make one row, so that an arrow's end gets past any number of them in one step.

import ./forest { Forest, Interval }
import ./order { Order, is_in_time_order }
import ./tracks { Place, is_stacked }

// Returns each span's rows, in order. Only children that are drawn inside it count.
pub fn rows_of(order: Order, places: [Place], forest: Forest) -> List<List<Interval>> {
  proved require is_stacked(order.extents, places, order.marks.size)
  proved require order.extents.size == forest.times.size, is_in_time_order(order.marks, forest)
  claim result.size == places.size
  claim every span, rows in result {
    are_apart(rows) and every micros: Int {
      is_in_row(micros, rows) == is_taken(micros, span, places, forest)
    }
  }

  var found = List.filled(places.size, List<Interval>())
  for position, mark in order.marks {
    invariant every rows in found {
      are_apart(rows) and every row in rows {
        every later in order.marks[position..] { row.start <= later.time(forest.times) }
      }
    }

    invariant every span, rows in found {
      every micros: Int {
        is_in_row(micros, rows) == any child, place in places {
          place.inside == span
            and order.extents[child].begin < position
            and is_during(micros, forest.times[child])
        }
      }
    }

    if mark.side is :begin and places[mark.span].inside is some(outer) {
      add(edit found[outer], forest.times[mark.span])
    }
  }

  found
}

fn add(edit rows: List<Interval>, child: Interval) {
  proved require are_apart(rows), every row in rows { row.start <= child.start }
  claim are_apart(rows) and every row in rows { row.start <= child.start }
  claim every micros: Int {
    is_in_row(micros, rows) == (is_in_row(micros, old rows) or is_during(micros, child))
  }

  if rows.last() is some(last) and child.start <= last.end + 1us {
    rows[rows.size - 1] = Interval { start: last.start, end: max(last.end, child.end) }
  } else {
    rows.push(child)
  }
}

// The row that takes a time, if one does.
pub fn row_at(time: Duration, rows: [Interval]) -> Interval? {
  proved require are_apart(rows)
  claim (result is not none) == is_in_row(time.micros(), rows)
  claim if result is some(row) {
    row.start <= time <= row.end
      and (every micros: Int {
        if is_during(micros, row) { is_in_row(micros, rows) }
      })
      and not is_in_row(row.start.micros() - 1, rows)
      and not is_in_row(row.end.micros() + 1, rows)
  }

  row = try rows.get(rows.partition_point(other => other.end < time))
  if row.start <= time { row } else { none }
}

// Whether a child that's drawn inside a span begins, ends or is running at a microsecond.
pub spec fn is_taken(micros: Int, span: Int, places: [Place], forest: Forest) -> Bool {
  places.size == forest.times.size and any child, place in places {
    place.inside is some(outer) and outer == span and is_during(micros, forest.times[child])
  }
}

pub spec fn is_in_row(micros: Int, rows: [Interval]) -> Bool {
  any row in rows { is_during(micros, row) }
}

// Whether there's a free microsecond between each row and the next.
pub spec fn are_apart(rows: [Interval]) -> Bool {
  every j, later in rows {
    every i in 0..j { rows[i].end.micros() + 1 < later.start.micros() }
  }
}

spec fn is_during(micros: Int, times: Interval) -> Bool {
  times.start.micros() <= micros <= times.end.micros()
}
