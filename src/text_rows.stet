// Sums up a survey's falls in the rows of the text chart.
import ./endings { Worst }
import ./route { Height, Meters }
import ./survey { Survey }

// The falls from `low` to `high`, which make one row.
pub data TextRow { low: Height, high: Height, worst: Worst }

const max_rows = 40

// The smallest round height that keeps the chart within `max_rows`.
fn row_height(top: Height) -> Meters {
  choices: List<Meters> = [0.25, 0.5, 1, 2, 2.5]
  choices.first_where(height => height * max_rows >= top) else panic("the last covers any route")
}

// The row for this height says that a fall strikes something.
pub spec fn is_marked(feet: Height, rows: [TextRow]) -> Bool {
  any row in rows {
    row.low <= feet <= row.high and row.worst.ending is :ground_strike | :ledge_strike
  }
}

// Returns the rows of a chart that ends at `top`, from the lowest up.
pub fn up_to(surveyed: Survey, top: Height) -> List<TextRow> {
  require top <= surveyed.climb.top

  // No row hides a strike.
  claim every feet: Height {
    if feet <= top and surveyed.struck_from(feet) is not none { is_marked(feet, result) }
  }

  row_size = row_height(top).units
  var rows = List<TextRow>(), start: Size = 0
  while start < top.units {
    end = min(start + row_size, top.units)
    rows.push(sum_up(surveyed, start, end))
    start = end
  }

  rows
}

// Returns the row for the falls at the indexes `start..end`.
simd fn sum_up(surveyed: Survey, start: Size, end: Size) -> TextRow {
  require start < end <= surveyed.climb.top.units
  claim result.low.units == start + 1, result.high.units == end
  claim every feet: Height {
    if start < feet.units <= end and surveyed.struck_from(feet) is not none {
      result.worst.ending is :ground_strike | :ledge_strike
    }
  }

  falls = List.filled_by(end - start, i => surveyed.fall(start + i))
  TextRow { low: falls[0].feet, high: falls[falls.size - 1].feet, worst: endings.worst(falls) }
}
