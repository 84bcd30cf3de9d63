// Checks known percentiles of 16 million values that are half zeros.

import half { BF16, F16 }
import halfsort { Half, Order }

const size = 16_000_000

// The values are `row`, over and over, and the parts are of 100.
data Case { row: List<Int>, order: Order, parts: List<Int>, answers: List<Int> }

const pairs = List.filled_by(400, at => if at % 2 == 0 { at / 2 - 99 } else { 0 })
const padded = List.filled_by(256, at => if at < 128 { at + 1 } else { 0 })

const cases: List<Case> = [
  Case {
    row: pairs,
    order: :ascending,
    parts: [0, 10, 24, 25, 75, 76, 90, 100],
    answers: [-99, -60, -4, 0, 0, 4, 60, 100],
  },
  Case { row: padded, order: :ascending, parts: [0, 25, 50, 51, 100], answers: [0, 0, 0, 3, 128] },
  Case {
    row: padded,
    order: :descending,
    parts: [0, 25, 50, 51, 100],
    answers: [128, 65, 1, 0, 0],
  },
]

fn holds<T: Half + Equal>(case: Case, from_number: fn(F64) -> T) -> Bool {
  row = case.row.map(number => from_number(F64(number)))
  values = List.filled_by(size, at => row[at % row.size])
  var answers = List.filled(case.parts.size, from_number(7.0))
  var table = List.filled(halfsort.percentile_scratch_size, -1)

  // allow(slow-guard): A case has only a few parts to check.
  halfsort.percentiles(values, case.parts, 100, edit answers, edit table, case.order) == size
    and answers == case.answers.map(number => from_number(F64(number)))
}

fn main() -> u8 {
  var code: u8 = 0
  for case in cases {
    if not holds(case, F16.from_f64) or not holds(case, BF16.from_f64) {
      Console.print("wrong percentiles for rows of {case.row.size}, {case.order}")
      code = 1
    }
  }

  code
}
