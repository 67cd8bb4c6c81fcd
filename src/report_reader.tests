// Reads a printed report back, as a planner would.
import ./bounds { Bounds }
import ./checker { Case }
import ./networks { Spot, places, policy_names, weathers }

// Reads the percentages in a line, such as "12.5%" or "1% to 2%".
pub fn bounds_in(line: Str) -> Bounds {
  chances = line.replace(",", "").words().filter_map(word => {
    (units, decimals) = (try word.strip_suffix("%")).cut('.')
    "{units}{(decimals else "").pad_end(16, '0')}".to_int()
  })

  Bounds { lower: chances[0], upper: chances[chances.size - 1] }
}

// What follows the first line that ends with this.
pub fn lines_after(text: Str, ending: Str) -> List<Text> {
  (_, some(rest)) = text.cut_text("{ending}\n") else panic("no line ends with {ending}")
  rest.lines().map(line => "{line}")
}

pub fn section_on(policy: Int, report: Str) -> List<Text> {
  drivers = if policy == 0 { "choose freely" } else { "follow {policy_names[policy]}" }
  lines_after(report, "Drivers who {drivers}")
}

// A case as it's printed. Each row gives its cells by their headings.
pub data Advice { chance: Bounds, rows: List<Map<Text, Text>> }

pub fn advice_in(lines: [Text], case: Case) -> Advice {
  heading = if case == :best { "  Best case:" } else { "  Worst case:" }
  top = lines.find_where(line => line.starts_with(heading)) else panic("each case is shown")
  below = lines[top + 1..]
  size = below.find_where(line => not line.starts_with("    ") or line.contains("Warning"))
  cells = below[..size else below.size].map(line => line.words().map(word => "{word}"))
  rows = cells[1..].map(row => Map.of_pairs(List.filled_by(row.size, i => (cells[0][i], row[i]))))
  Advice { chance: bounds_in(lines[top]), rows }
}

fn is_in(cell: Str, value: Int) -> Bool {
  ends = cell.split_text("..").filter_map(end => end.to_int())
  ends[0] <= value <= ends[ends.size - 1]
}

pub fn covers(row: Map<Text, Text>, spot: Spot) -> Bool {
  row["at"] == places[spot.place]
    and row["weather"] == weathers[spot.weather]
    and is_in(row["battery"], spot.level)
}

// The row of a deadline's table that covers a truck, if any.
pub fn Advice.row_for(self, spot: Spot, elapsed: Int) -> Map<Text, Text>? {
  rows = @rows.filter(row => covers(row, spot) and is_in(row["elapsed"], elapsed))
  expect rows.size <= 1
  rows.first().map(row => copy row)
}

pub fn has_many_times(row: Map<Text, Text>) -> Bool { row["elapsed"].contains("..") }
