// Taking the headers out of a subset, which leaves its rows, and putting them back.
import ./sample { Subset }

pub fn rows_of(take lines: Subset, headers: [Size]) -> Subset {
  lines.retain(line => not headers.has(line))
  lines
}

// Puts each header in its place among these lines, unless it's there already.
pub fn with_headers(take lines: Subset, headers: [Size]) -> Subset {
  for header in headers {
    at = lines.partition_point(line => line < header)
    if lines.get(at) != header { lines.insert(at, header) }
  }

  lines
}
