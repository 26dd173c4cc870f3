// Taking the headers out of a subset, which leaves its rows, and putting them back.
import ./sample { Subset }

pub fn rows_of(take lines: Subset, headers: [Size]) -> Subset {
  lines.retain(line => not headers.has(line))
  lines
}

// What `with_headers` returns.
pub spec fn headed(lines: [Size], headers: [Size]) -> [Size] {
  header = headers.last() else return lines
  rest = headed(lines, headers[..headers.size - 1])
  rest.filter(line => line < header) + [header] + rest.filter(line => line > header)
}

// Puts each header in its place among these lines, unless it's there already.
pub fn with_headers(take lines: Subset, headers: [Size]) -> Subset {
  for header in headers {
    at = lines.partition_point(line => line < header)
    if lines.get(at) != header { lines.insert(at, header) }
  }

  lines
}
