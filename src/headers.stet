// Taking the headers out of a subset, which leaves its rows, and putting them back.
import ./sample { Subset, is_ascending }

pub spec fn has_every(lines: [Size], wanted: [Size]) -> Bool {
  every line in wanted { lines.has(line) }
}

// These lines and the headers, in order.
pub spec fn headed(lines: [Size], headers: [Size]) -> [Size] {
  claim every line: Size { result.has(line) == (lines.has(line) or headers.has(line)) }
  claim if is_ascending(lines) { is_ascending(result) }

  header = headers.last() else return lines
  rest = headed(lines, headers[..headers.size - 1])
  rest.filter(line => line < header) + [header] + rest.filter(line => line > header)
}

pub fn rows_of(take lines: Subset, headers: [Size]) -> Subset {
  claim every line: Size {
    result.has(line) == ((old lines).has(line) and not headers.has(line))
  }

  claim if is_ascending(old lines) { is_ascending(result) }

  lines.retain(line => not headers.has(line))
  lines
}

// Puts each header in its place among these lines, unless it's there already.
pub fn with_headers(take lines: Subset, headers: [Size]) -> Subset {
  proved require is_ascending(lines)
  claim result == headed(old lines, headers)

  for done, header in headers {
    invariant every line: Size {
      lines.has(line) == ((old lines).has(line) or headers[..done].has(line))
    }

    at = lines.partition_point(line => line < header)
    if lines.get(at) != header { lines.insert(at, header) }
  }

  proof same_lines(lines, headed(old lines, headers))
  lines
}

// There's only one way to put the same lines in order.
pub proof fn same_lines(a: [Size], b: [Size]) {
  require is_ascending(a), is_ascending(b), has_every(a, b), has_every(b, a)
  claim a == b
}
