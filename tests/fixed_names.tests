// Generated formats whose names have one length, and that have to be valid from end to end.

import costly { Cost, Limit, Options }

type Few = Int where 0 <= it <= 2
type Count = Int where 1 <= it <= 3
type NameLength = Int where 2 <= it <= 4

// What closes each entry, after the last. A closer that's named repeats its entry's name.
type Closer = absent | bare | named

// Each size is a number of marks: before the entries, on each side of a name, and at the end.
data Format {
  header: Few,
  has_mark_before: Bool,
  after: Few,
  closer: Closer,
  trailer: Few,
  name_length: NameLength,
}

fn Format.before(self) -> Str {
  if @has_mark_before or @after == 0 { "<" } else { "" }
}

fn Format.written(self, names: [List<u8>]) -> List<u8> {
  var input = copy "#!".bytes[..@header]
  for name in names { input.extend(concat([@before(), name, "=;"[..@after]])) }
  for name in reverse names {
    if @closer != :absent { input.push('/') }
    if @closer == :named { input.extend(name) }
  }

  input + ".$".bytes[..@trailer]
}

// Returns none unless the whole input is valid.
fn Format.names_in(self, input: [u8]) -> List<List<u8>>? {
  frame = @written([]).size
  count = (input.size - frame) / (@written([List.filled(@name_length, 'A')]).size - frame)
  if count < 0 { return none }
  names = List.filled_by(count, index => {
    start = @header + index * (@before().size + @name_length + @after) + @before().size
    copy input[start..start + @name_length]
  })

  if names.all(name => name.all(byte => byte.is_letter())) and @written(names) == input {
    names
  } else {
    none
  }
}

test "work that's quadratic in the names is found from one valid sample, whatever the format" (
  format: Format,
  entries: Count,
) {
  set_time_limit(120s)

  // The sample's names needn't be written in the digits. One entry shows how a nest pairs up.
  count = if format.closer == :absent { entries } else { 1 }
  sample = format.written(List.filled_by(count, n => List.filled(format.name_length, 'x' + u8(n))))
  report = costly.search<u8>(
    [sample],
    (input, _) => Cost { work: input.size + Set.of(format.names_in(input) else []).size.pow(2) },
    Options { max_length: 1024, max_fragment: 4, max_misses: 10 },
    "ABCDEFGHIJKLMNOP",
    Limit(format.name_length),
  )

  expect not report.findings.is_empty()
  for finding in report.findings {
    expect finding.metric == :work and finding.recipe.width == format.name_length
  }
}
