test "no word is listed twice" {
  expect meanings.size == entries.sum(entry => entry.words.size + entry.parts.size)
}

test "each part comes before any that it contains" {
  for at, part in parts {
    expect not parts[..at].any(earlier => part.contains(earlier))
  }
}
