import ./store { is_refused, saved_site }

test "a name that's changed in any one place is noticed" {
  name = each("C30", "P1", "P2", "P3", "P1A", "P1B", "P1C", "P2A", "P2C", "DECK", "SHED")
  parts = saved_site().split_text("\"{name}\"").map(part => copy part)
  expect parts.size > 2
  for at in 1..parts.size {
    (before, after) = (parts[..at].join("\"{name}\""), parts[at..].join("\"{name}\""))
    expect is_refused("{before}\"OTHER\"{after}")
  }
}

test "a sample can't be given a second result, a second test or no place in its pour" {
  (place, added) = each(
    (`"results": {`, `"P1C": {"tested": "2027-01-30", "strength": 40},`),
    (`"final_samples": [`, `"P1A",`),
    (`"sampled_from": {`, `"P1E": "P1",`),
  )

  (before, some(after)) = saved_site().cut_text(place) else panic("the file has that field")
  expect not is_refused("{before}{place}{after}")
  expect is_refused("{before}{place}{added}{after}")
}

test "cancelled work can't have a link, or be done or poured" {
  (text, replacement) = each(
    (`"carries": {`, `"carries": {"SHED": ["DECK"],`),
    (`"carries": {`, `"carries": {"DECK": ["SHED"],`),
    (`"is_done": false`, `"is_done": true`),
    (`"SHED"`, `"P2"`),
  )

  expect is_refused(saved_site().replace(text, replacement))
}
