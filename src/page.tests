test "the longest level and seed stay beside the title, and a longer name goes above it" {
  expect sheet_name("medium {u64.max_value()}").xml().contains(`y="20" font-size="3"`)
  expect sheet_name("own the houses and envelopes of week 2").xml().contains(`y="13" font-size="3"`)
  expect sheet_name("own {"a".repeat(200)}").xml().contains(`y="13" font-size="1.48"`)
}
