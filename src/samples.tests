fn read(text: Str) -> List<Sample> { parse(text, Extent { width: 10, height: 8 }) }

test "skips comments, blank lines and a byte-order mark" {
  expect read("\u{feff}# folio 1\r\n\r\nold_ink 1 2  3\t4  # an alpha\r\nnew_ink 9 7 1 1") == [
    Sample { kind: :old_ink, x: 1, y: 2, width: 3, height: 4 },
    Sample { kind: :new_ink, x: 9, y: 7, width: 1, height: 1 },
  ]
}

test "a sample reads back as it's written" (sample: Sample) {
  expect parse_sample("{sample}", 1) == sample
}

test "names the line that's wrong" {
  line = each("1 2 3", "1 2 3 4 5", "1 2 0 4", "-1 2 3 4", "1 2 3.5 4", "1 99999999999 1 1")
  expect read("\nold_ink {line}") fails Problem.malformed(2)
  expect read("ink 1 2 3 4") fails Problem.unknown_kind(1)
  expect read("parchment 1 0 10 8") fails Problem.off_page(1, _)
  expect read("parchment 0 1 10 8") fails Problem.off_page(1, _)
}
