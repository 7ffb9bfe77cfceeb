test "a body comes out as it went in" (body: List<u8>) {
  expect open(seal(body, each(1, 2))) == body
}

test "a later version is told apart from a damaged one" {
  var save = seal("body")
  save[version_at] = 3
  expect open(save) fails :damaged

  // Nothing after the version has to be as it is now.
  checked = save[version_at..each(size_at, save.size)]
  later = concat([save[..checksum_at], crc32(0, checked).le_bytes(), checked])
  expect open(later) fails :unknown_version(3)
}

test "each refusal says what's wrong" {
  expect "{RestoreError.not_a_save}" == "these bytes aren't a saved network"
  expect "{RestoreError.damaged}" == "the save is damaged: it was cut short, added to or changed"
  expect "{RestoreError.unknown_version(3)}"
    == "the save's format is version 3, but only versions 1 to 2 are known"
}
