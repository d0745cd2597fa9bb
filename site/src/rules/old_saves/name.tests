import ../../testing/values { named }

test "the stand-in for an invisible name is the one that typing it gives" {
  expect no_name == named("(no name)")
}

test "a taken name gets the first number that's free, and is cut short to make room for it" {
  taken = ["Sur", "SUR (2)", "Sur (4)", "Central de Abasto Nave 1"].map(name => named(name))
  expect ["Norte", "sur", "Central de Abasto Nave 1"].map(name => named(name).unlike(taken).text)
    == ["Norte", "sur (3)", "Central de Abasto Na (2)"]
}
