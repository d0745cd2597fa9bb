// Whether `shown` is the whole number nearest to part / whole, or the higher if two are as near.
fn is_nearest(shown: Str, part: Int, whole: Int) -> Bool {
  shown.to_int() is some(number) and -whole < 2 * (number * whole - part) <= whole
}

const counts: List<Int> = List.filled_by(60, n => n + 1) + [200, 1000, 20_000]

test "an average of 1 to 60 notes is the nearest tenth, and a half goes up" {
  for count in counts {
    for total in count..=60 * count by max(1, count / 100) {
      shown = average(total, count)
      expect shown[shown.size - 2] == '.' and is_nearest(shown.replace(".", ""), 10 * total, count)
    }
  }
}

test "a share from 1% to 99% is the nearest percent, and a half goes up" {
  for count in counts {
    for part in count.ceil_div(100)..=count * 99 / 100 {
      expect is_nearest(percent(part, count).replace("%", ""), 100 * part, count)
    }
  }
}
