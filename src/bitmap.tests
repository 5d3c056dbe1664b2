// These lie on both sides of the edge of a word, and of the edge of a summary word.
const edges = [0, 1, 63, 64, 65, 4095, 4096, 4097, 8999]

type Change = add(u8) | remove(u8)

test "a bitmap agrees with a plain set" (changes: List<Change>) {
  var bitmap = Bitmap(9000), plain = Set<Int>()
  for change in changes {
    match change {
      :add(pick) => {
        bitmap.add(edges[Int(pick) % edges.size])
        plain.add(edges[Int(pick) % edges.size])
      }
      :remove(pick) => {
        bitmap.remove(edges[Int(pick) % edges.size])
        plain.swap_remove(edges[Int(pick) % edges.size])
      }
    }

    expect bitmap.lowest() == plain.keys().min()
    for skipped in edges {
      expect bitmap.lowest_except(skipped) == plain.keys().filter(n => n != skipped).min()
    }

    for edge in edges {
      for start in [edge, edge + 1] {
        expect bitmap.lowest_from(start) == plain.keys().filter(n => n >= start).min()
      }
    }
  }
}

test "a full bitmap empties in order" {
  capacity = each(0, 1, 64, 65, 4096, 4097)
  var bitmap = Bitmap(capacity)
  for n in reverse 0..capacity { bitmap.add(n) }
  for n in 0..capacity {
    expect bitmap.lowest() == n
    expect bitmap.lowest_except(n) == if n + 1 < capacity { some(n + 1) } else { none }
    expect bitmap.lowest_from(n + 1) == bitmap.lowest_except(n)
    bitmap.remove(n)
  }

  expect bitmap.lowest() is none
}
