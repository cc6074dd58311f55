import ./reader
import ./samples { wooden_layout }

// The spares of A and of E.
fn spares_in(lines: Str) -> (Size, Size) {
  kinds = wooden_layout(lines).kinds
  (kinds[0].spare, kinds[4].spare)
}

test "only the floor at the end of the file counts" {
  expect spares_in("own 3*A 2*E; lay A E:left E:right") == (2, 0)
  expect spares_in("lay 2*A; own A; from 1a lay A; own 1000*A 1000*A") == (1998, 0)
  expect spares_in("own A; lay A; skip 5*A") == (0, 0)
  expect spares_in("own A; lay 3*A E:left; lift 1 2 3 4") == (1, 0)
}

test "owning none of a kind isn't the same as not naming it" {
  expect spares_in("own 0*A; lay E:left; spare 2*A 3*E") == (2, 3)
  expect spares_in("own 0*E; lay E:left") fails Shortage { name: "E", laid: 1, owned: 0 }
}

test "a spare line doesn't make up for owning too few" {
  expect spares_in("own A; spare 5*A; lay 2*A") fails Shortage { name: "A", laid: 2, owned: 1 }
}

test "a mistake on any line comes before a shortage" {
  expect spares_in("own A; lay 2*A; lay Z") fails reader.Mistake { line_number: 10, .. }
}
