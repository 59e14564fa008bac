// Each error lists the uses of parts in a fixed order among its notes. These tests put the two
// declarations in different uses, since a use that they share is only noted once.
import ./testing { refusal }

// Gives the place of the error and of each note. `inner` is on line 3, and `outer` on line 7.
fn places(inner: Str, outer: Str) -> Text {
  source = `
    part inner() {
    panel a { width: 9, height: 9 }
    INNER
    }
    part outer() {
    use i = inner()
    OUTER
    }
    use o = outer()
    `
  refusal(source.replace("INNER", inner).replace("OUTER", outer))
    .lines()
    .map(line => line.cut(' ').0)
    .join(" ")
}

const diagonal = `{ from: [0, 0], to: [5, 5] }`

test "the uses of a piece, a score or a feature come straight after its error" {
  (inner, outer, expected) = each(
    ("", `slit in i.a { from: [0, 5], to: [9, 5] }`, "2:1 6:1 9:1 7:1"),
    ("", `cutout in i.a { center: [0, 0], width: 99, height: 99 }`, "2:1 6:1 9:1 7:1"),
    ("", each("slit", "crease") + ` in i.a { from: [0, 0], to: [9, 0] }`, "7:1 9:1 2:1 6:1"),
    ("crease in a {diagonal}", "{each("slit", "crease")} in i.a {diagonal}", "7:1 9:1 3:1 6:1"),
    ("slit in a {diagonal}", "crease in i.a {diagonal}", "3:1 6:1 9:1 7:1"),
  )
  expect places(inner, outer) == expected
}

test "the uses of a crease that joins pieces come after its notes" {
  (outer, expected) = each(
    ("crease i.a.top inset 1 to i.b.top", "7:1 2:1 6:1 9:1 3:1"),
    ("crease i.a.left to i.b.left", "7:1 2:1 6:1 9:1 3:1"),
    ("crease i.a.top to i.b.top", "7:1 3:33 6:1 9:1"),
  )
  expect places(`panel b { width: 9, height: 9 } crease a.top to b.top`, outer) == expected
}
