import ../helpers { Printed, expect_right, expect_right_after_one_mark }

const marked: Printed = [(:heading, "        STORE 12 EAST"), (:wrap, "        PLATED")]

test "a wrap that begins with a heading's label is never a heading" {
  expect_right_after_one_mark(marked, [(:wrap, "        STORE UPRIGHT")])
}

test "a heading that has the label isn't asked about, though it starts where wraps do" {
  expect_right(marked, [(:heading, "        STORE 7 WEST")])
}
