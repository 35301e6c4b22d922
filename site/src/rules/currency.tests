import ./amount
import ./cuts
import ./printout { Line }

test "an edge after a mark cuts a number just when the mark is read as part of the amount" {
  (mark, is_read) = each(('$', true), ('£', true), ('€', true), ('¥', false), ('₹', false))
  printed = "{mark}4.00"
  expect (amount.parse(printed) is not none) == is_read
  expect cuts.splits_number(Line(printed), 1) == is_read
  expect is_any_mark(mark)
}

expect not is_any_mark('-') and not is_any_mark('E')
