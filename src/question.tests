import ./samples { credit_note, invoice, payment_on_10th, with_discount }

fn uses_with(deadline: Int, mark: Mark) -> List<Use> {
  item = Item { document: with_discount(invoice("A", 100), 2, deadline), mark }
  item.allowed_uses(payment_on_10th(98))
}

test "a discount may be taken up to its deadline, and not a day later" {
  expect uses_with(each(10, 11), :unmarked) == [:in_full, :discounted, :left_out]
  expect uses_with(9, :unmarked) == [:in_full, :left_out]
}

test "a mark narrows the uses, and can't bring back a missed discount" {
  expect uses_with(10, :pinned) == [:in_full, :discounted]
  expect uses_with(10, :pinned_in_full) == [:in_full]
  expect uses_with(10, :pinned_discounted) == [:discounted]
  expect uses_with(10, :excluded) == [:left_out]
  expect uses_with(9, :pinned_discounted).is_empty()
}

test "a credit note and a discount both lower the total" {
  expect share(credit_note("C", 5), :in_full) == -5
  expect share(with_discount(invoice("A", 100), 2, 10), :discounted) == 98
  expect share(with_discount(invoice("A", 100), 2, 10), :in_full) == 100
  expect share(invoice("A", 100), :left_out) == 0
}
