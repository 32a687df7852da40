import ./samples { credit_note, invoice, payment_on_10th, with_discount }

test "it lists what was paid, and justifies each discount that was taken" {
  documents = [
    with_discount(invoice("A", 1500), 30, 10),
    invoice("B", 7),
    with_discount(invoice("C", 50), 1, 12),
    credit_note("D", 20.5),
  ]

  asked = Question.new(payment_on_10th(1499.5), documents)
  expect write(asked, [:discounted, :left_out, :in_full, :in_full], "Acme") == """
    To: Acme

    Our payment PAY of 1,499.50 on 2026-03-10 covered:

    Document       Date          Amount  Discount      Paid
    Invoice A      2026-03-01  1,500.00    -30.00  1,470.00
    Invoice C      2026-03-01     50.00               50.00
    Credit note D  2026-03-01    -20.50              -20.50
    Total                                          1,499.50

    Early payment discounts were taken within their terms:
      A: 30.00 off if paid by 2026-03-10

    Please apply the payment to these documents on our account.

    """
}

test "it needs no supplier and no discounts" {
  text = write(Question.new(payment_on_10th(5), [invoice("A", 5)]), [:in_full], none)
  expect text.starts_with("Our payment") and not text.contains("Early")
}
