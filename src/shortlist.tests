import random
import ./question { Question }
import ./samples { daily_invoices, invoice, payment_on_20th, plenty, with_discount }
import ./search

// Adds each combination that fits twice, in a drawn order.
fn shortlisted(asked: Question, seed: u32) -> Likeliest {
  :finished(findings) = search.search(asked, plenty) else panic("the search was cut short")
  var combinations = findings.combinations + findings.combinations, rng = random.new(seed)
  rng.shuffle(edit combinations)

  var shortlist = Shortlist.new()
  for uses in combinations { shortlist.add(Suggestion.of(asked, uses)) }
  shortlist.likeliest()
}

fn Likeliest.patterns(self) -> List<Text> {
  @listed.map(each => each.uses.map(use => ["f", "d", "-"][Int(use)]).join(""))
}

test "fewest exceptions come first, and then fewest documents" (seed: u32) {
  asked = Question.new(payment_on_20th(600), daily_invoices([100, 200, 300, 400, 500, 600]))
  expect shortlisted(asked, seed).patterns() == ["-----f", "fff---", "-f-f--", "f---f-"]
}

test "a tie goes to paid in full, then to discounted, and then to left out" (seed: u32) {
  documents = List.filled(3, with_discount(invoice("I", 100), 2, 20))
  expect shortlisted(Question.new(payment_on_20th(198), documents), seed).patterns()
    == ["fd-", "f-d", "df-", "d-f", "-fd", "-df"]
}

test "three exceptions qualify, and four don't" {
  count = each(3, 4)
  documents = List.filled(count, with_discount(invoice("I", 1), 0.5, 20))
  found = shortlisted(Question.new(payment_on_20th(documents.sum(it => it.amount)), documents), 0)
  expect found.listed.size == (if count == 3 { 1 } else { 0 }) and not found.has_more
}

test "there are more only past the last that's listed" (seed: u32) {
  count = each(20, 21, 40)
  found = shortlisted(Question.new(payment_on_20th(1), List.filled(count, invoice("I", 1))), seed)
  expect found.has_more == (count > 20)
  expect found.listed.map(it => it.uses.find(:in_full) else -1) == List.filled_by(20, at => at)
}
