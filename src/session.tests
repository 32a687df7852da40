// Follows drawn ledgers from the files' text, through drawn keys, to every line of the screens and
// of the explanation. The model is written from the README, and uses none of the program's code.
import random { Rng }
import ./app { App }
import ./drawn { Drawn, Paper, Remittance, Scale, cents_text, days, one_of }
import ./samples { parse_files, plenty }
import ./screens { Driver, squeezed }

type Way = whole | less_discount | unpaid

table Tag      | label: Str {
  untagged     | ""
  pinned       | "pinned"
  pin_full     | "pin full"
  pin_discount | "pin disc"
  excluded     | "excluded"
}

table Group | heading: Str           | label: Str {
  in_every  | "In every combination" | "every"
  in_some   | "In some combinations" | "some"
  in_none   | "In no combination"    | "none"
  not_known | "Not known"            | "?"
}

table Key  | bytes: Str {
  pin      | "p"
  exclude  | "x"
  discount | "d"
  full     | "f"
  later    | "l"
  next     | "n"
  undo     | "u"
  reset    | "r"
  suggest  | "s"
  up       | screens.up
  down     | screens.down
  right    | screens.right
  left     | screens.left
  enter    | screens.enter
  escape   | screens.escape
}

fn ways_to_pay(paper: Paper, tag: Tag, day: Size) -> List<Way> {
  ways: List<Way> = match tag {
    :untagged => [:whole, :less_discount, :unpaid]
    :pinned => [:whole, :less_discount]
    :pin_full => [:whole]
    :pin_discount => [:less_discount]
    :excluded => [:unpaid]
  }

  ways.filter(way => way != :less_discount or paper.is_earned_on(day))
}

fn paid(paper: Paper, way: Way) -> Int {
  match way {
    :whole => paper.signed_cents()
    :less_discount => paper.cents - paper.discount()
    :unpaid => 0
  }
}

// The first 201 combinations, and the ways in which any combination at all pays each document.
data Answer { first: List<List<Way>> = [], ways: List<List<Way>> = [], is_cut_short: Bool = false }

fn solve(papers: [Paper], allowed: [List<Way>], cents: Int, limit: Size = 201) -> Answer {
  // What the documents from each position on can add up to.
  var sums = List.filled(papers.size, Set<Int>())
  sums.push(Set.of([0]))
  for at in reverse 0..papers.size {
    for way in allowed[at] {
      part = paid(papers[at], way)
      sums[at].extend(sums[at + 1].map(sum => sum + part))
    }
  }

  var ways = List<List<Way>>(), owed = Set.of([cents])
  var starts: List<(List<Way>, Int)> = [([], cents)]
  for at, paper in papers {
    parts = allowed[at].map(way => (way, paid(paper, way)))
    used = parts.filter(((_, part)) => owed.any(rest => sums[at + 1].has(rest - part)))
    ways.push(used.map(((way, _)) => way))
    owed =
      Set.of(used.flat_map(((_, part)) => owed.map(rest => rest - part))).intersection(sums[at + 1])
    starts = starts
      .flat_map(((start, rest)) => used.map(((way, part)) => (start + [way], rest - part)))
      .filter(((_, rest)) => owed.has(rest))
    starts.truncate(limit)
  }

  Answer { first: starts.map(((start, _)) => start), ways }
}

fn Answer.group(self, at: Size) -> Group {
  if @is_cut_short { return :not_known }
  if @ways[at].all(way => way == :unpaid) { return :in_none }
  if @ways[at].has(:unpaid) { :in_some } else { :in_every }
}

// A combination, with its exceptions in words and the days of its invoices.
data Guess { ways: List<Way>, exceptions: List<Text>, documents: Size, days: List<Size> }

fn guess(papers: [Paper], tags: [Tag], ways: [Way], day: Size) -> Guess {
  positions = List.filled_by(papers.size, at => Size(at))
  used = positions.filter(at => ways[at] != :unpaid)
  invoices = used.filter(at => not papers[at].is_credit)
  dated = invoices.map(at => papers[at].day)
  skipped = positions.filter(at => {
    not (used.has(at) or papers[at].is_credit or tags[at] == :excluded)
      and dated[0] < papers[at].day < dated[dated.size - 1]
  })

  var exceptions: List<Text> = if skipped.size > invoices.size {
    invoices.map(at => "pays {papers[at].reference} as a scattered invoice")
  } else {
    skipped.map(at => "skips {papers[at].reference}")
  }

  for at in invoices {
    if ways[at] == :whole and papers[at].is_earned_on(day) and tags[at] != :pin_full {
      exceptions.push("misses the discount on {papers[at].reference}")
    }
  }

  for at in used.filter(at => papers[at].day > day and tags[at] == :untagged) {
    kind = if papers[at].is_credit { "credit note" } else { "invoice" }
    exceptions.push("has {kind} {papers[at].reference}, dated later than the payment")
  }

  Guess { ways, exceptions, documents: used.size, days: dated }
}

type Place = picking | narrowing | previewing | guessing | previewing_guess | printed

// What the clerk has done about one payment.
data Work { tags: List<Tag>, earlier: List<List<Tag>> = [], page: Size = 0 }

data Model {
  ledger: Drawn,
  work: List<Work>,
  place: Place = :picking,
  payment: Size = 0,
  // This is none for the top row of a list that has just been opened.
  cursor: Size? = none,
  // This is none if it has to be worked out again.
  answer: Answer? = none,
  notice: Text = "",
  // All that qualify as suggestions, or none if their search was cut short.
  guesses: List<Guess>? = none,
  guess: Size = 0,
  // The combination that was last previewed.
  chosen: List<Way> = [],
}

fn Model.remittance(self) -> Remittance { @ledger.payments[@payment] }
fn Model.solved(self) -> read Answer { @answer else panic("the answer is out of date") }

fn Model.order(self) -> List<Size> {
  positions = List.filled_by(@ledger.papers.size, at => Size(at))
  Group.all.flat_map(group => positions.filter(at => @solved().group(at) == group))
}

fn Model.selected(self) -> Size { @cursor else @order()[0] }

fn Model.allowed(self) -> List<List<Way>> {
  List.filled_by(@ledger.papers.size, at => {
    ways_to_pay(@ledger.papers[at], @work[@payment].tags[at], @remittance().day)
  })
}

// Eight documents have no more combinations than this.
const max_guessed = 6561

// Too many fit dozens of documents for the model to try them all. src/suggest.tests has those.
fn Model.can_guess(self) -> Bool { @ledger.papers.size <= 8 or @solved().first.size <= 200 }

fn Model.find_guesses(edit self) {
  payment = @remittance()
  @guesses = solve(@ledger.papers, @allowed(), payment.cents, max_guessed).first
    .map(ways => guess(@ledger.papers, @work[@payment].tags, ways, payment.day))
    .filter(each => each.exceptions.size <= 3)
    .sorted_by(each => (each.exceptions.size, each.documents))
}

fn Model.listed(self) -> List<Guess> { copy (@guesses else []).first_items(20) }

fn Model.solve(edit self, is_cut_short: Bool) {
  allowed = @allowed()
  @answer = if is_cut_short {
    Answer { ways: allowed, is_cut_short }
  } else {
    solve(@ledger.papers, allowed, @remittance().cents)
  }
}

fn Model.press(edit self, key: Key) {
  @notice = ""
  match (@place, key) {
    (:picking, :up) => @payment = max(@payment - 1, 0)
    (:picking, :down) => @payment = min(@payment + 1, @work.size - 1)
    (:picking, :enter) => (@place, @cursor, @answer) = (:narrowing, none, none)
    (:narrowing, _) => @narrow(key)
    (:guessing, :up) => @guess = max(@guess - 1, 0)
    (:guessing, :down) if @guess + 1 < @listed().size => @guess += 1
    (:guessing, :enter) if not @listed().is_empty() =>
      (@place, @chosen) = (:previewing_guess, copy @listed()[@guess].ways)
    (:guessing, :escape) => @place = :narrowing
    (:previewing_guess, :escape) => @place = :guessing
    (:previewing | :previewing_guess, :enter) => @place = :printed
    (:previewing, :escape) => @place = :narrowing
    else => {}
  }
}

fn Model.narrow(edit self, key: Key) {
  (at, order, day) = (@selected(), @order(), @remittance().day)
  offered = min(@solved().first.size, 200)
  row = order.find(at) else panic("the cursor isn't on a row")
  @cursor = at
  match key {
    :pin => @toggle(:pinned)
    :exclude => @toggle(:excluded)
    :discount | :full if not @ledger.papers[at].is_earned_on(day) =>
      @notice = "This payment couldn't take a discount on that document. Pin it with p."
    :discount => @toggle(:pin_discount)
    :full => @toggle(:pin_full)
    :later => {
      var tags = copy @work[@payment].tags
      later = order.filter(each => tags[each] == :untagged and @ledger.papers[each].day > day)
      if later.is_empty() { @notice = "No unmarked document is dated after the payment." }
      for each in later { tags[each] = :excluded }
      @retag(tags)
    }
    :reset => @retag(order.map(_ => Tag.untagged))
    :undo => if @work[@payment].earlier.pop() is some(tags) {
      @set_tags(tags)
    } else {
      @notice = "There's nothing to undo."
    }
    :next => {
      onward = List.filled_by(order.size, step => Size((at + 1 + step) % order.size))
      if onward.first_where(each => @solved().ways[each].size > 1) is some(next) {
        @cursor = next
      } else {
        @notice = "No document is in doubt."
      }
    }
    :up => @cursor = order[max(row - 1, 0)]
    :down => @cursor = order[min(row + 1, order.size - 1)]
    :right => @work[@payment].page = (@work[@payment].page + 1).floor_mod(max(offered, 1))
    :left => @work[@payment].page = (@work[@payment].page - 1).floor_mod(max(offered, 1))
    :enter => if offered > 0 {
      @place = :previewing
      @chosen = @solved().first[@work[@payment].page]
    } else {
      @notice = "There's no combination to print."
    }
    :suggest => {
      (@place, @guess) = (:guessing, 0)
      @find_guesses()
    }
    :escape => @place = :picking
  }
}

fn Model.toggle(edit self, tag: Tag) {
  var tags = copy @work[@payment].tags
  tags[@selected()] = if tags[@selected()] == tag { :untagged } else { tag }
  @retag(tags)
}

fn Model.retag(edit self, tags: List<Tag>) {
  if tags == @work[@payment].tags { return }
  @work[@payment].earlier.push(@work[@payment].tags)
  @set_tags(tags)
}

fn Model.set_tags(edit self, tags: List<Tag>) {
  @work[@payment].tags = tags
  @work[@payment].page = 0
  @answer = none
}

fn Model.summary(self) -> Text {
  if @solved().is_cut_short {
    return "The search was cut short. Pin or exclude some documents to finish it."
  }

  match @solved().first.size {
    0 if @work[@payment].tags.all(tag => tag == :untagged) =>
      "No combination of these documents adds up to the payment."
    0 => "No combination fits with these pins and exclusions."
    1 => "Exactly one combination fits."
    201 => "More than 200 combinations fit. The groups cover them all."
    count => "{count} combinations fit."
  }
}

fn Model.heading(self) -> Text {
  payment = @remittance()
  "Payment of {cents_text(payment.cents)} on {days[payment.day]}, {payment.reference}"
}

fn Model.list_lines(self) -> List<Text> {
  page = @work[@payment].page
  var lines: List<Text> = [
    @heading(),
    @summary(),
    "Document Date Amount {if @solved().first.is_empty() { "" } else { "Paid in #{page + 1}" }}",
  ]

  for group in Group.all {
    members = @order().filter(at => @solved().group(at) == group)
    if not members.is_empty() { lines.push("{group.heading} ({members.size})") }
    for at in members { lines.push(@list_row(at)) }
  }

  paper = @ledger.papers[@selected()]
  details = if paper.discount() > 0 { "{name(paper)}, with {terms(paper)}" } else { name(paper) }
  lines + [if @notice.is_empty() { details } else { @notice }]
}

fn Model.list_row(self, at: Size) -> Text {
  (paper, work, day) = (@ledger.papers[at], @work[@payment], @remittance().day)
  cursor = if at == @selected() { ">" } else { "" }
  label = if work.tags[at] == :untagged { @solved().group(at).label } else { work.tags[at].label }

  // Each of these is noted whatever the others are.
  var notes = List<Text>()
  if paper.day > day {
    notes.push(if paper.discount() > 0 { "later" } else { "dated later" })
  }

  if paper.discount() > 0 { notes.push("{cents_text(paper.discount())} off") }
  if paper.discount() > 0 and not paper.is_earned_on(day) { notes.push("missed") }

  way = if @solved().first.is_empty() { Way.unpaid } else { @solved().first[work.page][at] }
  part = if way == :unpaid { "" } else { cents_text(paid(paper, way)) }
  amount = cents_text(paper.signed_cents())
  "{cursor} {label} {paper.reference} {days[paper.day]} {amount} {notes.join(", ")} {part}"
}

fn Model.guess_lines(self) -> List<Text> {
  in_all: Text = match @solved().first.size {
    _ if @solved().is_cut_short => "It isn't known how many combinations fit."
    0 => "No combination fits."
    1 => "Exactly one combination fits."
    201 => "More than 200 combinations fit in all."
    count => "{count} combinations fit in all."
  }

  var lines: List<Text> = [@heading(), "Suggestions are only likely. {in_all}"]
  guesses = @guesses
    else return lines + ["The search for suggestions was cut short. Pin or exclude some documents."]

  if guesses.is_empty() {
    return lines + ["There's nothing to suggest, as a suggestion has three exceptions at most."]
  }

  more = if guesses.size > 20 { ", and more qualify" } else { "" }
  lines.push("Suggestion {@guess + 1} of {@listed().size}{more}")
  for row, each in @listed() {
    (count, cursor) = (each.exceptions.size, if row == @guess { ">" } else { "" })
    lines.push(
      "{cursor} {count} exception{if count == 1 { "" } else { "s" }} "
        + "{each.documents} document{if each.documents == 1 { "" } else { "s" }} "
        + "invoices of {days[each.days[0]]} to {days[each.days[each.days.size - 1]]}"
    )
  }

  lines.append(guesses[@guess].exceptions.map(words => "Exception: {words}"))
  lines.push("Date Paid Document")
  for at, way in guesses[@guess].ways {
    paper = @ledger.papers[at]
    if way != :unpaid {
      lines.push("{days[paper.day]} {cents_text(paid(paper, way))} {name(paper)}")
    }
  }

  lines
}

fn name(paper: Paper) -> Text {
  "{if paper.is_credit { "Credit note" } else { "Invoice" }} {paper.reference}"
}

fn terms(paper: Paper) -> Text {
  "{cents_text(paper.discount())} off if paid by {days[paper.deadline]}"
}

fn Model.explanation_lines(self) -> List<Text> {
  payment = @remittance()
  total = cents_text(payment.cents)
  var notes = List<Text>()
  var lines: List<Text> = [
    "To: Acme",
    "Our payment {payment.reference} of {total} on {days[payment.day]} covered:",
    "Document Date Amount Discount Paid",
  ]

  for at, way in @chosen {
    if way == :unpaid { continue }
    paper = @ledger.papers[at]
    (amount, part) = (cents_text(paper.signed_cents()), cents_text(paid(paper, way)))
    off = if way == :less_discount { cents_text(-paper.discount()) } else { "" }
    lines.push("{name(paper)} {days[paper.day]} {amount} {off} {part}")
    if way == :less_discount { notes.push("{paper.reference}: {terms(paper)}") }
  }

  lines.push("Total {total}")
  if not notes.is_empty() {
    lines.push("Early payment discounts were taken within their terms:")
  }

  lines + notes + ["Please apply the payment to these documents on our account."]
}

fn Model.preview_lines(self) -> List<Text> {
  var lines: List<Text> = ["Explanation for the supplier"]
  if @solved().first.size > 1 {
    lines.push("Other combinations fit too. Check that this is the one that was paid.")
  }

  if @solved().is_cut_short {
    lines.push("Other combinations may fit too. Check that this is the one that was paid.")
  }

  lines + @explanation_lines()
}

// Leaves out spacing, rules and the help on keys, which other tests cover.
fn wording(text: Str) -> List<Text> {
  lines = squeezed(text).lines().map(line => Text(line))
  lines.filter(
    line => not (line.is_empty()
      or line.starts_with("─")
      or line.starts_with("p pin")
      or line.ends_with("q quit"))
  )
}

fn draw_key(edit rng: Rng, model: Model) -> Key {
  key = draw_any_key(edit rng, model.place)
  if key == :suggest and model.place == :narrowing and not model.can_guess() { :next } else { key }
}

// Undo is common, since a few marks at random leave no combination.
fn draw_any_key(edit rng: Rng, place: Place) -> Key {
  if rng.below(3) == 0 { return one_of(edit rng, Key.all) }
  match place {
    :picking => one_of(edit rng, [Key.enter, :enter, :down, :up])
    :narrowing =>
      one_of(edit rng, Key.all[..] + [:undo, :undo, :next, :next, :right, :enter, :suggest])
    :guessing => one_of(edit rng, [Key.down, :down, :enter, :escape, :escape])
    :previewing | :previewing_guess | :printed => :escape
  }
}

// Types `count` drawn keys, and then Enter until it prints. Returns the summaries that it saw.
fn play(seed: u32, scale: Scale, max_bytes: Size, count: Size) -> Set<Text> {
  var rng = random.new(seed)
  ledger = drawn.draw(edit rng, scale)
  untouched = Work { tags: ledger.papers.map(_ => Tag.untagged) }
  var model = Model { ledger, work: List.filled(ledger.payments.size, untouched) }
  app = App.new(parse_files(ledger.files), max_bytes, "Acme")
  var driver = Driver.new(app, 140, 70 + 2 * ledger.papers.size)
  var summaries = Set<Text>()
  for typed in 0..count + 3 {
    key = if typed < count { draw_key(edit rng, model) } else { Key.enter }
    screen = wording(driver.press(key.bytes))

    model.press(key)
    if model.place == :narrowing and model.answer is none {
      // Nothing says just when memory runs out, so that one fact is taken from the program.
      model.solve(is_cut_short: max_bytes < plenty and driver.app.inquiry().outcome is :cut_short)
      summaries.add(model.summary())
    }

    if model.place == :guessing {
      if max_bytes < plenty and driver.app.suggestions is some(:cut_short) { model.guesses = none }
      summaries.add(model.guess_lines()[2])
    }

    expect driver.session.has_quit() == (model.place == :printed)
    expect (driver.app.to_print is not none) == (model.place == :printed)
    match model.place {
      :picking => {
        payment = model.remittance()
        expect screen.has("> {days[payment.day]} {cents_text(payment.cents)} {payment.reference}")
      }
      :narrowing => expect screen == wording(model.list_lines().join("\n"))
      :guessing => expect screen == wording(model.guess_lines().join("\n"))
      :previewing | :previewing_guess => expect screen == wording(model.preview_lines().join("\n"))
      :printed => {
        expect wording(driver.app.to_print else "") == wording(model.explanation_lines().join("\n"))
        break
      }
    }
  }

  summaries
}

test "a session on a few documents agrees with the model" (seed: u32) {
  _ = play(seed, :few, plenty, 50)
}

test "a session with little memory agrees with the model" (seed: u32, room: u8) {
  _ = play(seed, :few, 2 * Int(room), 50)
}

test "a session on dozens of documents agrees with the model" (seed: u32) {
  set_time_limit(120s)
  _ = play(seed, :dozens, plenty, 15)
}

// If the drawing stopped reaching one of these, the tests above would pass without trying it.
test "drawn sessions meet every kind of answer" {
  set_time_limit(120s)
  var seen = Set<Text>()
  for seed in 0..10 {
    seen.add_all(play(u32(seed), :few, 200, 40))
    seen.add_all(play(u32(seed), :few, plenty, 80))
    seen.add_all(play(u32(seed), :dozens, plenty, 12))
  }

  starts = [
    "The search was cut",
    "No combination of",
    "No combination fits",
    "Exactly one",
    "2 ",
    "More than",
    "The search for suggestions was cut",
    "There's nothing to suggest",
    "Suggestion 2 of",
  ]
  expect starts.filter(start => not seen.any(summary => summary.starts_with(start))).is_empty()
}
