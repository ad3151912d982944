// Amendments, against plain books. Two contracts with acme compete for three regions in the four
// quarters of 2026. The books keep what was entered, and work out each quarter's regions from that.
import random
import server/scenarios { Reply }
import /src/main { with_server }
import /src/units { Code, Rate }
import ./helpers {
  Draft, Office, Promise, amend, charge, committing, confirm, ending, enter_and_approve, enter_bill,
  enter_contract, enter_usage, in_2026, lines_of, new_office, quarter_named, reject, small,
}

with main

const all_regions: List<Code> = ["eu", "us", "ap"]

// A contract as it was first entered, or an amendment to it.
data Paper { id: Int = 0, from: Int, listed: List<Code>? = none, last: Int? = none }

// Goes through the year, and takes up each quarter's papers as they were entered. A quarter outside
// the contract has no regions.
fn regions_under(papers: [Paper]) -> List<List<Code>> {
  var regions = List<List<Code>>(), listed = List<Code>(), last = 0
  for n in 0..4 {
    for paper in papers.filter(each => each.from == n) {
      listed = paper.listed else listed
      last = paper.last else last
    }

    regions.push(if n <= last { listed } else { [] })
  }

  regions
}

// `next` is the first quarter that isn't approved, and `pending` has the id of a quarter's bill.
data Book {
  id: Int,
  papers: List<Paper>,
  next: Int,
  confirmed: Set<Int> = Set(),
  pending: Map<Int, Int> = Map(),
}

fn Book.regions(self) -> List<List<Code>> { regions_under(@papers) }
fn Book.covers(self, n: Int) -> Bool { n < 4 and not @regions()[n].is_empty() }

fn Book.refusal(self, rival: Book, from: Int, has_later: Bool, after: [List<Code>]) -> Str? {
  if from < @next { return "quarter_approved" }
  if has_later { return "later_amendment" }
  if @pending.any((n, _) => after[n].is_empty()) { return "bill_pending" }
  overlaps = [0, 1, 2, 3].any(n => after[n].any(region => rival.regions()[n].has(region)))
  if overlaps { "Another contract" } else { none }
}

fn Book.statements(self, office: Office) -> List<Text> {
  List.filled_by(4, n => office.engineer.get("/contracts/{@id}/quarters/{in_2026(n)}").body)
}

// Sends a request that would leave these papers, and returns its reply unless it has to be refused.
fn Book.change(
  edit self,
  office: Office,
  rival: Book,
  from: Int,
  has_later: Bool,
  papers: [Paper],
  send: fn() -> Reply,
) -> Reply? {
  (shown, before, after) = (@statements(office), @regions(), regions_under(papers))
  reply = send()
  kept = max(from, @next)
  expect @statements(office)[..kept] == shown[..kept]
  if @refusal(rival, from, has_later, after) is some(refusal) {
    expect reply.status() == 409 and reply.contains(refusal) and @statements(office) == shown
    return none
  }

  @confirmed.retain(n => after[n].sorted() == before[n].sorted())
  reply
}

fn Book.delete(edit self, office: Office, rival: Book, at: Int) {
  (paper, path) = (@papers[at], "/contracts/{@id}/amendments/{@papers[at].id}")
  has_later = @papers[at + 1..].any(other => other.from >= paper.from)
  rest = @papers[..at] + @papers[at + 1..]
  reply = @change(office, rival, paper.from, has_later, rest, () => office.accountant.delete(path))
    else return
  expect reply.status() == 204
  @papers = rest
}

// Approves the next quarter's bill, for what its statement says.
fn Book.settle(edit self, office: Office) {
  if @pending.swap_remove(@next) is some(id) {
    expect reject(office.accountant, id).status() == 200
  }

  shown = confirm(office.engineer, in_2026(@next), @id)
  var owed = List<Text>()
  for at, region in @regions()[@next] {
    for kind in ["shortfall", "overage"] {
      field = "regions.{at}.{kind}"
      owed.push(charge(region, kind, shown.json_at("{field}_gb"), shown.json_at("{field}_amount")))
    }
  }

  expect enter_and_approve(office.accountant, in_2026(@next), owed, @id).status() == 200
  @confirmed.add(@next)
  @next += 1
}

fn Book.amend_at_random(edit self, office: Office, rival: Book, edit rng: random.Rng) {
  from = rng.below(4)
  if not @covers(from) { return }

  var paper = Paper { from }, fields = "\"shift_percent\":{rng.below(101)}"
  if rng.below(2) == 0 {
    var listed = all_regions
    rng.shuffle(edit listed)
    listed.truncate(1 + rng.below(2))
    price = Rate(1 + rng.below(3))
    fields += "," + committing(listed.map(region => Promise { region, price_per_gb: price }))
    paper.listed = listed
  }

  if rng.below(2) == 0 {
    last = from + rng.below(4 - from)
    fields += "," + ending(in_2026(last))
    paper.last = last
  }

  (id, has_later) = (@id, paper.last is not none and @papers.any(other => other.from > from))
  reply = @change(office, rival, from, has_later, @papers + [paper], () => {
    amend(office.accountant, in_2026(from), fields, id)
  }) else return

  expect reply.status() == 201
  @papers.push(Paper { ..paper, id: reply.int_at("id") })
}

fn Book.expect_shown(self, office: Office) {
  for n, regions in @regions() {
    shown = office.engineer.get("/contracts/{@id}/quarters/{in_2026(n)}")
    expect shown.status() == if @covers(n) { 200 } else { 404 }
    if not @covers(n) { continue }
    expect lines_of(shown, "regions", ["region"]) == regions.map(region => "{region}")
    expect shown.json_at("usage_confirmed") == "{@confirmed.has(n)}"
  }
}

fn expect_books_kept(seed: u64) {
  office = new_office()
  for region in all_regions { office.enter_totals(region, [900, 1100, 950, 1200]) }
  for (region, first, last) in [("eu", "2026-Q1", "2026-Q3"), ("us", "2026-Q2", "2026-Q4")] {
    draft = Draft { ..small, regions: [region], first, last }
    expect enter_contract(office.accountant, draft).status() == 201
  }

  var rng = random.new(seed)
  var books = [
    Book { id: 1, papers: [Paper { from: 0, listed: ["eu"], last: 2 }], next: 0 },
    Book { id: 2, papers: [Paper { from: 1, listed: ["us"], last: 3 }], next: 1 },
  ]

  for step in 0..40 {
    (at, n, region) = (rng.below(2), rng.below(4), all_regions[rng.below(3)])
    rival = copy books[1 - at]
    edit book = books[at]
    match rng.below(16) {
      0..=4 => book.amend_at_random(office, rival, edit rng)
      5..=7 => if book.papers.size > 1 {
        book.delete(office, rival, 1 + rng.below(book.papers.size - 1))
      }
      8 => if book.covers(book.next) { book.settle(office) }
      9 => if book.covers(n) and n >= book.next and not book.pending.has(n) {
        book.pending[n] = enter_bill(office.accountant, in_2026(n), [], book.id).int_at("id")
      }
      10..=13 => if book.covers(n) {
        expect confirm(office.engineer, in_2026(n), book.id).status() == 200
        book.confirmed.add(n)
      }
      else => {
        is_closed = books.any(each => n < each.next and each.regions()[n].has(region))
        first_day = quarter_named(in_2026(n)).first_day()
        expect enter_usage(office.engineer, region, "{first_day}", "{1000 + step}").status()
          == if is_closed { 409 } else { 204 }
        for edit each in books {
          if not is_closed and each.regions()[n].has(region) { _ = each.confirmed.swap_remove(n) }
        }
      }
    }

    if step % 8 == 7 { expect_books_shown(office, books) }
  }
}

fn expect_books_shown(office: Office, books: [Book]) {
  for book in books { book.expect_shown(office) }
  expect lines_of(office.engineer.get("/usage"), "items", ["contract_id"])
    == all_regions.sorted().flat_map(region => List.filled_by(4, n => {
      books.first_where(book => book.regions()[n].has(region)).map(book => "{book.id}") else "null"
    }))
}

test "amendments are refused, withdraw confirmations and close usage just as the books say" {
  set_time_limit(2m)
  seed = u64(each(0..30))
  with_server(() => expect_books_kept(seed))
}
