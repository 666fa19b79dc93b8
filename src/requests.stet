// What can be asked of an open store, and the line that answers each request.
import time { Date }
import ./first_format { FirstFormatStore }
import ./orders { Limit, Listing, Order, Range, Rectangle, Skip, Total, Window }
import ./plain_lines { DateReader }
import ./reports { Progress, Usage }
import ./store { Store }

pub type Request =
  | put(Order)
  | remove(id: Int)
  | purge(Rectangle)
  | get(id: Int)
  | count(Rectangle)
  | total(Rectangle)
  | list(Rectangle, Window)
  | scan(Rectangle)
  | status
  | rebuild(max_steps: Size?)
  | check
  | invalid(Mistake)

const expected_request =
  "expected put, remove, purge, get, count, total, list, scan, status, rebuild or check"

pub table Mistake | message: Str {
  unknown_request | expected_request
  bad_order       | "expected ID PRICE DATE"
  bad_id          | "expected ID"
  bad_rectangle   | "expected LOW HIGH FIRST LAST"
  bad_list        | "expected LOW HIGH FIRST LAST SKIP LIMIT"
  bad_steps       | "expected a number of steps, or nothing"
  extra_words     | "expected nothing more"
  cut_short       | "an edit has to end with a newline"
}

// A long rebuild is committed after each this many steps, so a kill loses little of it.
pub const steps_per_commit = 256

pub fn Request.is_edit(self) -> Bool {
  match self {
    :put(_) | :remove(_) | :purge(_) | :rebuild(_) => true
    :get(_) | :count(_) | :total(_) | :list(_, _) | :scan(_) | :status | :check | :invalid(_) =>
      false
  }
}

pub fn rectangle(low: Int, high: Int, first: Date, last: Date) -> Rectangle {
  days = Range { low: first.day_number(), high: last.day_number() }
  Rectangle { prices: Range { low, high }, days }
}

// Reads an id, a price and a date.
pub fn parse_order(words: [[u8]]) -> Order? {
  [id, price, date] = words else return none
  Order { id: try id.to_int(), price: try price.to_int(), day: (try Date.parse(date)).day_number() }
}

fn parse_rectangle(words: [[u8]]) -> Rectangle? {
  [low, high, first, last] = words else return none
  rectangle(try low.to_int(), try high.to_int(), try Date.parse(first), try Date.parse(last))
}

fn parse_list(words: [[u8]]) -> Request? {
  [_, _, _, _, skip, limit] = words else return none
  window = Window { skip: try Skip.of(try skip.to_int()), limit: try Limit.of(try limit.to_int()) }
  :list(try parse_rectangle(words[..4]), window)
}

fn parse_number(words: [[u8]]) -> Int? {
  if words is [word] { word.to_int() } else { none }
}

fn parse(line: [u8]) -> Request {
  words = line.words().list()
  name = words.first()?.utf8() else return :invalid(:unknown_request)
  rest = words[1..]
  match name {
    "put" => :put(parse_order(rest) else return :invalid(:bad_order))
    "remove" => :remove(parse_number(rest) else return :invalid(:bad_id))
    "purge" => :purge(parse_rectangle(rest) else return :invalid(:bad_rectangle))
    "get" => :get(parse_number(rest) else return :invalid(:bad_id))
    "count" => :count(parse_rectangle(rest) else return :invalid(:bad_rectangle))
    "total" => :total(parse_rectangle(rest) else return :invalid(:bad_rectangle))
    "list" => parse_list(rest) else :invalid(:bad_list)
    "scan" => :scan(parse_rectangle(rest) else return :invalid(:bad_rectangle))
    "status" => if rest.is_empty() { :status } else { :invalid(:extra_words) }
    "check" => if rest.is_empty() { :check } else { :invalid(:extra_words) }
    "rebuild" if rest.is_empty() => :rebuild(none)
    "rebuild" => {
      steps = parse_number(rest) else return :invalid(:bad_steps)
      :rebuild(Size.of(steps) else return :invalid(:bad_steps))
    }
    else => :invalid(:unknown_request)
  }
}

// Returns a request for each line that isn't blank.
pub fn parse_lines(lines: [u8]) -> List<Request> {
  var batch = List<Request>(), start = 0, firsts = DateReader(), lasts = DateReader()
  while start < lines.size {
    var at = start
    quick: Request? = if lines[at..].starts_with("count ") {
      at += "count ".size
      plain_lines.rectangle(lines, edit at, edit firsts, edit lasts)
        .map(area => Request.count(area))
    } else if lines[at..].starts_with("put ") {
      at += "put ".size
      plain_lines.order(lines, edit at, edit lasts).map(order => Request.put(order))
    } else {
      none
    }

    if quick is some(request) {
      batch.push(request)
      start = at
    } else {
      (line, _) = lines[start..].cut('\n')
      if not line.trim().is_empty() { batch.push(parse(line)) }
      start += line.size + 1
    }
  }

  batch
}

// Carries out the requests in order, commits their edits, and returns a line for each.
pub fn answer_all(edit store: Store, batch: [Request]) -> Text {
  // No edit is answered until a commit has followed it.
  claim after Store.put(_, _) returned _ {
    if succeeds { Store.commit(_) returned _ }
  }

  claim after Store.remove(_, _) returned _ {
    if succeeds { Store.commit(_) returned _ }
  }

  claim after Store.purge(_, _) returned _ {
    if succeeds { Store.commit(_) returned _ }
  }

  claim if succeeds { store.is_committed() }

  var answers = ""
  for request in batch {
    answer(edit store, request, edit answers)
    answers.push('\n')
  }

  store.commit()
  answers
}

fn answer(edit store: Store, request: Request, edit answers: Text) {
  match request {
    :put(order) => answers.add(if store.put(order) { "replaced" } else { "added" })
    :remove(id) => answers.add(if store.remove(id) { "removed" } else { "missing" })
    :purge(area) => answers.add("removed={store.purge(area)}")
    :get(id) => answers.add(order_line(store.get(id)))
    :count(area) => answers.add_int(store.count(area))
    :total(area) => answers.add(total_line(store.total(area)))
    :list(area, window) => answers.add(list_line(store.list(area, window)))
    :scan(area) => answers.add_int(store.scan(area))
    :status => answers.add(status_line(store.size(), store.progress()))
    :rebuild(max_steps) => {
      rebuild(edit store, max_steps else Int.max_value())
      answers.add(status_line(store.size(), store.progress()))
    }
    :check => answers.add(usage_line(store.size(), store.check()))
    :invalid(mistake) => answers.add("error: {mistake.message}")
  }
}

// The request mustn't be an edit.
pub fn answer_from_first_format(store: FirstFormatStore, request: Request) -> Text {
  match request {
    :get(id) => order_line(store.get(id))
    :count(area) => "{store.count(area)}"
    :total(area) => total_line(store.total(area))
    :list(area, window) => list_line(store.list(area, window))
    :scan(area) => "{store.scan(area)}"
    :status => status_line(store.size(), store.progress())
    :check => usage_line(store.size(), store.check())
    :put(_) | :remove(_) | :purge(_) | :rebuild(_) | :invalid(_) =>
      panic("a store in the first format is only read")
  }
}

fn order_line(found: Order?) -> Text {
  order = found else return "missing"
  "{order.id} {order.price} {Date.from_day_number(order.day)}"
}

fn total_line(total: Total) -> Text { "orders={total.count} sum={total.sum}" }

fn list_line(listing: Listing) -> Text {
  var line = "orders={listing.count}"
  for order in listing.orders { line.add("; {order_line(order)}") }
  line
}

fn status_line(size: Size, progress: Progress?) -> Text {
  Progress { phase, weight, behind } = progress else return "orders={size} rebuild=none"
  "orders={size} rebuild={phase.label} branch={weight} behind={behind}"
}

fn usage_line(size: Size, usage: Usage) -> Text {
  "ok orders={size} depth={usage.depth} pages={usage.pages} spare={usage.spare_pages}"
}

pub fn rebuild(edit store: Store, max_steps: Int) {
  claim if succeeds and (old store).is_committed() { store.is_committed() }

  var left = max_steps
  while left > 0 and store.is_rebuilding() {
    store.advance_rebuild(min(left, steps_per_commit))
    store.commit()
    store.checkpoint_if_due()
    left -= steps_per_commit
  }
}
