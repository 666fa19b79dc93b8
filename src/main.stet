// The command that drives the engine: rangetree STORE COMMAND ...
import cli
import io
import time { Date }
import ./block { Damaged }
import ./cache { CacheSize }
import ./counted_tree { Tree }
import ./journal { Journal }
import ./order_file { BadLine }
import ./orders { Limit, Order, Skip, Window }
import ./page_format { max_capacity, widest_orders_per_page }
import ./price_tree { Node }
import ./rebuild { Rebuild }
import ./requests { Request, rectangle }
import ./session
import ./slabs { RepeatedId }
import ./storage { Draft, Refusal, Storage }
import ./store { Store }

// Nothing else writes into a store's files or starts a journal, and these have claims of their own.
claim never uses io.File.write_at except [
  Journal.log,
  Journal.write,
  Journal.seal,
  Journal.copy_first_page,
  Journal.copy_pages,
  Draft.write,
]

claim never uses Journal.copy_first_page except [Storage.empty_journal]
claim never uses Journal.copy_pages except [Storage.empty_journal]
claim never uses journal.start except [Storage.empty_journal, Draft.publish]

// No edit reaches a tree except by way of the function that also tells the corners and the rebuild.
claim never uses Node.apply except [Store.apply, Rebuild.step]
claim never uses Tree.apply except [Store.apply]

// No answer is printed while an edit is waiting for its commit.
claim before io.write_stdout(_) {
  after Store.apply(_, _) returned _ { Store.commit(_) returned _ }
}

// Counts the orders that fall within both a price range and a date range.
data Options {
  folder: cli.File,                 // the store's folder
  cache_pages: CacheSize = 32_768,  // how many pages to keep in memory
  command: Command,
}

type Command =
  | create(Create)                                       // make a store
  | put(id: Int, price: Int, date: Date)                 // add or replace an order
  | remove(id: Int)                                      // remove an order
  | purge(low: Int, high: Int, first: Date, last: Date)  // remove all that count would find
  | get(id: Int)                                         // print an order
  | count(low: Int, high: Int, first: Date, last: Date)  // count orders, by the range tree
  | total(low: Int, high: Int, first: Date, last: Date)  // count orders, and add up their prices
  // print a page of orders, from the cheapest up
  | list(low: Int, high: Int, first: Date, last: Date, skip: Skip, limit: Limit)
  | scan(low: Int, high: Int, first: Date, last: Date)  // count orders, by reading them all
  | status                                              // say how a rebuild is going
  | rebuild(steps: Size?)                               // finish rebuilding, or take some steps
  | check                                               // verify every page and tree
  | session                                             // answer requests from standard input

data Create {
  file: cli.FileOrDash?,     // its first orders, with a line of ID PRICE DATE for each
  page_orders: PageOrders?,  // the most orders in a page, if not all that fit; few make deep trees
}

type PageOrders = Int where 4 <= it <= widest_orders_per_page

Options is cli.Cli { folder as "STORE", command as "COMMAND" }
Create is cli.Cli { file as "FILE" }

data InvalidRequests {}

fn run(folder: Path, cache_size: CacheSize, command: Command) {
  request: Request = match command {
    :create(create) => {
      first_orders = if create.file is some(file) {
        order_file.read(io.reader_or_stdin(file.path()))
      } else {
        []
      }

      return store.create(folder, create.page_orders else max_capacity, cache_size, first_orders)
        .close()
    }
    :session => return run_session(folder, cache_size)
    :put(id, price, date) => :put(Order { id, price, day: date.day_number() })
    :remove(id) => :remove(id)
    :purge(low, high, first, last) => :purge(rectangle(low, high, first, last))
    :get(id) => :get(id)
    :count(low, high, first, last) => :count(rectangle(low, high, first, last))
    :total(low, high, first, last) => :total(rectangle(low, high, first, last))
    :list(low, high, first, last, skip, limit) =>
      :list(rectangle(low, high, first, last), Window { skip, limit })
    :scan(low, high, first, last) => :scan(rectangle(low, high, first, last))
    :status => :status
    :rebuild(steps) => :rebuild(steps)
    :check => :check
  }

  answer_one(folder, cache_size, request)
}

fn answer_one(folder: Path, cache_size: CacheSize, request: Request) {
  found = storage.open(folder, if request.is_edit() { :editing } else { :reading })
  if found is :first_format(source, _) and not request.is_edit() {
    return io.write_stdout("{requests.answer_from_first_format(source, request)}\n")
  }

  var opened = store.open(found, cache_size)
  io.write_stdout(requests.answer_all(edit opened, [request]))
  if request.is_edit() { opened.close() }
}

fn run_session(folder: Path, cache_size: CacheSize) {
  var opened = store.open(storage.open(folder, :editing), cache_size)
  were_all_valid = session.run(edit opened)
  opened.close()
  if not were_all_valid { fail InvalidRequests {} }
}

fn main() -> u8 {
  options = cli.read<Options>("rangetree") catch e { return cli.report(e) }
  run(options.folder.path(), options.cache_pages, options.command) catch e {
    return match e {
      Refusal(refusal) => io.report(1, "rangetree: {options.folder.text()}: {refusal.message}")
      BadLine(bad) => io.report(1, "rangetree: line {bad.line_number}: expected ID PRICE DATE")
      InvalidRequests(_) => io.report(1, "rangetree: some requests were invalid")
      RepeatedId(repeated) => io.report(1, "rangetree: two orders have the id {repeated.id}")
      Damaged(damage) => io.report(3, "rangetree: {damage}")
      io.Error(failure) => io.report(4, "rangetree: {failure}")
    }
  }

  0
}
