// Everything that's saved in pages. Page 0 holds the Header, and each other one holds a Page.
import bytes { Bytes }
import ./block { PageId }
import ./date_tree { Dates }
import ./orders { Order }
import ./price_tree { Branch }
import ./rows { Rows }
import ./store { Catalog }
import ./sums { Sums }

pub const header_page = 0
pub const catalog_page = 1

// How many orders, or days, a page may hold. It holds fewer if they take too many bytes.
pub const max_capacity = 2048
pub type Capacity = Int where 4 <= it <= max_capacity

// How much of a page its packed numbers may take. The rest is for what describes them.
pub const max_packed_bytes = 3800

// How many orders fit in a page even if every number is extreme.
pub const widest_orders_per_page = 180

pub fn least_room(capacity: Capacity) -> Capacity { min(capacity, widest_orders_per_page) }

// How many children an index page may have. Each takes twice the room of an order.
pub fn fanout(capacity: Capacity) -> Int { max(4, least_room(capacity) / 2) }

pub data Header {
  capacity: Capacity,
  page_count: PageId = 1,

  // These pages are free, and so is every page that can be reached from them.
  spare: List<PageId> = [],

  // Whether the date trees keep sums. They do from the fourth format on.
  has_sums: Bool = false,
}

pub type Page =
  | spare(List<PageId>)    // the overflow from the header's list
  | leaf(Rows)             // a bucket, or the bottom of a counted tree
  | index(List<Child>)     // the levels above it
  | dates(Dates)           // part of a date tree
  | sums(Sums)             // the sums of the days in a date tree's leaf
  | branch(Branch)         // a branch of the price tree, with the root of its date tree
  | catalog(Box<Catalog>)  // page 1, from which all that's in use can be reached

pub Header is Bytes
pub Page is Bytes

// What an index page knows of a subtree: its first order, and how many it holds.
pub data Child { first: Order, size: Size, page: PageId }

pub fn Page.date_node(self) -> edit Dates? {
  match edit self {
    :dates(dates) => dates
    :branch(branch) => branch.dates
    else => none
  }
}

// The pages that this one owns.
pub fn Page.links(self) -> List<PageId> {
  match self {
    :spare(pages) => copy pages
    :leaf(_) | :sums(_) => []
    :index(children) => children.map(child => child.page)
    :dates(dates) => dates.links()
    :branch(branch) => branch.fork.cheap.links() + branch.fork.dear.links() + branch.dates.links()
    :catalog(catalog) => catalog.links()
  }
}
