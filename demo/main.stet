// A small shop that uses the package. Carts set stock aside until they're paid for or abandoned,
// and a delivery is on its way.
import escrow { Bag, Decision, Limits, ProposalId }

type Shop { stock: Bag<Text>, names: Map<ProposalId, Text> = Map() }

// Returns the proposal's id, unless it's impossible.
fn Shop.propose(edit self, name: Str, amounts: [(Text, Int)]) -> ProposalId? {
  match @stock.propose(amounts) {
    :accepted(id) => {
      Console.print("{name}: accepted")
      @names[id] = name
      id
    }
    :undecided(id, deciders) => {
      Console.print("{name}: waiting on {deciders.map(other => @names[other]).join(" and ")}")
      @names[id] = name
      id
    }
    :impossible(keys) => {
      Console.print("{name}: impossible for {keys.join(" and ")}")
      none
    }
  }
}

fn Shop.confirm(edit self, id: ProposalId) {
  Console.print("{@names[id]}: confirmed")
  @announce(@stock.confirm(id))
}

fn Shop.cancel(edit self, id: ProposalId) {
  Console.print("{@names[id]}: canceled")
  @announce(@stock.cancel(id))
}

// These decisions are the only notice that a waiting proposal gets, so pass each to its owner.
fn Shop.announce(self, decisions: [Decision<Text>]) {
  for decision in decisions {
    match decision {
      :admitted(id) => Console.print("  {@names[id]}: admitted")
      :refused(id, keys) => Console.print("  {@names[id]}: refused for {keys.join(" and ")}")
    }
  }
}

fn Shop.print_stock(self) {
  for key in ["kettles", "mugs"] {
    counts = @stock.counts(key) else panic("main adds both keys")
    Console.print(
      "  {key}: {counts.count} now, and could end at {counts.lowest} to {counts.highest}"
    )
  }
}

fn main() {
  var shop = Shop { stock: Bag.new() }
  shop.stock.add_key("kettles", 2)
  shop.stock.add_key("mugs", 4, Limits { max: 12 })

  ann = shop.propose("Ann's cart", [("kettles", -2), ("mugs", -2)]) else panic("it fits")
  delivery = shop.propose("the delivery", [("mugs", 6)]) else panic("it fits")
  bob = shop.propose("Bob's cart", [("kettles", -1), ("mugs", -8)]) else panic("it may fit")
  _ = shop.propose("Cyd's cart", [("kettles", -2)])
  _ = shop.propose("Dee's cart", [("kettles", -3), ("mugs", -1)])
  shop.print_stock()

  shop.confirm(delivery)
  shop.cancel(ann)
  shop.confirm(bob)
  shop.print_stock()
}
