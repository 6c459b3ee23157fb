// What each confidential process adds to one kind of figure, such as its customers' emissions.
import ./customers { Customer, Need, Purchase }
import ./exposure { Contribution, Exposure, Percent }
import ./inventory { Inventory }
import ./network { Network }
import ./recipes { Recipe, Term }
import ./totals { TooLarge, Total }

// These are for one unit of a product. `listed` is from its own recipe, and `embodied` also counts
// the confidential processes behind it. Both are empty for a public process.
pub data Account { listed: List<Total> = [], embodied: List<Term> = [] }

pub type Ledger { accounts: List<Account> }

// What the suppliers add to one of a customer's lists, and the targets whose figures are exposed,
// in order. A target may have several terms.
pub data Addition { terms: List<Term> = [], exposed: List<(Size, Exposure)> = [] }

pub fn Ledger.new<E>(inventory: Inventory, account_of: fn(Size) -> Account fails E) -> Ledger
    fails E {
  var accounts = List<Account>()
  for at, process in inventory.source.processes {
    accounts.push(if process.is_confidential { account_of(at) } else { Account {} })
  }

  Ledger { accounts }
}

// The public products that are consumed. `chain` is the network of the inventory's links.
pub fn of_inputs(inventory: Inventory, edit chain: Network, max_share: Percent) -> Ledger {
  // Finding what's embodied in a product takes a solve. An input has no credits, so one purchase
  // can't cancel out, and only a limit needs it weighed.
  weighed = if max_share < 100.0 { bought_directly(inventory) } else { Set<Size>() }
  inputs = List.filled_by(inventory.recipes.size, at => inventory.public_inputs(at))
  Ledger.new(inventory, at => {
    listed = inputs[at].map(Total.of)
    if not weighed.has(at) { return Account { listed } }

    var consumed = List<Term>()
    for demand in chain.spread([Term { target: at, amount: 1.0 }]) {
      for input in inputs[demand.target] {
        consumed.push(Term { ..input, amount: input.amount * demand.amount })
      }
    }

    embodied = recipes.merged(consumed)
    if embodied.any(term => not term.amount.is_finite()) {
      fail TooLarge { process: inventory.source.processes[at].id }
    }

    Account { listed, embodied }
  })
}

// The confidential products that public processes buy.
fn bought_directly(inventory: Inventory) -> Set<Size> {
  var bought = Set<Size>()
  for at in 0..inventory.recipes.size {
    if inventory.is_confidential(at) { continue }
    for purchase in inventory.confidential_inputs(at) { bought.add(purchase.target) }
  }

  bought
}

pub fn of_emissions(inventory: Inventory) -> Ledger {
  confidential_part = List.filled_by(inventory.recipes.size, at => {
    emissions: [Term] = if inventory.is_confidential(at) {
      inventory.recipes[at].emissions
    } else {
      []
    }

    Recipe { inputs: inventory.links[at], emissions }
  })

  footprints = totals.by_recipes(inventory.source, confidential_part)
  Ledger.new(inventory, at => {
    Account {
      listed: inventory.own_emissions(at),
      embodied: footprints[at].map(total => total.net_term()),
    }
  })
}

// The terms and the warnings come from the same contributions, so what's judged is what's written.
pub fn Ledger.addition_to(self, customer: Customer, max_share: Percent) -> Addition {
  parts = @contributions(customer.needs)
  direct_shares = @direct_shares(customer.purchases)
  Addition {
    terms: parts.map(part => Term { target: part.target, amount: part.amount.net }),
    exposed: exposure.exposed_figures(parts, direct_shares, customer.routes, max_share),
  }
}

// Divides a customer's figures by whose recipe lists them.
fn Ledger.contributions(self, needs: [Need]) -> List<Contribution> {
  var parts = List<Contribution>()
  for need in needs {
    for total in @accounts[need.process].listed {
      parts.push(Contribution {
        target: total.target,
        amount: total.amount.times(need.amount),
        process: need.process,
        supplier: need.supplier,
        gateways: need.gateways,
      })
    }
  }

  parts
}

// Divides each of a customer's figures by the supplier that it bought from directly.
fn Ledger.direct_shares(self, purchases: [Purchase]) -> Map<Size, List<Term>> {
  var by_figure = Map<Size, List<Term>>()
  for purchase in purchases {
    for term in @accounts[purchase.process].embodied {
      share = Term { target: purchase.supplier, amount: purchase.amount * term.amount }
      by_figure.get_or_insert(term.target, []).push(share)
    }
  }

  for _, edit shares in by_figure { shares = recipes.summed_as_listed(shares) }
  by_figure
}
