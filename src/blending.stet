// Protects an exposed customer, for --blend. The public products that its suppliers consume are
// left out of its inputs, and their totals are added to its emissions instead.
import ./customers { Customer }
import ./exposure { Percent, max_residue }
import ./inventory { Inventory }
import ./ledgers { Account, Addition, Entry, Ledger }
import ./network { Network }
import ./recipes { Term }
import ./totals { Footprint }

pub type Blender { ledger: Ledger, background: Background }

pub fn Blender.new(inventory: Inventory) -> Blender {
  background = Background.new(inventory)
  Blender { ledger: blended_ledger(inventory, background.footprints), background }
}

// Takes what the suppliers would add to a customer's two lists, and returns the emissions that
// replace both.
pub fn Blender.blend(
  edit self,
  customer: Customer,
  inputs: Addition,
  emissions: Addition,
  max_share: Percent,
) -> Addition {
  var blended = @ledger.addition_to(customer, max_share)

  // A product's totals now count as those of the supplier that consumed it. That hides nobody if
  // they're only the lone supplier's own emission coming back, so then its warning stays.
  var causes = Map.of_pairs(blended.exposed)
  for (substance, cause) in emissions.exposed {
    if cause is :only_from(supplier)
        and causes.get(substance) != cause
        and @background.is_all_from(inputs.terms, substance, supplier) {
      causes[substance] = cause
    }
  }

  blended.exposed = causes.map((substance, cause) => (substance, cause))
  blended.exposed.sort_by_int(((substance, _)) => substance)
  blended
}

// The emissions, with the totals of the public products that a process consumes counted as its own.
fn blended_ledger(inventory: Inventory, footprints: [Footprint]) -> Ledger {
  Ledger.new(inventory, at => {
    var sums = Map.of(ledgers.emission_entries(inventory, at), entry => (entry.target, entry))
    for input in inventory.public_inputs(at) {
      for total in footprints[input.target] {
        nothing = Entry { target: total.substance, amount: 0.0, gross: 0.0 }
        edit sum = sums.get_or_insert(total.substance, nothing)
        sum.amount += input.amount * total.net
        sum.gross += input.amount * total.gross
      }
    }

    Account { listed: sums.values(), embodied: ledgers.net_terms(footprints[at]) }
  })
}

// The totals that blending puts in place of public products, and whose emissions are in them. They
// are the source's totals, so they have every loop in them, even one through a customer.
type Background {
  footprints: List<Footprint>,
  chain: Network,
  is_consumed: List<Bool>,        // Whether it's a public product that a supplier consumes.
  emitters: List<List<Emitter>>,  // For each substance, in order of supplier.
  traced: Map<Group, Map<Size, Sum>> = Map(),
}

// `lines` has each of the supplier's processes that lists the substance.
data Emitter { supplier: Size, lines: List<Term> }

// A range of one substance's emitters.
data Group { substance: Size, start: Size, end: Size }

data Sum { net: F64 = 0.0, gross: F64 = 0.0 }

fn Background.new(inventory: Inventory) -> Background {
  source = inventory.source
  var is_consumed = List.filled(source.processes.size, false)
  var lines = List.filled_by(source.substances.size, _ => List<Term>())
  for at, recipe in inventory.recipes {
    if not inventory.is_confidential(at) { continue }
    for input in inventory.public_inputs(at) { is_consumed[input.target] = true }
    for emission in recipe.emissions {
      lines[emission.target].push(Term { ..emission, target: at })
    }
  }

  supplier_of = inventory.supplier_of
  emitters = lines.map(listed => {
    listed
      .sorted_by(line => supplier_of[line.target])
      .chunks_by(line => supplier_of[line.target])
      .map(own => Emitter { supplier: supplier_of[own[0].target], lines: copy own })
  })

  // A product's own lines may cancel out, and what rounding leaves of them is no second supplier.
  cancelled = List.filled_by(inventory.recipes.size, at => {
    recipes.cancelled_emissions(source, source.processes[at], inventory.recipes[at])
  })

  var chain = totals.to_customers(source, inventory.recipes)
  footprints = totals.along(source, edit chain, inventory.recipes, cancelled)
  Background { footprints, chain, is_consumed, emitters }
}

// Whether all of a substance that these public products come with is, on balance, one supplier's
// emission. That supplier has to list the substance, and some supplier has to consume each product.
fn Background.is_all_from(edit self, products: [Term], substance: Size, supplier: Size) -> Bool {
  added = weighed(products, product => total_of(@footprints[product], substance))
  residue = added.gross * max_residue

  // Tracing each supplier would take a solve of the whole model for each. But a group that emits
  // too little rules out all its members, so this starts with everyone, and halves the group.
  var group = Group { substance, start: 0, end: @emitters[substance].size }
  loop {
    share = @share_of(group, products)
    if group.end - group.start == 1 { return (added.net - share.net).abs() <= residue }
    if added.net.abs() > share.gross + residue { return false }

    middle = (group.start + group.end) / 2
    if supplier < @emitters[substance][middle].supplier {
      group.end = middle
    } else {
      group.start = middle
    }
  }
}

// How much of what the products come with is a group's emission.
fn Background.share_of(edit self, group: Group, products: [Term]) -> Sum {
  if not @traced.has(group) {
    lines =
      @emitters[group.substance][group.start..group.end].flat_map(emitter => copy emitter.lines)
    var sums = Map<Size, Sum>()
    for share in totals.signed_shares(edit @chain, lines) {
      if not @is_consumed[share.target] { continue }
      edit sum = sums.get_or_insert(share.target, Sum {})
      sum.net += share.amount
      sum.gross += share.amount.abs()
    }

    @traced[group] = sums
  }

  sums = @traced[group]
  weighed(products, product => sums.get(product) else Sum {})
}

fn total_of(footprint: Footprint, substance: Size) -> Sum {
  at = footprint.partition_point(total => total.substance < substance)
  if footprint.get(at) is some(total) and total.substance == substance {
    Sum { net: total.net, gross: total.gross }
  } else {
    Sum {}
  }
}

fn weighed(products: [Term], per_unit: fn(Size) -> Sum) -> Sum {
  var sum = Sum {}
  for product in products {
    unit = per_unit(product.target)
    sum.net += product.amount * unit.net
    sum.gross += product.amount * unit.gross
  }

  sum
}
