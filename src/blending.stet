// Protects an exposed customer, for --blend. The public products that its suppliers consume are
// left out of its inputs, and their totals are added to its emissions instead.
import ./amounts { Amount }
import ./customers { Customer }
import ./exposure { Percent }
import ./inventory { Inventory }
import ./ledgers { Account, Addition, Ledger }
import ./network { Network }
import ./recipes { Term }
import ./totals { Footprint, Total }

pub type Blender { ledger: Ledger, background: Background }

pub fn Blender.new(inventory: Inventory) -> Blender {
  background = Background.new(inventory)
  Blender { ledger: blended_ledger(inventory, background.footprints), background }
}

// Takes what the suppliers would add to a customer's two lists, and returns the emissions that
// replace both.
pub fn Blender.blend(
  edit self,
  customer: Customer,
  inputs: Addition,
  emissions: Addition,
  max_share: Percent,
) -> Addition {
  var blended = @ledger.addition_to(customer, max_share)

  // A product's totals now count as those of the supplier that consumed it. That hides nobody if
  // they're only the lone supplier's own emission coming back, so then its warning stays.
  var causes = Map.of_pairs(blended.exposed)
  for (substance, cause) in emissions.exposed {
    if cause is :only_from(supplier)
        and causes.get(substance) != cause
        and @background.is_all_from(inputs.terms, substance, supplier) {
      causes[substance] = cause
    }
  }

  blended.exposed = causes.map((substance, cause) => (substance, cause))
  blended.exposed.sort_by_int(((substance, _)) => substance)
  blended
}

// The emissions, with the totals of the public products that a process consumes counted as its own.
fn blended_ledger(inventory: Inventory, footprints: [Footprint]) -> Ledger {
  Ledger.new(inventory, at => {
    var listed = Map.of(inventory.own_emissions(at), own => (own.target, own.amount))
    for input in inventory.public_inputs(at) {
      for total in footprints[input.target] {
        listed.get_or_insert(total.target, Amount {}).add(total.amount.times(input.amount))
      }
    }

    Account {
      listed: listed.map((target, amount) => Total { target, amount }),
      embodied: footprints[at].map(total => total.net_term()),
    }
  })
}

// The totals that blending puts in place of public products, and whose emissions are in them. They
// are the source's totals, so they have every loop in them, even one through a customer.
type Background {
  footprints: List<Footprint>,
  chain: Network,
  is_consumed: List<Bool>,        // Whether it's a public product that a supplier consumes.
  emitters: List<List<Emitter>>,  // For each substance, in order of supplier.
  traced: Map<Group, Map<Size, Amount>> = Map(),
}

// `lines` has each of the supplier's processes that lists the substance.
data Emitter { supplier: Size, lines: List<Term> }

// A range of one substance's emitters.
data Group { substance: Size, start: Size, end: Size }

fn Background.new(inventory: Inventory) -> Background {
  source = inventory.source
  var is_consumed = List.filled(source.processes.size, false)
  var lines = List.filled_by(source.substances.size, _ => List<Term>())
  for at, recipe in inventory.recipes {
    if not inventory.is_confidential(at) { continue }
    for input in inventory.public_inputs(at) { is_consumed[input.target] = true }
    for emission in recipe.emissions {
      lines[emission.target].push(Term { ..emission, target: at })
    }
  }

  supplier_of = inventory.supplier_of
  emitters = lines.map(listed => {
    listed
      .sorted_by(line => supplier_of[line.target])
      .chunks_by(line => supplier_of[line.target])
      .map(own => Emitter { supplier: supplier_of[own[0].target], lines: copy own })
  })

  var chain = totals.to_customers(source, inventory.recipes)
  releases = totals.releases_of(source, process => inventory.own_emissions(process))
  footprints = totals.along(source, edit chain, releases)
  Background { footprints, chain, is_consumed, emitters }
}

// Whether all of a substance that these public products come with is, on balance, one supplier's
// emission. That supplier has to list the substance, and some supplier has to consume each product.
fn Background.is_all_from(edit self, products: [Term], substance: Size, supplier: Size) -> Bool {
  added = weighed(products, product => totals.amount_in(@footprints[product], substance))
  residue = added.residue()

  // Tracing each supplier would take a solve of the whole model for each. But a group that emits
  // too little rules out all its members, so this starts with everyone, and halves the group.
  var group = Group { substance, start: 0, end: @emitters[substance].size }
  loop {
    share = @share_of(group, products)
    if group.end - group.start == 1 { return (added.net - share.net).abs() <= residue }
    if added.net.abs() > share.gross + residue { return false }

    middle = (group.start + group.end) / 2
    if supplier < @emitters[substance][middle].supplier {
      group.end = middle
    } else {
      group.start = middle
    }
  }
}

// How much of what the products come with is a group's emission.
fn Background.share_of(edit self, group: Group, products: [Term]) -> Amount {
  if not @traced.has(group) {
    lines =
      @emitters[group.substance][group.start..group.end].flat_map(emitter => copy emitter.lines)
    var sums = Map<Size, Amount>()
    for share in totals.signed_shares(edit @chain, lines) {
      if not @is_consumed[share.target] { continue }
      sums.get_or_insert(share.target, Amount {}).add(Amount.of(share.amount))
    }

    @traced[group] = sums
  }

  sums = @traced[group]
  weighed(products, product => sums.get(product) else Amount {})
}

fn weighed(products: [Term], per_unit: fn(Size) -> Amount) -> Amount {
  var sum = Amount {}
  for product in products { sum.add(per_unit(product.target).times(product.amount)) }
  sum
}
