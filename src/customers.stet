// Works out how much of each confidential product a public process needs, directly or through other
// confidential processes.
import ./inventory { Inventory }
import ./network { Network }
import ./suppliers { Routes }

pub data Customer { purchases: List<Purchase>, needs: List<Need>, routes: Routes }

// A confidential product in the customer's own recipe.
pub data Purchase { process: Size, amount: F64, supplier: Size }

// How much of a confidential product a customer needs, who supplies it, and by way of whom.
pub data Need { process: Size, amount: F64, supplier: Size, gateways: List<Size> }

// `chain` is the network of the inventory's links.
pub fn Customer.new(inventory: Inventory, edit chain: Network, position: Size) -> Customer {
  inputs = inventory.confidential_inputs(position)
  purchases = inputs.map(input => Purchase {
    process: input.target,
    amount: input.amount,
    supplier: inventory.supplier_of[input.target],
  })

  routes = Routes.new(inventory.links, inventory.supplier_of, inputs)
  var gateways = routes.gateways()
  needs = chain.spread(inputs).map(demand => Need {
    process: demand.target,
    amount: demand.amount,
    supplier: inventory.supplier_of[demand.target],
    // Each process has one demand, so its list can be moved.
    gateways: replace(edit gateways[routes.position_of(demand.target)], []),
  })

  Customer { purchases, needs, routes }
}
