// A Market's rules worked out in advance, as tables that the search can look things up in.
import ./market { Market, StallId, VendorId }

pub type ProductId = Size

pub type Site {
  // Unpowered stalls come first, then dry ones, then narrow ones, and then the file's order.
  pub readonly plainest_first: List<StallId>,
  pub readonly has_power: List<Bool>,
  pub readonly neighbors: List<List<StallId>>,   // In both directions.
  pub readonly products: List<List<ProductId>>,  // By vendor.
  pub readonly families: List<List<VendorId>>,   // The vendors in a family all compete.
  suitable: List<List<Bool>>,                    // By vendor and stall.
  opposed: List<List<Bool>>,                     // By vendor and product.
}

pub fn Site.new(market: Market) -> Site {
  stalls = market.stalls
  names = Set.of(market.vendors.flat_map(vendor => vendor.products)).keys()
  products = market.vendors.map(vendor => {
    vendor.products.map(name => ProductId(names.find(name) else panic("every product has an id")))
  })

  var neighbors = stalls.map(stall => stall.neighbors)
  for id, stall in stalls {
    for other in stall.neighbors { _ = neighbors[other].push_unique(id) }
    for other in stall.joins {
      _ = neighbors[id].push_unique(other)
      _ = neighbors[other].push_unique(id)
    }
  }

  compete = names.map(a => names.map(b => market.products_compete(a, b)))
  Site {
    plainest_first: List.filled_by(stalls.size, id => StallId(id)).sorted_by(id => {
      (stalls[id].has_power, stalls[id].has_water, stalls[id].frontage.units)
    }),
    has_power: stalls.map(stall => stall.has_power),
    neighbors,
    products,
    families: families_of(market, names),
    suitable: market.vendors.map(vendor => stalls.map(stall => stall.suits(vendor))),
    opposed: products.map(sold => compete.map(rivals => sold.any(product => rivals[product]))),
  }
}

// The sellers of each group of competing products, and of each product that's in no group.
fn families_of(market: Market, products: [Text]) -> List<List<VendorId>> {
  var groups = copy market.competing
  for product in products {
    if not market.competing.any(group => group.has(product)) { groups.push([product]) }
  }

  vendors = List.filled_by(market.vendors.size, id => VendorId(id))
  groups
    .map(group => vendors.filter(id => market.vendors[id].products.any(sold => group.has(sold))))
    .filter(family => family.size > 1)
}

pub fn Site.stall_count(self) -> Size { @neighbors.size }
pub fn Site.vendor_count(self) -> Size { @products.size }
pub fn Site.suits(self, vendor: VendorId, stall: StallId) -> Bool { @suitable[vendor][stall] }

// Whether the vendor competes with anyone who sells the product.
pub fn Site.opposes(self, vendor: VendorId, product: ProductId) -> Bool {
  @opposed[vendor][product]
}

// Returns a product of the vendor's that the other one competes with, if there is one.
pub fn Site.contested_product(self, vendor: VendorId, other: VendorId) -> ProductId? {
  if vendor == other { return none }
  @products[vendor].first_where(product => @opposes(other, product))
}

pub fn Site.are_rivals(self, a: VendorId, b: VendorId) -> Bool {
  @contested_product(a, b) is not none
}
