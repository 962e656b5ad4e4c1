// Finds a shortage of any kind, by what the vendors' pitches would cost.
//
// Put any price on each resource. If every vendor's cheapest pitch adds up to more than all the
// resources are worth, there's no room for them. Equal prices just count stalls. Others show that
// power has run out, that five stalls in a row hold only two pairs, or that rivals are too many.
//
// To find such prices, vendors may split themselves among pitches. In each pass they shift toward
// their cheapest, and a resource's price rises by as much as it's overbooked, or falls if it isn't.
// Poor prices can only miss a shortage, and never make one up.
import ./market { VendorId }
import ./options { Options }
import ./site { PitchId, ResourceId, Site }

// One whole vendor or resource, in the units that they're split into.
const whole = 1 << 24

pub type Finding =
  | shortage(List<VendorId>)   // These can't all be placed.
  | favorites(List<PitchId?>)  // None was found. Most of each vendor ended up in this pitch.

type Share { pitch: PitchId, amount: Int }

type Bookings {
  site: read Site,
  shares: List<List<Share>>,  // By vendor.
  booked: List<Int>,          // By resource.
  last_prices: List<Int>,     // By resource, as the last pass left them.
}

// Starts from the pitches that vendors have now. Each pass looks at every option twice.
pub fn find_shortage(
  site: Site,
  options: Options,
  pitch_of: [PitchId?],
  max_passes: Size,
) -> Finding {
  var bookings = Bookings {
    site,
    shares: List.filled(site.vendor_count(), List<Share>()),
    booked: List.filled(site.resource_count(), 0),
    last_prices: List.filled(site.resource_count(), 0),
  }

  for vendor in options.vendors {
    pitch = pitch_of[vendor] else options.pitches[vendor][0]
    bookings.shares[vendor].push(Share { pitch, amount: whole })
    bookings.book(vendor, pitch, whole)
  }

  for _ in 0..max_passes {
    for vendor in options.vendors { bookings.shift(vendor, options.pitches[vendor]) }

    prices = List.filled_by(site.resource_count(), resource => bookings.resource_price(resource))
    worth = prices.sum()
    if worth == 0 { break }
    if options.vendors.sum(vendor => bookings.lowest_price(vendor, options)) > worth {
      return :shortage(options.vendors.filter(vendor => bookings.lowest_price(vendor, options) > 0))
    }

    bookings.last_prices = prices
  }

  :favorites(bookings.shares.map(shares => shares.max_by(share => share.amount)?.pitch))
}

fn Bookings.resource_price(self, resource: ResourceId) -> Int {
  max(@last_prices[resource] + @booked[resource] - whole, 0)
}

fn Bookings.book(edit self, vendor: VendorId, pitch: PitchId, amount: Int) {
  @site.each_resource(vendor, pitch, resource => { @booked[resource] += amount })
}

fn Bookings.price(self, vendor: VendorId, pitch: PitchId) -> Int {
  var total = 0
  @site.each_resource(vendor, pitch, resource => { total += @resource_price(resource) })
  total
}

fn Bookings.lowest_price(self, vendor: VendorId, options: Options) -> Int {
  @price(vendor, @cheapest(vendor, options.pitches[vendor]))
}

fn Bookings.cheapest(self, vendor: VendorId, pitches: [PitchId]) -> PitchId {
  pitches.min_by(pitch => @price(vendor, pitch)) else panic("the vendor has an option")
}

// Moves enough of each of the vendor's shares to their cheapest pitch to about level the prices.
fn Bookings.shift(edit self, vendor: VendorId, pitches: [PitchId]) {
  cheapest = @cheapest(vendor, pitches)
  var shares = replace(edit @shares[vendor], []), gathered = 0
  for edit share in shares {
    gap = @price(vendor, share.pitch) - @price(vendor, cheapest)
    stall_count = @site.pitches[share.pitch].size + @site.pitches[cheapest].size
    amount = if share.pitch == cheapest {
      share.amount
    } else {
      (gap / (stall_count + 1)).clamp(0, share.amount)
    }

    @book(vendor, share.pitch, -amount)
    @book(vendor, cheapest, amount)
    share.amount -= amount
    gathered += amount
  }

  shares.push(Share { pitch: cheapest, amount: gathered })
  shares.retain(share => share.amount > 0)
  @shares[vendor] = shares
}
