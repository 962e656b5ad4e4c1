// Shows by counting that vendors can't all have pitches, which branching is slow to do.
//
// Put any price on each resource. If every vendor's cheapest pitch adds up to more than all the
// resources are worth, there's no room for them. Equal prices just count stalls. Others show that
// power has run out, that five stalls in a row hold only two pairs, or that rivals are too many.
//
// To find such prices, vendors are let split themselves among pitches. A resource's price is how
// far it's overbooked, and each vendor in turn shifts toward their cheapest pitch. Poor prices can
// only miss a shortage, and never make one up.
import ./market { VendorId }
import ./site { PitchId, Site }

// One whole vendor or resource, in the units that they're split into.
const whole = 1 << 24

// The pitches that each vendor may have. A vendor with none isn't to be placed.
pub type Options = List<List<PitchId>>

type Share { pitch: PitchId, amount: Int }

type Bookings {
  site: read Site,
  shares: List<List<Share>>,  // By vendor.
  booked: List<Int>,          // By resource.
}

// Returns vendors who can't all be placed. It starts from the pitches that vendors have now, and
// each pass looks at every option twice.
pub fn find_shortage(
  site: Site,
  options: Options,
  pitch_of: [PitchId?],
  max_passes: Size,
) -> List<VendorId>? {
  vendors = List.filled_by(options.size, id => VendorId(id)).filter(id => options[id].size > 0)
  var bookings = Bookings {
    site,
    shares: List.filled(options.size, List<Share>()),
    booked: List.filled(site.resource_count(), 0),
  }

  for vendor in vendors {
    pitch = pitch_of[vendor] else options[vendor][0]
    bookings.shares[vendor].push(Share { pitch, amount: whole })
    bookings.book(vendor, pitch, whole)
  }

  for _ in 0..max_passes {
    for vendor in vendors { bookings.shift(vendor, options[vendor]) }

    worth = bookings.booked.sum(booked => price_of(booked))
    if worth == 0 { break }
    if vendors.sum(vendor => bookings.lowest_price(vendor, options[vendor])) > worth {
      return vendors.filter(vendor => bookings.lowest_price(vendor, options[vendor]) > 0)
    }
  }

  none
}

fn price_of(booked: Int) -> Int { max(booked - whole, 0) }

fn Bookings.book(edit self, vendor: VendorId, pitch: PitchId, amount: Int) {
  @site.each_resource(vendor, pitch, resource => { @booked[resource] += amount })
}

fn Bookings.price(self, vendor: VendorId, pitch: PitchId) -> Int {
  var total = 0
  @site.each_resource(vendor, pitch, resource => { total += price_of(@booked[resource]) })
  total
}

fn Bookings.lowest_price(self, vendor: VendorId, pitches: [PitchId]) -> Int {
  @price(vendor, @cheapest(vendor, pitches))
}

fn Bookings.cheapest(self, vendor: VendorId, pitches: [PitchId]) -> PitchId {
  pitches.min_by(pitch => @price(vendor, pitch)) else panic("the vendor has an option")
}

// Moves enough of each of the vendor's shares to their cheapest pitch to about level the prices.
fn Bookings.shift(edit self, vendor: VendorId, pitches: [PitchId]) {
  cheapest = @cheapest(vendor, pitches)
  var shares = replace(edit @shares[vendor], []), gathered = 0
  for edit share in shares {
    gap = @price(vendor, share.pitch) - @price(vendor, cheapest)
    stall_count = @site.pitches[share.pitch].size + @site.pitches[cheapest].size
    amount = if share.pitch == cheapest {
      share.amount
    } else {
      (gap / (stall_count + 1)).clamp(0, share.amount)
    }

    @book(vendor, share.pitch, -amount)
    @book(vendor, cheapest, amount)
    share.amount -= amount
    gathered += amount
  }

  shares.push(Share { pitch: cheapest, amount: gathered })
  shares.retain(share => share.amount > 0)
  @shares[vendor] = shares
}
