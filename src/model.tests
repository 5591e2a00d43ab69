// A slow and plain model of `settle`, which settlements.tests compares it with. It works on a
// World's generated numbers, in paise. It calls nothing in the library, so that one slip can't
// change both.
import ./inputs { FaultKind, Placement }
import ./worlds { Ad, Booking, Paper, Row, Space, World, placement, slot_id }

// What space is worth.

fn weight(paper: Paper, ad: Space) -> Int { ad.width * ad.height * paper.copies * ad.page.weight }

fn whole(world: World) -> Int {
  world.bookings().sum(booking => weight(booking.paper, booking.ad.space))
}

fn worth(world: World, paper: Paper, ad: Space) -> Int {
  world.price * weight(paper, ad) / whole(world)
}

pub fn value(world: World, booking: Booking) -> Int {
  worth(world, booking.paper, booking.ad.space)
}

// Rounds each share down, and hands the spare paise to those that lost the most.
pub fn shares(world: World) -> List<Int> {
  var paise = world.bookings().map(booking => value(world, booking))
  var lost = world.bookings().map(booking => {
    world.price * weight(booking.paper, booking.ad.space) % whole(world)
  })

  while paise.sum() < world.price {
    at = lost.find(lost.max() else panic("there's a booking")) else panic("it's in the list")
    paise[at] += 1
    lost[at] = -1
  }

  paise
}

// What an ad loses.

fn reaches(row: Row, due: Ad, got: Ad) -> Bool {
  (due_area, got_area) = (due.space.width * due.space.height, got.space.width * got.space.height)
  match row.kind {
    :late => got.day > due.day and got.day >= due.day + row.at_least
    :small => got_area < due_area and got_area * 100 <= due_area * (100 - row.at_least)
    :wrong_page => got.space.page != due.space.page
      and got.space.page.weight * 100 <= due.space.page.weight * (100 - row.at_least)
  }
}

// This may be above 100.
fn lost_percent(world: World, booking: Booking) -> Int {
  if booking.report is :silent { return 0 }
  :printed(got) = booking.report else return 100
  if booking.ad.day <= world.event_day() and got.day > world.event_day() { return 100 }

  var percent = 0
  for kind in FaultKind.all {
    reached = world.rows.filter(row => row.kind == kind and reaches(row, booking.ad, got))
    percent += reached.map(row => row.percent).max() else 0
  }

  percent
}

fn cost(world: World, booking: Booking, paise: Int) -> Int {
  min((paise * lost_percent(world, booking) + 50) / 100, paise)
}

// Adds what's missing from the minimum, or else all that's left of the share.
pub fn top_up(world: World, booking: Booking, share: Int) -> Int {
  lost = cost(world, booking, share)
  if lost_percent(world, booking) == 0 or lost >= world.minimum_paise() { return 0 }
  min(world.minimum_paise() - lost, share - lost)
}

pub fn shortfall(world: World, booking: Booking, share: Int) -> Int {
  cost(world, booking, share) + top_up(world, booking, share)
}

pub fn counts_for(world: World, make_good: Booking) -> Int {
  value(world, make_good) - cost(world, make_good, value(world, make_good))
}

// What a district gets.

pub data District {
  shortfall: Int,
  given: Int,
  still_owed: Int,
  overpaid: Int,
  replacements: List<(Placement, Int)>,  // each with its value
  new_credit: Int,
}

// Settles one district. The make-goods may be any district's, and the credit is this one's.
pub fn settle(world: World, district: Str, make_goods: [Booking], credit: Int) -> District {
  paise = shares(world)
  var due = 0
  for at, booking in world.bookings() {
    if booking.paper.district == district { due += shortfall(world, booking, paise[at]) }
  }

  given = credit + counted_in(world, make_goods, district)
  owed = if given < due { due - given } else { 0 }
  chosen = replacements(world, district, owed)
  District {
    shortfall: due,
    given,
    still_owed: owed,
    overpaid: given + owed - due,
    new_credit: owed - chosen.sum(item => item.1),
    replacements: chosen,
  }
}

pub fn counted_in(world: World, make_goods: [Booking], district: Str) -> Int {
  make_goods.filter(ad => ad.paper.district == district).sum(ad => counts_for(world, ad))
}

// A taken slot isn't among a World's own.
fn replacements(world: World, district: Str, owed: Int) -> List<(Placement, Int)> {
  var queue = List<(Int, Int, Int)>()
  for at, slot in world.slots {
    if slot.paper.district != district or slot.space.width < world.least_width { continue }
    day = world.slot_day(slot)
    if day <= world.as_of or day > world.event_day() or day > world.last_day() { continue }
    queue.push(((worth(world, slot.paper, slot.space) - owed).abs(), day, at))
  }

  var chosen = List<(Placement, Int)>(), left = owed
  for is_narrowed in [false, true] {
    for (_, day, at) in queue.sorted() {
      if chosen.any(item => item.0.id == slot_id(at)) { continue }
      slot = world.slots[at]
      width = if is_narrowed { world.least_width } else { slot.space.width }
      var cuts = List<Space>()
      for height in world.least_height..=slot.space.height {
        cuts.push(Space { ..slot.space, width, height })
      }

      ad = cuts.last_where(cut => 0 < worth(world, slot.paper, cut) <= left) else continue
      left -= worth(world, slot.paper, ad)
      chosen.push((placement(slot_id(at), slot.paper, day, ad), worth(world, slot.paper, ad)))
    }
  }

  chosen
}
