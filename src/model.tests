// Compares `settle` with a slow and plain model, on generated campaigns. The model works on the
// generated numbers, and calls nothing in the library.
import makegood
import ./inputs { FaultKind, Placement }
import ./worlds { Ad, Booking, Paper, Row, Space, World, placement, slot_id }

fn weight(paper: Paper, ad: Space) -> Int { ad.width * ad.height * paper.copies * ad.page.weight }

fn World.whole(self) -> Int {
  @bookings().sum(booking => weight(booking.paper, booking.ad.space))
}

fn World.worth(self, paper: Paper, ad: Space) -> Int { @price * weight(paper, ad) / @whole() }

// Rounds each share down, and hands the spare paise to those that lost the most.
fn World.shares(self) -> List<Int> {
  var shares = @bookings().map(booking => @worth(booking.paper, booking.ad.space))
  var lost = @bookings().map(booking => @price * weight(booking.paper, booking.ad.space) % @whole())
  while shares.sum() < @price {
    at = lost.find(lost.max() else panic("there's a booking")) else panic("it's in the list")
    shares[at] += 1
    lost[at] = -1
  }

  shares
}

fn reaches(row: Row, due: Ad, got: Ad) -> Bool {
  (due_area, got_area) = (due.space.width * due.space.height, got.space.width * got.space.height)
  match row.kind {
    :late => got.day > due.day and got.day >= due.day + row.at_least
    :small => got_area < due_area and got_area * 100 <= due_area * (100 - row.at_least)
    :wrong_page => got.space.page != due.space.page
      and got.space.page.weight * 100 <= due.space.page.weight * (100 - row.at_least)
  }
}

fn World.shortfall(self, booking: Booking, share: Int) -> Int {
  if booking.report is :silent { return 0 }
  :printed(got) = booking.report else return share
  if booking.ad.day <= @event_day() and got.day > @event_day() { return share }

  var percent = 0
  for kind in FaultKind.all {
    reached = @rows.filter(row => row.kind == kind and reaches(row, booking.ad, got))
    percent += reached.map(row => row.percent).max() else 0
  }

  min((share * percent + 50) / 100, share)
}

// Returns one district's replacements, each with its value in paise.
fn World.replacements(self, district: Str, shortfall: Int) -> List<(Placement, Int)> {
  var queue = List<(Int, Int, Int)>()
  for at, slot in @slots {
    if slot.paper.district != district or slot.space.width < @least_width { continue }
    day = @slot_day(slot)
    if day <= @as_of or day > @event_day() or day > @last_day() { continue }
    queue.push(((@worth(slot.paper, slot.space) - shortfall).abs(), day, at))
  }

  var chosen = List<(Placement, Int)>(), left = shortfall
  for is_narrowed in [false, true] {
    for (_, day, at) in queue.sorted() {
      if chosen.any(item => item.0.id == slot_id(at)) { continue }
      slot = @slots[at]
      width = if is_narrowed { @least_width } else { slot.space.width }
      var cuts = List<Space>()
      for height in @least_height..=slot.space.height {
        cuts.push(Space { ..slot.space, width, height })
      }

      ad = cuts.last_where(cut => 0 < @worth(slot.paper, cut) <= left) else continue
      left -= @worth(slot.paper, ad)
      chosen.push((placement(slot_id(at), slot.paper, day, ad), @worth(slot.paper, ad)))
    }
  }

  chosen
}

test "a settlement matches the model" (world: World) {
  settlement = makegood.settle(world.campaign())
  shares = world.shares()
  expect settlement.assessments.map(item => item.share.units) == shares

  var owed = Map.of_pairs([("Patna", 0), ("Gaya", 0)])
  for at, booking in world.bookings() {
    shortfall = world.shortfall(booking, shares[at])
    expect settlement.assessments[at].shortfall.units == shortfall
    owed[booking.paper.district] += shortfall
  }

  var schedule = List<(Placement, Int)>()
  for district, shortfall in owed {
    chosen = world.replacements(district, shortfall)
    credit = settlement.credit_note.by_district.get(district) else 0
    expect credit.units == shortfall - chosen.sum(item => item.1)
    schedule.append(chosen)
  }

  expect settlement.replacements.map(item => (item.placement, item.value.units))
    == schedule.sorted_by(item => (item.0.date, item.0.id[..]))
}

test "the order of the open space and of the fault table doesn't matter" (world: World) {
  var reversed = world.campaign()
  reversed.open_space.reverse()
  reversed.fault_table.reverse()
  expect makegood.settle(reversed) == makegood.settle(world.campaign())
}
