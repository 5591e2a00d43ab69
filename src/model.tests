// Compares `settle` with a slow and plain model, on generated campaigns. The model works on the
// generated numbers, and calls nothing in the library. The half that values ads is in worlds.tests.
import makegood
import ./histories { History }
import ./inputs { Copies, Placement, Price }
import ./worlds { Hundredths, Row, Space, World, placement, slot_id }

// Returns one district's replacements, each with its value in paise. A taken slot isn't among a
// World's own.
fn World.replacements(self, district: Str, owed: Int) -> List<(Placement, Int)> {
  var queue = List<(Int, Int, Int)>()
  for at, slot in @slots {
    if slot.paper.district != district or slot.space.width < @least_width { continue }
    day = @slot_day(slot)
    if day <= @as_of or day > @event_day() or day > @last_day() { continue }
    queue.push(((@worth(slot.paper, slot.space) - owed).abs(), day, at))
  }

  var chosen = List<(Placement, Int)>(), left = owed
  for is_narrowed in [false, true] {
    for (_, day, at) in queue.sorted() {
      if chosen.any(item => item.0.id == slot_id(at)) { continue }
      slot = @slots[at]
      width = if is_narrowed { @least_width } else { slot.space.width }
      var cuts = List<Space>()
      for height in @least_height..=slot.space.height {
        cuts.push(Space { ..slot.space, width, height })
      }

      ad = cuts.last_where(cut => 0 < @worth(slot.paper, cut) <= left) else continue
      left -= @worth(slot.paper, ad)
      chosen.push((placement(slot_id(at), slot.paper, day, ad), @worth(slot.paper, ad)))
    }
  }

  chosen
}

fn in_paise(amounts: Map<Text, Price>) -> Map<Text, Int> {
  Map.of_pairs(amounts.map((district, amount) => (district, amount.units)))
}

fn without_zeros(amounts: Map<Text, Int>) -> Map<Text, Int> {
  amounts.filter((_, paise) => paise != 0)
}

fn expect_the_model(history: History) {
  world = history.world
  settlement = makegood.settle(history.campaign())
  shares = world.shares()
  expect settlement.assessments.map(item => item.share.units) == shares

  var shortfalls = Map.of_pairs([("Patna", 0), ("Gaya", 0)])
  for at, booking in world.bookings() {
    shortfall = world.shortfall(booking, shares[at])
    expect settlement.assessments[at].shortfall.units == shortfall
    expect settlement.assessments[at].top_up.units == world.top_up(booking, shares[at])
    shortfalls[booking.paper.district] += shortfall
  }

  make_goods = history.make_goods()
  expect settlement.make_goods.map(item => (item.id, item.value.units, item.counts_for.units))
    == make_goods.map(item => (item.id, item.value, item.counts_for))

  var schedule = List<(Placement, Int)>(), overpaid = Map<Text, Int>()
  var all_credit = history.credit()
  for district, shortfall in shortfalls {
    given = history.given_to(district)
    owed = if given < shortfall { shortfall - given } else { 0 }
    overpaid[district] = given + owed - shortfall
    if settlement.districts.get(district) is some(item) {
      expect [item.shortfall, item.given, item.still_owed, item.overpaid].map(sum => sum.units)
        == [shortfall, given, owed, overpaid[district]]
    }

    expect settlement.districts.has(district) == (shortfall + given > 0)

    chosen = world.replacements(district, owed)
    credit = settlement.credit_note.by_district.get(district) else 0
    expect credit.units == owed - chosen.sum(item => item.1)
    schedule.append(chosen)
    all_credit.get_or_insert(district, 0) += credit.units
  }

  schedule.sort_by(item => (item.0.date, item.0.id[..]))
  expect settlement.replacements.map(item => (item.placement, item.value.units)) == schedule
  expect settlement.already_given.units == history.given_to("Patna") + history.given_to("Gaya")
  expect in_paise(settlement.overpaid) == without_zeros(overpaid)
  expect settlement.overpaid_total.units == overpaid.values().sum()
  expect settlement.carry_forward.order == "RO-1"
  expect in_paise(settlement.carry_forward.credit) == without_zeros(all_credit)
  expect settlement.carry_forward.make_goods
    == make_goods.map(item => item.placement()) + schedule.map(item => item.0)
}

test "a settlement matches the model" (world: World) { expect_the_model(History { world }) }

test "so does a later one" (history: History) { expect_the_model(history) }

// A make-good seldom loses less than the minimum by chance, so here each small or late one has a
// light fault.
test "so does one whose minimum is below a make-good's value" (
  history: History,
  percent: Hundredths,
) {
  var light = history
  light.world.rows = [
    Row { kind: :late, at_least: 0, percent: 1 },
    Row { kind: :small, at_least: 0, percent: 2 },
  ]

  for item in light.make_goods().first_items(3) {
    world = World { ..light.world, minimum: :large(item.value * percent / 100) }
    expect_the_model(History { ..light, world })
  }
}

test "a campaign that's given its carry_forward gets nothing new" (history: History) {
  var campaign = history.campaign()
  campaign.given = makegood.settle(campaign).carry_forward
  again = makegood.settle(campaign)
  expect again.replacements.is_empty() and again.credit_note.by_district.is_empty()
  expect again.carry_forward == campaign.given
}

test "no correction of an edition's copies blocks an order that's been settled" (
  world: World,
  paper: worlds.Paper,
  copies: Copies,
) {
  var campaign = world.campaign()
  campaign.given = makegood.settle(campaign).carry_forward
  campaign.circulation[paper.title].copies = copies
  again = makegood.settle(campaign)
  expect again.already_given + again.replacement_value + again.credit_note.total
    == again.shortfall + again.overpaid_total
}

test "a minimum only adds its top-ups, and leaves shares and faults alone" (world: World) {
  plain = makegood.settle(World { ..world, minimum: :left_out }.campaign())
  expect plain.assessments
    == makegood.settle(world.campaign()).assessments.map(item => makegood.Assessment {
      ..item,
      shortfall: item.shortfall - item.top_up,
      top_up: 0,
    })
}

test "the order of the open space and of the fault table doesn't matter" (world: World) {
  var reversed = world.campaign()
  reversed.open_space.reverse()
  reversed.fault_table.reverse()
  expect makegood.settle(reversed) == makegood.settle(world.campaign())
}
