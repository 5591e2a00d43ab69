// Settles generated campaigns, and compares each settlement with the model's or with another.
import makegood
import ./histories { History }
import ./inputs { Copies, Placement, Price }
import ./model
import ./worlds { Hundredths, Row, World }

fn in_paise(amounts: Map<Text, Price>) -> Map<Text, Int> {
  Map.of_pairs(amounts.map((district, amount) => (district, amount.units)))
}

fn without_zeros(amounts: Map<Text, Int>) -> Map<Text, Int> {
  amounts.filter((_, paise) => paise != 0)
}

fn expect_the_model(history: History) {
  world = history.world
  settlement = makegood.settle(history.campaign())
  shares = model.shares(world)
  expect settlement.assessments.map(item => item.share.units) == shares
  for at, booking in world.bookings() {
    expect settlement.assessments[at].shortfall.units == model.shortfall(world, booking, shares[at])
    expect settlement.assessments[at].top_up.units == model.top_up(world, booking, shares[at])
  }

  make_goods = history.make_goods()
  expect settlement.make_goods.map(item => (item.id, item.value.units, item.counts_for.units))
    == make_goods.map(item => {
      (item.id, model.value(world, item.booking), model.counts_for(world, item.booking))
    })

  var schedule = List<(Placement, Int)>(), overpaid = Map<Text, Int>(), already_given = 0
  var all_credit = history.credit()
  for name in ["Patna", "Gaya"] {
    earlier_credit = all_credit.get(name) else 0
    district = model.settle(world, name, make_goods.map(item => item.booking), earlier_credit)
    if settlement.districts.get(name) is some(item) {
      expect [item.shortfall, item.given, item.still_owed, item.overpaid].map(sum => sum.units)
        == [district.shortfall, district.given, district.still_owed, district.overpaid]
    }

    expect settlement.districts.has(name) == (district.shortfall + district.given > 0)
    expect (settlement.credit_note.by_district.get(name) else 0).units == district.new_credit

    schedule.extend(district.replacements)
    overpaid[name] = district.overpaid
    already_given += district.given
    all_credit[name] = earlier_credit + district.new_credit
  }

  schedule.sort_by(item => (item.0.date, item.0.id[..]))
  expect settlement.replacements.map(item => (item.placement, item.value.units)) == schedule
  expect settlement.already_given.units == already_given
  expect in_paise(settlement.overpaid) == without_zeros(overpaid)
  expect settlement.overpaid_total.units == overpaid.values().sum()
  expect settlement.carry_forward.order == "RO-1"
  expect in_paise(settlement.carry_forward.credit) == without_zeros(all_credit)
  expect settlement.carry_forward.make_goods
    == make_goods.map(item => item.placement()) + schedule.map(item => item.0)
}

test "a settlement matches the model" (world: World) { expect_the_model(History { world }) }

test "so does a later one" (history: History) { expect_the_model(history) }

// A make-good seldom loses less than the minimum by chance, so here each small or late one has a
// light fault.
test "so does one whose minimum is below a make-good's value" (
  history: History,
  percent: Hundredths,
) {
  var light = history
  light.world.rows = [
    Row { kind: :late, at_least: 0, percent: 1 },
    Row { kind: :small, at_least: 0, percent: 2 },
  ]

  for item in light.make_goods().first_items(3) {
    minimum = model.value(light.world, item.booking) * percent / 100
    world = World { ..light.world, minimum: :large(minimum) }
    expect_the_model(History { ..light, world })
  }
}

test "a campaign that's given its carry_forward gets nothing new" (history: History) {
  var campaign = history.campaign()
  campaign.given = makegood.settle(campaign).carry_forward
  again = makegood.settle(campaign)
  expect again.replacements.is_empty() and again.credit_note.by_district.is_empty()
  expect again.carry_forward == campaign.given
}

test "no correction of an edition's copies blocks an order that's been settled" (
  world: World,
  paper: worlds.Paper,
  copies: Copies,
) {
  var campaign = world.campaign()
  campaign.given = makegood.settle(campaign).carry_forward
  campaign.circulation[paper.title].copies = copies
  again = makegood.settle(campaign)
  expect again.already_given + again.replacement_value + again.credit_note.total
    == again.shortfall + again.overpaid_total
}

test "a minimum only adds its top-ups, and leaves shares and faults alone" (world: World) {
  plain = makegood.settle(World { ..world, minimum: :left_out }.campaign())
  expect plain.assessments
    == makegood.settle(world.campaign()).assessments.map(item => makegood.Assessment {
      ..item,
      shortfall: item.shortfall - item.top_up,
      top_up: 0,
    })
}

test "the order of the open space and of the fault table doesn't matter" (world: World) {
  var reversed = world.campaign()
  reversed.open_space.reverse()
  reversed.fault_table.reverse()
  expect makegood.settle(reversed) == makegood.settle(world.campaign())
}
