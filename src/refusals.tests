// Spoils a generated campaign in one way, and expects `settle` to name that very problem. The model
// test shows that the same campaigns are settled when they aren't spoiled.
import makegood
import time { Date }
import ./histories { History }
import ./inputs { Campaign, Edition, Placement, Printed, Rupees }
import ./validation { Problem }
import ./worlds { Page, Paper, Space, World, date }

type Among = bookings | slots
type Spelling = same | lower_case | outer_spaces

type Flaw =
  | no_placements
  | repeated_id(Among, Spelling)
  | booked_slot(Spelling)
  | unknown_edition(Among)
  | unknown_page(Among)
  | booked_after_campaign
  | no_district(Paper, Spelling)
  | district_spelled_twice
  | page_spelled_twice(Page)
  | unreported
  | unbooked(is_missed: Bool)
  | printed_in_future
  | printed_on_unknown_page
  | printed_too_early
  | event_before_bookings

// How many days further a wrong date is from the first that would be wrong.
type Slack = Int where 0 <= it <= 2

const any_space = Space { page: :inside, width: 1, height: 1 }

fn Spelling.of(self, name: Str) -> Text {
  match self {
    :same => name
    :lower_case => name.lower_ascii()
    :outer_spaces => " {name}\u{00A0}"
  }
}

// Adds a placement anywhere in its list, with a report if it needs one.
fn add(edit campaign: Campaign, among: Among, position: u8, take placement: Placement) {
  edit list = if among == :bookings { campaign.order.placements } else { campaign.open_space }
  if among == :bookings { campaign.ran[placement.id] = :missed }
  list.insert(position % (list.size + 1), placement)
}

// Returns the problem that the campaign now has.
fn spoil(edit campaign: Campaign, world: World, flaw: Flaw, position: u8, slack: Slack) -> Problem {
  extra = worlds.placement("X", :gaya, 1, any_space)
  at = position % campaign.order.placements.size
  id = "P{at}"
  match flaw {
    :no_placements => {
      campaign.order.placements.clear()
      campaign.ran.clear()
      :no_placements
    }
    :repeated_id(among, spelling) => {
      add(edit campaign, among, position, extra)
      add(edit campaign, among, 0, Placement { ..extra, id: spelling.of("X") })
      :repeated_id("X")
    }
    :booked_slot(spelling) => {
      add(edit campaign, :slots, position, Placement { ..extra, id: spelling.of(id) })
      :booked_slot(spelling.of(id))
    }
    :unknown_edition(among) => {
      add(edit campaign, among, position, Placement { ..extra, edition: "gaya" })
      :unknown_edition("X", "gaya")
    }
    :unknown_page(among) => {
      add(edit campaign, among, position, Placement { ..extra, page: "Front" })
      :unknown_page("X", "Front")
    }
    :booked_after_campaign => {
      campaign.order.placements[at].date = date(world.last_day() + 1 + slack)
      :booked_after_campaign(id)
    }
    :no_district(paper, spelling) => {
      campaign.circulation[paper.title].district = spelling.of("")
      :no_district(paper.title)
    }
    :district_spelled_twice => {
      campaign.circulation["Bodh Gaya"] = Edition { district: "GAYA", copies: 1 }
      :district_spelled_twice("Gaya", "GAYA")
    }
    :page_spelled_twice(page) => {
      campaign.order.page_weights[page.name.upper_ascii()] = page.weight + slack
      :page_spelled_twice(page.name, page.name.upper_ascii())
    }
    :unreported => {
      campaign.order.placements[at].date = date(min(world.as_of - slack, world.last_day()))
      _ = campaign.ran.swap_remove(id)
      :unreported(id)
    }
    :unbooked(is_missed) => {
      // A slot's id won't do, and nor will another spelling of a booking's.
      stray = if slack == 0 { worlds.slot_id(0) } else { id.lower_ascii() }
      campaign.ran[stray] = if is_missed { :missed } else { :printed(worlds.printed(1, any_space)) }
      :unbooked(stray)
    }
    :printed_in_future => {
      campaign.ran[id] = :printed(worlds.printed(world.as_of + 1 + slack, any_space))
      :printed_in_future(id)
    }
    :printed_on_unknown_page => {
      campaign.ran[id] = :printed(Printed { ..worlds.printed(1, any_space), page: "back" })
      :unknown_page(id, "back")
    }
    :printed_too_early => {
      day = world.bookings()[at].ad.day
      campaign.ran[id] = :printed(worlds.printed(day - 31 - slack, any_space))
      :printed_too_early(id, date(day - 31 - slack), date(day))
    }
    :event_before_bookings => {
      campaign.order.event = date(world.first_day() - 1 - slack)
      :event_before_bookings(campaign.order.event)
    }
  }
}

fn problem_with(campaign: Campaign) -> Problem? {
  _ = makegood.settle(campaign) catch problem { return problem }
  none
}

test "a campaign with a flaw is refused for it" (
  world: World,
  flaw: Flaw,
  position: u8,
  slack: Slack,
) {
  var campaign = world.campaign()
  problem = spoil(edit campaign, world, flaw, position, slack)
  expect problem_with(campaign) == problem
}

type GivenFlaw =
  | repeated_id(Spelling)
  | id_of_a_booking(Spelling)
  | unknown_edition
  | unknown_page
  | after_campaign
  | after_event
  | unreported
  | printed_in_future
  | printed_on_unknown_page
  | printed_too_early
  | slot_unlike_make_good(Difference)
  | value_too_large
  | make_good_without_placement
  | credit_without_placement
  | unknown_district

type Difference = id | edition | date | page

// Adds a make-good X that was missed, and then spoils it or the credit. Returns the problem that
// the campaign now has.
fn spoil_given(
  edit campaign: Campaign,
  history: History,
  flaw: GivenFlaw,
  position: u8,
  slack: Slack,
) -> Problem {
  world = history.world
  (day, paper) = (world.first_day(), world.first.paper)
  at = position % (campaign.given.make_goods.size + 1)
  extra = worlds.placement("X", paper, day, any_space)
  campaign.given.make_goods.insert(at, extra)
  campaign.ran["X"] = :missed
  edit ad = campaign.given.make_goods[at]
  match flaw {
    :repeated_id(spelling) => {
      campaign.given.make_goods.push(Placement { ..extra, id: spelling.of("X") })
      :repeated_id(spelling.of("X"))
    }
    :id_of_a_booking(spelling) => {
      ad.id = spelling.of("P0")
      _ = campaign.ran.swap_remove("X")
      :repeated_id(spelling.of("P0"))
    }
    :unknown_edition => {
      ad.edition = "gaya"
      :unknown_edition("X", "gaya")
    }
    :unknown_page => {
      ad.page = "Front"
      :unknown_page("X", "Front")
    }
    :after_campaign => {
      ad.date = date(world.last_day() + 1 + slack)
      campaign.order.event = date(world.last_day() + 9)
      :booked_after_campaign("X")
    }
    :after_event => {
      ad.date = date(world.event_day() + 1 + slack)
      campaign.order.campaign_ends = date(world.event_day() + world.last_day() + 9)
      :make_good_after_event("X")
    }
    :unreported => {
      ad.date = date(min(world.as_of - slack, min(world.event_day(), world.last_day())))
      _ = campaign.ran.swap_remove("X")
      :unreported("X")
    }
    :printed_in_future => {
      campaign.ran["X"] = :printed(worlds.printed(world.as_of + 1 + slack, any_space))
      :printed_in_future("X")
    }
    :printed_on_unknown_page => {
      campaign.ran["X"] = :printed(Printed { ..worlds.printed(1, any_space), page: "back" })
      :unknown_page("X", "back")
    }
    :printed_too_early => {
      campaign.ran["X"] = :printed(worlds.printed(day - 31 - slack, any_space))
      :printed_too_early("X", date(day - 31 - slack), date(day))
    }
    :slot_unlike_make_good(difference) => {
      slot = match difference {
        :id => Placement { ..extra, id: "x" }
        :edition => Placement {
          ..extra,
          edition: if paper == :city { "Patna Rural" } else { "Patna City" },
        }
        :date => Placement { ..extra, date: date(day + 1 + slack) }
        :page => Placement { ..extra, page: "sports" }
      }

      add(edit campaign, :slots, position, slot)
      :slot_unlike_make_good(slot.id, "X")
    }
    :value_too_large => {
      // At this size, it's worth more than the whole package.
      (ad.width_cm, ad.height_cm) = (200, 200)
      keep_only_x(edit campaign, history)
      campaign.order.package_price = Rupees.units(Int.max_value())
      :make_good_too_large("X")
    }
    :make_good_without_placement => {
      (ad.edition, ad.width_cm, ad.height_cm) = ("Ara City", 200, 200)
      keep_only_x(edit campaign, history)
      campaign.circulation["Ara City"] = Edition { district: "Ara", copies: 100_000 }
      campaign.order.package_price += 1
      :given_without_placement("Ara")
    }
    :credit_without_placement => {
      campaign.circulation["Ara City"] = Edition { district: "Ara", copies: 1 }
      campaign.given.credit["Ara"] = Rupees.units(1 + slack)
      :given_without_placement("Ara")
    }
    :unknown_district => {
      campaign.given.credit["gaya"] = Rupees.units(slack)
      :unknown_district("gaya")
    }
  }
}

// At a higher price, another make-good could be worth a paisa in a district with no placement.
fn keep_only_x(edit campaign: Campaign, history: History) {
  campaign.given.make_goods.retain(ad => ad.id == "X")
  for item in history.make_goods() { _ = campaign.ran.swap_remove(item.id) }
}

test "a flaw in what's been given is refused for it" (
  history: History,
  flaw: GivenFlaw,
  position: u8,
  slack: Slack,
) {
  var campaign = history.campaign()
  problem = spoil_given(edit campaign, history, flaw, position, slack)
  expect problem_with(campaign) == problem
}

test "the shortfall plus what's overpaid is refused at one paisa too many" (history: History) {
  // Each district has a placement, and Patna has been given at least a paisa.
  var both = history
  for paper in [Paper.city, Paper.gaya] {
    both.world.others.push(worlds.Booking { ..history.world.first, paper })
  }

  var campaign = both.campaign()
  campaign.given.credit.get_or_insert("Patna", 0) += 0.01
  before = makegood.settle(campaign)
  largest = Rupees.units(Int.max_value())
  room = largest - before.shortfall - before.overpaid_total
  campaign.given.credit.get_or_insert("Gaya", 0) += room
    + (before.districts.get("Gaya")?.still_owed else 0)
  full = makegood.settle(campaign)
  expect full.shortfall + full.overpaid_total == largest
  expect problem_with(Campaign { ..campaign, given: full.carry_forward }) is none

  campaign.given.credit["Gaya"] += 0.01
  expect problem_with(campaign) == :total_too_large
}

test "a carry_forward is refused by any order with another id" (
  history: History,
  world: World,
  id: Text,
) {
  var other = each(history.campaign(), world.campaign())
  other.given = makegood.settle(history.campaign()).carry_forward
  other.order.id = id
  if id != "RO-1" {
    expect problem_with(other) == :given_for_another_order("RO-1", id)
  }
}

fn last_year(day: Date) -> Date { Date { ..day, year: day.year - 1 } }

test "an event that's dated last year is never settled" (world: World) {
  var campaign = world.campaign()
  campaign.order.event = last_year(campaign.order.event)
  expect problem_with(campaign) is not none
}

test "nor is any report that's dated last year" (world: World, position: u8) {
  var campaign = world.campaign()
  id = "P{position % campaign.order.placements.size}"
  if edit campaign.ran.get(id) is some(:printed(ad)) {
    ad.date = last_year(ad.date)
    expect problem_with(campaign) is not none
  }
}
