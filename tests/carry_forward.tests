// What a settlement hands on to the next one, and which order may use it.
import json
import makegood { Given }
import ./helpers { Summary, carried, gaya_campaign, given_s1, in_gaya, offered_s1, printed_on }
import ./helpers { refusal, settled, space_on, statement_of, with_s1_reported }

test "what a settlement gives is carried forward, and stays as it is if nothing is new" {
  expect carried(offered_s1()).given == given_s1().given
  expect carried(given_s1([space_on("S2", 24)])).given == given_s1().given
}

test "new credit is added to the old" {
  var campaign = with_s1_reported(23, printed_on(23, 16, 20))
  campaign.fault_table[0].percent = 20
  expect carried(campaign).given
    == Given { order: "RO-1", make_goods: [space_on("S1", 22, 16, 20)], credit: in_gaya(18_000) }
}

test "a missed make-good is carried forward too, ahead of the new ones" {
  (missed, like) = (space_on("S1", 22, 16, 20), space_on("S3", 25, 16, 20))
  expect carried(with_s1_reported(23, :missed, given_s1([space_on("S2", 24), like]))).given
    == Given { order: "RO-1", make_goods: [missed, like], credit: in_gaya(10_000) }

  sooner = space_on("S0", 21, 16, 20)
  expect carried(with_s1_reported(20, :missed, given_s1([sooner]))).given.make_goods
    == [missed, sooner]
}

test "a credit of 0 isn't carried forward" {
  var campaign = given_s1()
  campaign.given.credit["Ara"] = 0
  expect carried(campaign).given == given_s1().given
}

test "a carry_forward names its order, which gets nothing new from it" {
  expect json.encode(carried(gaya_campaign()).given)
    == `{"order":"RO-1","make_goods":[],"credit":{"Gaya":50000.00}}`
  expect settled(carried(gaya_campaign())) == Summary { already_given: 50_000 }
}

test "another order's carry_forward is refused, unless it names no order" {
  var campaign = carried(gaya_campaign())
  campaign.order.id = each("RO-2", "ro-1", "RO-1 ", "")
  expect refusal(campaign)
    == "what's given is for the order 'RO-1', but this order is '{campaign.order.id}'"

  campaign.given = json.decode_strict<Given>(`{"make_goods":[],"credit":{"Gaya":50000}}`)
  expect settled(campaign) == Summary { already_given: 50_000 }
}

test "an order alone is checked, and adds nothing to the statement" {
  campaign = gaya_campaign(p1: printed_on(15))
  var next = carried(campaign)
  expect next.given == Given { order: "RO-1", make_goods: [], credit: Map() }
  expect statement_of(next) == statement_of(campaign)

  next.order.id = "RO-2"
  expect makegood.settle(next) fails :given_for_another_order("RO-1", "RO-2")
}
