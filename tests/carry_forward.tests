// What a settlement hands on to the next one, and which order may use it.
import makegood { Given }
import ./helpers { carried, given_s1, in_gaya, offered_s1, printed_on, space_on, with_s1_reported }

test "what a settlement gives is carried forward, and stays as it is if nothing is new" {
  expect carried(offered_s1()).given == given_s1().given
  expect carried(given_s1([space_on("S2", 24)])).given == given_s1().given
}

test "new credit is added to the old" {
  var campaign = with_s1_reported(23, printed_on(23, 16, 20))
  campaign.fault_table[0].percent = 20
  expect carried(campaign).given
    == Given { order: "RO-1", make_goods: [space_on("S1", 22, 16, 20)], credit: in_gaya(18_000) }
}

test "a missed make-good is carried forward too, ahead of the new ones" {
  (missed, like) = (space_on("S1", 22, 16, 20), space_on("S3", 25, 16, 20))
  expect carried(with_s1_reported(23, :missed, given_s1([space_on("S2", 24), like]))).given
    == Given { order: "RO-1", make_goods: [missed, like], credit: in_gaya(10_000) }

  sooner = space_on("S0", 21, 16, 20)
  expect carried(with_s1_reported(20, :missed, given_s1([sooner]))).given.make_goods
    == [missed, sooner]
}

test "a credit of 0 isn't carried forward" {
  var campaign = given_s1()
  campaign.given.credit["Ara"] = 0
  expect carried(campaign).given == given_s1().given
}
