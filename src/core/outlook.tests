import ./sample_outlooks { outlook_at }
import ./samples { supply }

test "a shortfall is charged on each day that it stays in the pipeline" {
  short = outlook_at("09:30", [(17_000, 20_000), (20_000, 20_000)])
  expect short.cost([none, none]) == Cost { penalties_usd: 10_000, fees_usd: 0, total_usd: 10_000 }
  expect Outlook { ..copy short, opening: 1_000 }.cost([none, none]).total_usd == 4_000
}

test "storage and intraday changes have fees, and a change for tomorrow has none" {
  even = outlook_at("09:30", [(20_000, 20_000), (20_000, 20_000)])
  expect even.cost([supply(each(19_900, 20_100)), supply(20_000)]).total_usd == 50
  expect even.cost([supply(20_000), supply(20_100)]).total_usd == 0
  expect even.cost([supply(20_000), supply(20_000, 100)]).fees_usd == 25
}

test "days share the storage that's available" {
  two = outlook_at("09:30", [(0, 0), (0, 0)], storage: 100)
  expect two.has_storage_for([supply(0, 60), supply(0, 40)])
  expect not two.has_storage_for([supply(0, 60), supply(0, 41)])
}

test "days share the room, and none is given what another gives up or withdraws" {
  var two = outlook_at("09:30", [(0, 0), (0, 0)], storage: 100, room: 100)
  expect two.has_storage_for([supply(0, 0, 60), supply(0, 0, 40)])
  expect not two.has_storage_for([supply(0, 0, 60), supply(0, 0, 41)])

  two.days[0].expected = supply(0, 0, 500)
  expect two.has_storage_for([supply(0, 0, 500), supply(0, 0, 100)])
  expect not two.has_storage_for([supply(0, 100), supply(0, 0, 101)])
}
