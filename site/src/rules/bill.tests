import ./busy_hours
import ./capacity
import ./units { Hour, gigabyte }

// Each server costs $100, may hold 500 GB, and may move 18 GB in an hour.
const small = Cluster {
  monthly_price: 100,
  disk_gb: 1000,
  disk_ceiling: 50,
  mb_per_second: 10,
  traffic_ceiling: 50,
  spares: 1,
  disk_price_percent: 40,
}

fn load(team: Size, stored_gb: Size, hour: Hour, moved_gb: Size) -> Load {
  var traffic = List<Bytes>.filled(24, 0)
  traffic[hour] = moved_gb * gigabyte
  Load { team, stored: stored_gb * gigabyte, traffic, copies: 1 }
}

fn billed(loads: [Load], cluster: Cluster = small) -> Bill {
  demand = capacity.add_up(loads)
  draw_up(loads, 3, busy_hours.weigh_hours(demand), capacity.size(demand, cluster), cluster)
}

fn team_totals(bill: Bill) -> List<Cents> { bill.teams.map(team => team.total()) }

test "a team pays for its disk, and for traffic only in the busy hours" {
  bill = billed([load(0, 250, 9, 45), load(2, 500, 3, 18), load(0, 125, 3, 1)])
  expect bill.total == 400_00
  expect bill.teams
    == [Charge { storage: 30_00, traffic: 150_00 }, Charge {}, Charge { storage: 40_00 }]
  expect bill.spares.total() == 100_00
  expect bill.unused == Charge { storage: 50_00, traffic: 30_00 }
}

test "equal loads pay the same, and the odd cent is idle" {
  bill = billed([load(0, 0, 9, 6), load(1, 0, 9, 6), load(2, 0, 9, 6)], cluster: Cluster {
    ..small,
    disk_price_percent: 0,
  })

  expect team_totals(bill) == [33_33, 33_33, 33_33]
  expect bill.unused.total() == 1
}

test "a second team's parts are each rounded down, and the first team pays the odd cents" {
  (percent, storage, traffic) = each((50, 3, 1_66), (1, 0, 3), (99, 6, 3_29))
  stream = Load { ..load(2, 0, 9, 1), stored: 875_000_000 }
  alone = billed([stream])
  shared = billed([Load { ..stream, sharing: Sharing { team: 0, percent } }])
  expect shared.lines[0].charge == Charge { storage: 7, traffic: 3_33 }
  expect shared.teams == [
    Charge { storage, traffic },
    Charge {},
    Charge { storage: 7 - storage, traffic: 3_33 - traffic },
  ]
  expect shared.unused == alone.unused and shared.total == alone.total
}

test "the whole price can be put down to whatever sets the count" {
  cluster = Cluster { ..small, charges_only_the_limit: true }
  expect team_totals(billed([load(0, 250, 9, 0), load(1, 0, 9, 27)], cluster)) == [0, 150_00, 0]
  expect team_totals(billed([load(0, 750, 9, 0), load(1, 0, 9, 9)], cluster)) == [150_00, 0, 0]

  // When both ask for one server, the usual split applies.
  expect team_totals(billed([load(0, 250, 9, 0), load(1, 0, 9, 9)], cluster)) == [20_00, 30_00, 0]
}

test "the usual split applies when the copies set the count, or nothing does" {
  cluster = Cluster { ..small, charges_only_the_limit: true }
  bill = billed([Load { ..load(0, 250, 9, 9), copies: 3 }], cluster)
  expect bill.teams[0] == Charge { storage: 20_00, traffic: 30_00 }
  expect bill.unused == Charge { storage: 100_00, traffic: 150_00 }
  expect billed([], cluster).spares == Charge { storage: 40_00, traffic: 60_00 }
}

test "the odd cent of a server's price goes to traffic" {
  bill = billed([], cluster: Cluster { ..small, monthly_price: 0.99, spares: 10 })
  expect bill.per_server == Charge { storage: 39, traffic: 60 }
  expect bill.spares == Charge { storage: 3_90, traffic: 6_00 }
}

test "with no loads, the whole bill is idle" {
  bill = billed([])
  expect bill.total == 100_00 and bill.idle().total() == 100_00
}
