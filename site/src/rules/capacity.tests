import ./units { gigabyte }

// Each server may hold 500 GB, and move 18 GB in an hour.
const small = Cluster {
  disk_gb: 1000,
  disk_ceiling: 50,
  mb_per_second: 10,
  traffic_ceiling: 50,
  spares: 2,
}

fn burst(at: Hour, gigabytes: Size, stored: Bytes = 0, copies: Size = 1) -> Load {
  var traffic = List<Bytes>.filled(24, 0)
  traffic[at] = gigabytes * gigabyte
  Load { team: 0, stored, traffic, copies }
}

fn sized(loads: [Load]) -> (Servers, Limit) {
  sizing = size(add_up(loads), small)
  (sizing.total, sizing.limit())
}

test "peaks at different hours share the same servers" {
  expect sized([burst(6, 54), burst(18, 36)]) == (5, :traffic)
  expect sized([burst(6, 54), burst(6, 36)]) == (7, :traffic)
}

test "one byte more than the disks hold takes another server" {
  expect sized([burst(0, 1, stored: 1500 * gigabyte)]) == (5, :disk)
  expect sized([burst(0, 1, stored: 1500 * gigabyte + 1)]) == (6, :disk)
}

test "disk and traffic can ask for the same count" {
  expect sized([burst(0, 19, stored: 999 * gigabyte)]) == (4, :both)
}

test "a tiny stream still needs a server for each copy" {
  expect sized([burst(0, 1, stored: 1, copies: 3)]) == (5, :copies)
}

test "with nothing to carry there are only the spares" { expect sized([]) == (2, :nothing) }

test "the earliest of two equal hours is the busiest" {
  expect add_up([burst(23, 5), burst(9, 5)]).busiest_hour == 9
}
