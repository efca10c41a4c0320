// What one server offers and costs, and how the cluster is run.
import json { Json }
import ./units { Bytes, Cents, gigabyte, megabyte, seconds_per_hour }

pub const max_price: Usd = 1_000_000
pub const max_rating = 10_000_000
pub const max_spares = 1000

pub type Usd = Decimal(2)
pub type Price = Usd where 0 <= it <= max_price
pub type Rating = Int where 1 <= it <= max_rating
pub type Ceiling = Int where 1 <= it <= 100
pub type Percent = Int where 0 <= it <= 100
pub type Spares = Int where 0 <= it <= max_spares

pub data Cluster {
  monthly_price: Price = 640,
  disk_gb: Rating = 4000,
  disk_ceiling: Ceiling = 75,
  mb_per_second: Rating = 60,
  traffic_ceiling: Ceiling = 70,
  spares: Spares = 2,
  // This much of a server's price is put down to its disk, and the rest to its traffic.
  disk_price_percent: Percent = 50,
  // When just one of the two sets the count, this puts the whole price down to that one.
  charges_only_the_limit: Bool = false,
}

pub Cluster is Json

// How much one server may hold.
pub fn Cluster.usable_disk(self) -> Bytes {
  claim result > 0 and result * 100 == @disk_gb * gigabyte * @disk_ceiling

  i128(@disk_gb) * @disk_ceiling * (gigabyte / 100)
}

// How much one server may write and read in an hour.
pub fn Cluster.usable_traffic(self) -> Bytes {
  claim result > 0
  claim result * 100 == @mb_per_second * megabyte * seconds_per_hour * @traffic_ceiling

  i128(@mb_per_second) * @traffic_ceiling * (megabyte * seconds_per_hour / 100)
}

pub fn Cluster.server_price(self) -> Cents { @monthly_price.units }
