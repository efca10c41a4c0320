// The quantities that the rules count in. All of them are whole numbers, so every sum is exact.

// Years of a busy stream can pass an Int's range, so these three have 128 bits.
pub type Bytes = i128 where it >= 0
pub type Cents = i128 where it >= 0
pub type Servers = i128 where it >= 0

pub type Hour = Int where 0 <= it < 24

// The bytes that move in each hour of a day, from midnight on.
pub type Hourly = List<Bytes> where it.size == 24

pub const megabyte = 1_000_000
pub const gigabyte = 1_000_000_000
pub const seconds_per_hour = 3600
