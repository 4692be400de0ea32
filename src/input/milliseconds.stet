// A time as either file writes it. With three decimals, its `units` are microseconds.
pub type Milliseconds = Decimal(3)
