// Amounts of water and money. A form shows the message that follows each `where`.

pub const max_liters = 1_000_000_000

pub type Liters = Int where 0 <= it <= max_liters, "Enter from 0 to a billion liters."

// The size of a tank or of a load.
pub type Volume = Int where 1 <= it <= max_liters, "Enter from 1 to a billion liters."

// An amount in the plant's currency.
pub type Money = Decimal(2)

pub type Price = Money where 0 <= it <= 1_000_000_000, "Enter a price from 0 to a billion."
