// The quantities that the market deals in. A form shows the message that follows each `where`.

pub type Dollars = Decimal(2)

// What it costs to bring a ton from a depot to the rail terminal.
pub type Hauling = Dollars where 0 <= it <= 1_000, "Enter a cost from $0 to $1,000 a ton."
