// The quantities that the market deals in. A form shows the message that follows each `where`.
import fields

pub type Dollars = Decimal(2)

// What it costs to bring a ton from a depot to the rail terminal.
pub type Hauling = Dollars where 0 <= it <= 1_000, "Enter a cost from $0 to $1,000 a ton."

// What the cooperative takes from each ton that a farmer sells.
pub type Fee = Dollars where 0 <= it <= 100, "Enter a fee from $0 to $100 a ton."

// The least that a farmer will keep for a ton, or the most that a mill will pay for one.
pub type Limit = Dollars where 0.01 <= it <= 10_000, "Enter a price from $0.01 to $10,000 a ton."

pub type Tons = Int where 1 <= it <= 100_000, "Enter whole tons, from 1 to 100,000."

// Farmers offer, and mills bid.
pub type Side = offer | bid

pub Side is fields.Fields
