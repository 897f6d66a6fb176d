// How the page writes amounts, and what it calls things.
import locale
import ../../share/amounts { Dollars, Side }
import ../../src/roles { Role }

// `locale.money` would name a country's dollar, which the cooperative's members don't need.
pub fn dollars(amount: Dollars) -> Text {
  sign = if amount < 0 { "−" } else { "" }
  "{sign}${locale.number(amount.abs(), decimals: 2)}"
}

pub fn tons_text(tons: Int) -> Text { "{locale.number(tons)} t" }

pub table traded(side: Side) -> Str {
  :offer => "Sold"
  :bid   => "Bought"
}

pub table role_title(role: Role) -> Str {
  :waiting => "Not let in"
  :farmer  => "Farmer"
  :mill    => "Mill"
  :manager => "Manager"
}
