// How the page writes amounts, and what it calls things.
import locale
import messages
import ../../share/amounts { Dollars, Side }
import ../../src/roles { Role }

// `locale.money` would name a country's dollar, which the cooperative's members don't need.
pub fn dollars(amount: Dollars) -> Text { with_dollar_sign(amount, 2) }

pub fn whole_dollars(amount: Dollars) -> Text { with_dollar_sign(amount, 0) }

fn with_dollar_sign(amount: Dollars, decimals: messages.Decimals) -> Text {
  sign = if amount < 0 { "−" } else { "" }
  "{sign}${locale.number(amount.abs(), decimals: decimals)}"
}

pub fn tons_text(tons: Int) -> Text { "{locale.number(tons)} t" }

pub table traded(side: Side) -> Str {
  :offer => "Sold"
  :bid   => "Bought"
}

pub table role_title(role: Role) -> Str {
  :waiting => "Not let in"
  :farmer  => "Farmer"
  :mill    => "Mill"
  :manager => "Manager"
}
