// How the page writes amounts.
import locale
import ../../share/amounts { Dollars }

// `locale.money` would name a country's dollar, which the cooperative's members don't need.
pub fn dollars(amount: Dollars) -> Text { "${locale.number(amount, decimals: 2)}" }
