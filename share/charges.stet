// What's taken off each ton between the terminal and a farmer. Every figure that the server or the
// page shows is worked out here. The auction's inner loop has its own sum, in cents, which is
// `Lot.terminal_limit` in src/auction/book.stet.
import ./amounts { Dollars, Fee, Hauling, Side }

pub type Charges { pub readonly hauling: Hauling, pub readonly fee: Fee }

// Only a farmer pays the fee. `hauling` is the cost from the order's depot, and a bid has none.
pub fn Charges.new(side: Side, hauling: Hauling, fee: Fee) -> Charges {
  Charges { hauling, fee: if side is :offer { fee } else { 0 } }
}

fn Charges.total(self) -> Dollars { @hauling + @fee }

// What a farmer keeps of this price at the terminal, or what a mill pays.
pub fn Charges.own_price(self, terminal_price: Dollars) -> Dollars { terminal_price - @total() }

// The price at the terminal that would just meet this limit.
pub fn Charges.at_terminal(self, limit: Dollars) -> Dollars { limit + @total() }

expect Charges(:offer, 5, 2).own_price(225) == 218 and Charges(:bid, 0, 2).own_price(225) == 225
expect Charges(:offer, 5, 2).at_terminal(200) == 207 and Charges(:bid, 0, 2).at_terminal(200) == 200
