# Notes

## Open questions
The brief leaves these open. Each says what the app does today. The first four can cost a trader money without breaking any rule below, so decide them before a release.

- **May an order that doesn't trade move the price?** Yes, however small it is. An offer of 1,000 t at $200 at the terminal and a bid for 1,000 t at $250 trade at $225. Add an offer of 1 t at $200.01, which sells nothing, and they trade at $200.01. The farmer gets $24,990 less, and the published price is that sealed order's limit. Going by only the orders that trade would stop this, but could leave an order unfilled that beats the price.
- **Which hauling cost counts, if it changes during the day?** The one at the close. A farmer's limit is what they keep after hauling, so a change can't take them below it. But in the $225 market above, raising hauling from $5 to $55 just before the close costs the farmer and the mill $25,000 each, and neither is told. A new cost could instead wait for the next market.
- **Are ties shared by order or by trader?** By order, so small orders can win the odd tons. Where 11 farmers each offered 20 t and 113 t sold, the one who made twenty offers of 1 t sold 13 t, and the others 10 t. Sharing by trader first would stop this.
- **Should a trader be told when a manager withdraws their orders?** They aren't. A manager can clear anyone's open orders by disabling and enabling them, and learns how many they had from the count of orders.
- **May the manager see sealed orders?** No. The manager sets hauling and picks the moment to close, so they see only how many offers and bids are in. After a close they see the trades, but never a limit or an order that didn't trade.
- **Which price, when several trade the most grain?** The middle of those at which every order that beats the price is filled in full. Half a cent goes to the farmers.
- **Who gets a ton that can't be shared out?** The tied order that lost most by rounding down, and then the one that has stood unchanged the longest.
- **Whose day is it?** Saskatchewan's, which is Central Standard Time all year.
- **Should a thin market's price be published?** It is. With one farmer and one mill, each could work out the other's limit from it after the close. In any market, an order that's filled only in part has the price as its limit, after hauling, so the manager may be able to guess whose that is.
- **Should past trades keep a depot's old name?** They don't. Renaming a depot renames it on every past sheet, though the hauling stays as it was.
- **Is "everyone" the public?** No. Prices are for people whom the manager has let in.

## Rules that always hold

| Who | Sees | Does |
|-|-|-|
| Someone who has just joined | Their own name | Waits to be let in |
| A farmer | Prices, depots, and their own orders and trades | Offers wheat from a depot. Changes or withdraws an offer until the close |
| A mill | The same | Bids for wheat at the terminal. Changes or withdraws a bid until the close |
| A manager | Prices, depots, people, how many orders are in, and all trades | Keeps the depots, gives roles and closes the market. Never trades |

1. Nobody sees another person's order, before the close or after it.
2. A trader sees no trades but their own, and isn't told who was on the other side.
3. Only farmers offer and only mills bid, each in their own name. Nobody changes another person's order.
4. Once a market has closed, none of its orders is added, changed or withdrawn, and its price and trades stay as they were.
5. A market has one price, and no other price would have traded more grain.
6. Tons bought equal tons sold.
7. No farmer keeps less than their limit after hauling, no mill pays more than its limit, and nobody trades more tons than they asked to.
8. An order that beats the price is filled in full. Orders that are tied at the price share what's left in proportion to their size, in whole tons, each within a ton of its exact share.
9. What the mills pay equals what the farmers get plus the hauling.
10. Only a manager changes a depot or closes the market, and it closes at most once a day.

## Other rules
- One market is always open. The next opens as soon as the last has closed, and takes the date on which it's closed.
- Nothing closes by itself. If the manager misses a day, the orders stand until the next close, and a close that's made late uses up that day's.
- A close is refused if midnight passes between the manager's being asked and their answer's arriving. Orders that come in meanwhile count.
- An order is for one market. What isn't filled lapses, and an order that arrives after its market has closed is refused, and not moved to the next.
- What lapsed from a trader's last market has a button to enter it again, until an open order of the same depot and tons stands for it.
- If no bid meets an offer, the day has no price.
- An order is for 1 to 100,000 whole tons, at $0.01 to $10,000 a ton. Hauling is $0 to $1,000 a ton. A trader has at most 20 orders in a market.
- A farmer may offer from any depot that's taking offers. A depot is paused and never deleted. The offers already there stand, and can be withdrawn or moved, but not otherwise changed.
- No two depots have the same name, whatever its case or the spaces around it. Other look-alikes, as with a doubled space inside, count as different.
- Disabling a trader or changing their role withdraws their open orders, and one that's still being typed or on its way is refused. Their past trades stay.
- A manager's decision about a person is refused if another has changed their role, or disabled or enabled them, since it was shown.
- A limit that's more than 25% from the last price gets a warning, but is accepted.
- A price history counts back from the latest close, and its average is weighted by tons.
