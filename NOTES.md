# Notes

## Rules that always hold

| Who | Sees | Does |
|-|-|-|
| Someone who has just joined | Their own name | Waits to be let in |
| A farmer | Prices, depots, the fee, and their own orders, trades and notices | Offers wheat from a depot. Changes or withdraws an offer until the close |
| A mill | The same | Bids for wheat at the terminal. Changes or withdraws a bid until the close |
| A manager | Prices, depots, the fee, people, how many orders are in, all trades, and their own notices from when they traded | Keeps the depots, sets the fee, gives roles and closes the market. Never trades |

1. Nobody sees another person's order, before the close or after it. Nor are they told its last day, its tons left, or that two trades came from it. README.md has the limits of that.
2. A trader sees no trades but their own, and isn't told who was on the other side.
3. Only farmers offer and only mills bid, each in their own name. Apart from a close's carrying (15), nobody places or changes another person's order.
4. Once a market has closed, none of its orders is added, changed or withdrawn, and its price, fee and trades stay as they were.
5. A market has one price, and no other price would have traded more grain.
6. Tons bought equal tons sold.
7. No farmer keeps less than their limit after hauling and the fee, no mill pays more than its limit, and nobody trades more tons than they asked to.
8. An order that beats the price is filled in full. Orders that are tied at the price share what's left in proportion to their size, in whole tons, each within a ton of its exact share.
9. What the mills pay equals what the farmers get, plus the hauling, plus the fees, to the cent. A mill pays the day's price for each ton, with nothing on top.
10. Only a manager changes a depot or the fee, or closes the market, and it closes at most once a day.
11. No open order is taken away by someone else without its trader getting a notice that lists it as it was. The same goes for tons that a paused depot keeps from being carried.
12. Nobody but its owner sees or dismisses a notice, not even a manager.
13. A withdrawn order never trades.
14. An order never trades after its last day. Once that has passed it's expired, and takes no part in a close, so 5 and 8 leave it out.
15. A close carries exactly the unfilled tons of each order whose last day is after the close's date, on its trader's terms, unless its depot is paused.
16. Each ton in a close is traded, carried or lapses, exactly once. So over all its markets, an order never trades more than its trader asked for.
17. An invitation lets nobody in once the manager who sent it has been disabled or given another role. README.md has the limits of that.
18. What lapsed from one order never has two open orders that were placed by its button.
19. Every figure is shown under its own depot and period.
20. From 360 px up, every email address and depot's name can be read whole, on a page that's no wider than the screen.

## Other rules

### Orders
- An order is for 1 to 100,000 whole tons, at $0.01 to $10,000 a ton. A limit that's more than 25% from the last price gets a warning, but is accepted. A trader has at most 20 orders in a market, counting carried and expired ones.
- A farmer may offer from any depot that's taking offers. A new offer starts at the depot of the last one that they placed or changed and didn't withdraw, or at no depot if that one is paused. Carrying doesn't count as a change.
- A trader can set, change or clear an order's last day. It runs from the first date on which the open market can close to 30 days after today.
- A carried order is crossed like any other, by its tons left, and is carried even through a day with no price. Changing its quantity sets its tons left. The open list shows those, the last day and the tons traded so far, which no change resets.
- An expired order stays in its trader's list, marked, until it lapses at the close. They can withdraw it, or revive it by moving or clearing its last day. Any other change to it is refused.
- An order, a change or a withdrawal that arrives after its market has closed is refused, and not moved to the next. If tons were carried, the refusal tells their trader how many still stand, and in which market.

### Entering lapsed tons again
- What lapsed from a trader's last market has a button to enter it again, with no last day. An order that the button places stands for those tons and no others, however it's changed and even once it has expired. While it's open, the button is gone, and a second form for those tons is refused with the reason. Withdrawing it brings the button back.
- An order from a blank form, or from before the app recorded the button, hides one other button while it has that button's depot and tons. It causes no refusal. A carried order never hides a button, even once it's changed.

### The close
- One market is always open. The next opens as soon as the last has closed, and takes the date on which it's closed. The day is Saskatchewan's, which is Central Standard Time all year.
- Nothing closes by itself. If the manager misses a day, the orders stand until the next close or their last day, and a close that's made late uses up that day's.
- A close is refused if midnight passes between the manager's being asked and their answer's arriving. Orders that come in meanwhile count.
- If several prices trade the most grain, the price is the middle of those at which every order that beats it is filled in full, and half a cent goes to the farmers. So an order that doesn't trade may move the price, however small it is.
- Ties are shared by order, and not by trader. A ton that can't be shared out goes to the tied order that lost most by rounding down, and then to the one that has stood unchanged the longest. Carrying keeps an order's place in that line, and any change by its trader loses it, even one to the last day.

### Hauling and the fee
- Hauling is $0 to $1,000 a ton. There's one fee for all depots, of $0 to $100 a ton in whole cents. It starts at $0, which is also the fee of a market that closed before there were fees.
- The hauling and the fee at the close count, for carried orders too, even if they changed during the day. So a new fee can raise the price or stop a trade, and it gives no notice.
- A closed market and the price history give a farmer's price after that close's hauling and fee, and have none for a depot that was added later. The Depots page, an offer's form and the open list go by today's.
- A farmer's trades and their download give hauling and the fee per ton, while the settlement sheet and its download give them for the whole sale. The fee's column follows the hauling's, even at $0. Where there was a fee, an outcome also gives the sale's hauling and fee in all, and the trades list totals the year's fees.

### Depots
- A depot is paused and never deleted. The offers already there stand, and can be withdrawn or moved, but not otherwise changed, so an expired one is revived only by moving it too. They take part in the close, and what would have been carried lapses.
- A depot has its present name everywhere, including past sheets and notices.
- When a depot is added or renamed, each run of spaces, no-break spaces, tabs or line breaks in its name becomes one space, and those at the ends go. The name is refused if another depot's is the same in that form, whatever its case, and other look-alikes count as different. Older data may have such a pair, and either can still be paused or given a new cost.

### A manager's decisions, and notices
- A manager's decision about a person, or change to the fee, is refused if another manager has changed that person's role, disabled or enabled them, or changed the fee since it was shown.
- Disabling a trader or changing their role withdraws their open orders for good, including carried and expired ones, and one that's still being typed or on its way is refused. Their past trades stay.
- Disabling a manager or changing their role withdraws for good every unaccepted invitation that they were the last to send, whatever its role, and even if it has expired or its invitee is disabled. The question before the decision says so. Those people leave the list with no mail, and any manager may invite them afresh.
- A trader gets one notice for each decision that withdraws their orders, and one for each close at which a pause stops their tons. It gives the market, the date, the reason, and each order's side, depot, tons left, limit and any last day. Withdrawing one's own order makes none.
- Notices are at the top of the market page, the newest first, and aren't mailed. Each stays until its owner dismisses it, through closes and changes of role. Someone who is disabled, or sent back to wait, sees it once they're let in again.

### Prices and results
- An outcome says how many tons were carried, or why they lapsed. Each day's fill of a carried order is its own trade.
- A price is published however thin the market was. A history counts back from the latest close, and its average is weighted by tons. Its count of markets leaves out those that had no price.
- Until Prices has the figures for a newly chosen depot or period, it keeps the old ones under their old names, with their period's button pressed.
- The chart has up to four dates under it, with the same number of markets between one and the next.
- The settlement sheet shows each farmer's and mill's email address, since two may have one name. In a download, a name that a spreadsheet would run as a formula has an apostrophe in front.
