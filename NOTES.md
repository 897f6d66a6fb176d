# Notes

## Open questions
There are none.

## Rules that always hold

| Who | Sees | Does |
|-|-|-|
| Someone who has just joined | Their own name | Waits to be let in |
| A farmer | Prices, depots, the fee, and their own orders, trades and notices | Offers wheat from a depot. Changes or withdraws an offer until the close |
| A mill | The same | Bids for wheat at the terminal. Changes or withdraws a bid until the close |
| A manager | Prices, depots, the fee, people, how many orders are in, all trades, and their own notices from when they traded | Keeps the depots, sets the fee, gives roles and closes the market. Never trades |

1. Nobody sees another person's order, before the close or after it. Nor are they told its last day, its tons left, or that two trades came from it. README.md has the limits of that.
2. A trader sees no trades but their own, and isn't told who was on the other side.
3. Only farmers offer and only mills bid, each in their own name. Apart from a close's carrying (15), nobody places or changes another person's order.
4. Once a market has closed, none of its orders is added, changed or withdrawn, and its price, fee and trades stay as they were.
5. A market has one price, and no other price would have traded more grain.
6. Tons bought equal tons sold.
7. No farmer keeps less than their limit after hauling and the fee, no mill pays more than its limit, and nobody trades more tons than they asked to.
8. An order that beats the price is filled in full. Orders that are tied at the price share what's left in proportion to their size, in whole tons, each within a ton of its exact share.
9. What the mills pay equals what the farmers get, plus the hauling, plus the fees, to the cent. A mill pays the day's price for each ton, with nothing on top.
10. Only a manager changes a depot or the fee, or closes the market, and it closes at most once a day.
11. No open order is taken away by someone else without its trader getting a notice that lists it as it was. The same goes for tons that a paused depot keeps from being carried.
12. Nobody but its owner sees or dismisses a notice, not even a manager.
13. A withdrawn order never trades.
14. An order never trades after its last day. Once that has passed it's expired, and takes no part in a close, so 5 and 8 leave it out.
15. A close carries exactly the unfilled tons of each order whose last day is after the close's date, on its trader's terms, unless its depot is paused.
16. Each ton in a close is traded, carried or lapses, exactly once. So over all its markets, an order never trades more than its trader asked for.
17. An invitation lets nobody in once the manager who sent it has been disabled or given another role. README.md has the limits of that.
18. What lapsed from one order never has two open orders that were placed by its button.
19. Every figure is shown under its own depot and period.
20. From 360 px up, every email address and depot's name can be read whole, on a page that's no wider than the screen.

## Other rules
- Prices are for people whom the manager has let in, and not for the public. They're published however thin the market was.
- A manager sees only how many offers and bids are in, which includes carried orders and leaves out expired ones. After a close they see the trades, but never a limit or an order that didn't trade.
- The day is Saskatchewan's, which is Central Standard Time all year.
- One market is always open. The next opens as soon as the last has closed, and takes the date on which it's closed.
- Nothing closes by itself. If the manager misses a day, the orders stand until the next close or their last day, and a close that's made late uses up that day's.
- A close is refused if midnight passes between the manager's being asked and their answer's arriving. Orders that come in meanwhile count.
- An order with no last day is for one market, and what isn't filled lapses.
- A trader can set, change or clear an order's last day. It runs from the first date on which the open market can close to 30 days after today.
- A carried order keeps its depot, limit, last day and place in line, even on a day with no price. It's crossed like any other, by its tons left and at that close's hauling and fee.
- Changing an order's quantity sets its tons left. The open list shows those, the last day and the tons traded so far, which no change resets.
- An expired order stays in its trader's list, marked, until the close, when it lapses and its outcome says why. They can withdraw it, or revive it by moving or clearing its last day. Any other change to it is refused.
- An order, a change or a withdrawal that arrives after its market has closed is refused, and not moved to the next. If tons were carried, the refusal tells their trader how many still stand, and in which market.
- An outcome says how many tons were carried. Each day's fill is its own trade.
- What lapsed from a trader's last market has a button to enter it again, with no last day, until an open order stands for it. Withdrawing that order brings the button back.
- An order that's placed by that button stands for those tons and no others, whatever is changed in its form or afterward, and even once it has expired. While it's open, a second form for those tons is refused, with the reason.
- An order from a blank form, or from before the app recorded the button, stands for one other lapsed order while it has the same depot and tons. That only hides the button. A carried order never stands for what lapsed at the close that carried it, even once it's changed.
- A new offer starts at the depot of the last one that its farmer placed or changed. Carrying doesn't count.
- If no bid meets an offer, the day has no price.
- If several prices trade the most grain, the price is the middle of those at which every order that beats it is filled in full. Half a cent goes to the farmers.
- So an order that doesn't trade may move the price, however small it is. No order that beats the price may be left out.
- Ties are shared by order, and not by trader. A ton that can't be shared out goes to the tied order that lost most by rounding down, and then to the one that has stood unchanged the longest. Any change by its trader counts, even of the last day.
- The hauling and the fee at the close count, even if they changed during the day. A farmer's limit is what they keep after both, so it protects them, and a fee can raise the price or stop a trade.
- There's one fee for all depots, on each ton that a farmer sells. It's $0 to $100 a ton in whole cents. It starts at $0, which is also the fee of a market that closed before there were fees.
- A change to the fee is refused if another manager has changed it since it was shown. It gives no notice.
- A farmer's price at a depot is after hauling and the fee. A closed market and the price history use that close's. The Depots page takes today's off the last price.
- An outcome mentions the fee only if there was one, and gives a sale's hauling and fee in all. The trades list totals the year's fees, if there were any.
- An offer's price at the terminal, in its form and in the open list, includes the hauling and the fee as they stand.
- A farmer's trades list and download give hauling and the fee per ton. The settlement sheet and its download give them for the whole sale. The fee's column comes after the hauling's, even at $0.
- An order is for 1 to 100,000 whole tons, at $0.01 to $10,000 a ton. Hauling is $0 to $1,000 a ton. A trader has at most 20 orders in a market, counting carried and expired ones.
- A farmer may offer from any depot that's taking offers. A depot is paused and never deleted. The offers already there stand, and can be withdrawn or moved, but not otherwise changed, even in their last day alone. So an expired one is revived only by moving it too.
- An offer whose depot is paused at the close takes part in it, but isn't carried, so its unfilled tons lapse. Its farmer gets one notice for that close, listing what would have been carried, with the pause as the reason.
- A renamed depot has its new name on past sheets, since it's the same place. Their hauling stays as it was.
- When a depot is added or renamed, each run of spaces, tabs or line breaks in its name becomes one space, and those at the ends go. A no-break space counts as a space. The name is refused if another depot's is the same in that form, whatever its case. Other look-alikes count as different.
- A name in older data stays as it is until its depot is renamed. So such data may have a pair of look-alikes, and either can still be paused or given a new cost.
- Disabling a trader or changing their role withdraws their open orders, including carried and expired ones, and one that's still being typed or on its way is refused. Their past trades stay.
- Each such decision that withdraws an order puts a notice at the top of the trader's market page, the newest first. It gives the market, the date of the decision, the reason, and each order's side, depot, tons left, limit and any last day. A depot has its present name there. Withdrawing one's own order makes no notice.
- A notice stays until its owner dismisses it, through closes and changes of role. Someone who is disabled, or sent back to wait, sees it once they're let in again. No mail is sent, and the orders don't come back.
- Disabling a manager or changing their role withdraws every unaccepted invitation that they were the last to send, whatever its role, and even if it has expired or its invitee is disabled. The question before the decision says so. Those people leave the list, and no mail is sent. Nothing brings the invitations back, but any manager may invite them afresh.
- A manager's decision about a person is refused if another has changed their role, or disabled or enabled them, since it was shown.
- A limit that's more than 25% from the last price gets a warning, but is accepted.
- The settlement sheet shows each farmer's and mill's whole email address at every width, since two may have one name.
- A price history counts back from the latest close, and its average is weighted by tons. Its count of markets leaves out those that had no price.
- Until Prices has the figures for a newly chosen depot or period, it keeps the old ones under their old names, with their period's button pressed.
- The chart has up to four dates under it, with the same number of markets between one and the next.
