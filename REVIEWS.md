# Reviews

## 2027-01-08, at 873d5c8

One small bug, in how a phone shows a table. I found no wrong price, fill or sum of money, no lost data, no panic, and no way for one member to see or change another's order.

### Bugs

**1. On a phone, a closed market cuts off the depots' names, so two depots' prices can't be told apart.**
- Input: add the depots "North Battleford East", with $11 hauling, and "North Battleford West", with $14. Set the fee to $2. Ann offers 100 t from the first at $200, Max bids for 150 t at $225, and the manager closes. Open /prices/1 on a screen that's 390 px wide, and look at "At each depot".
- Right answer: a farmer can read that the price is $212.00 at North Battleford East and $209.00 at North Battleford West. A name may have 40 characters, and the fee's ticket says that the farmer's price at a depot should read well on a phone.
- What it did: both rows are named "North Battlefo…", and a tap doesn't show the rest. "Saskatoon West", with 14 characters, is already cut to "Saskatoon W…".

### For the owner to decide

README.md or NOTES.md allows each of these, but each could hurt someone. I ran them all, with $5 hauling and no fee unless it says otherwise. I left out the limits that the owner has accepted.

1. **One ton that doesn't trade can move everyone's price.** Ann offers 1,000 t at $200 and Max bids for 1,000 t at $225, so the price is $215. If another mill adds a bid for 1 t at $224, it buys nothing, but the price is $224.50 and Max pays $9,500 more. If another farmer offers 1 t at $201 instead, the price is $205.50 and Ann gets $9,500 less.
2. **A slipped digit can trade at a ruinous price.** Ann offers 100 t at $200, and Max bids for 100 t at $2,200, meaning $220. He owes $120,250, at $1,202.50 a ton, and a close is final. The only defence is a warning that needn't be answered, and there's none until some market has had a price.
3. **Small orders can take more than their share of a tie.** Ann has twenty offers of 1 t and Bo twenty of 2 t, all at $200, and Max bids for 40 t. Each sells 20 t, though Bo offered twice as much. Shared by trader, they'd sell 13 t and 27 t.
4. **A higher fee can stop a standing offer from trading, and its farmer gets no notice.** Ann's 100 t at $200 meet a bid at $206, until the fee goes to $2. Then nothing trades. This follows from the open question in NOTES.md.
5. **A close just after midnight shuts out the day's last-day orders, and uses up the next day.** At a close at 00:05 on Mar 2, Ann's offer until Mar 1 had expired, while Bo's, placed with hers but with no last day, traded. That afternoon's close was refused.
6. **A paused depot still sells.** Ann's 100 t at Biggar traded after Biggar was paused. If a pause means that grain can't be moved, she has sold what she can't deliver.
7. **The price can give the manager a farmer's exact limit.** Ann offers 100 t at $200 and 100 t at $203.17, and Max bids for 150 t. The price is $208.17, and the sheet shows her 50 t at $203.17 a ton, next to her 100 t.
8. **The server's log says who placed each order, and when.** That includes orders that never trade. It gives the account's id, and no tons or limit. The owner accepted that the log can follow an order across markets, but README.md didn't give this part. Now it does.

### What I tried

- **The built server:** a visitor and a farmer on the manager's routes, numbers and dates at and beyond each limit, invisible and odd characters in a depot's name, inviting an address that's taken, 40 bids at once from one mill, eight closes at once, two managers demoting each other at once, and a kill after a close.
- **The auction:** 40 drawn markets, with many ties, against a model of my own that I wrote from NOTES.md. Every price and fill agreed, odd tons included, and each sheet added up.
- **The page:** a lost reply followed by a second press, an edit, a close or a restart. Two managers editing one fee or depot. A second person signing in over an ended session. Numbers typed in English, French and German. A close at 23:50 on Dec 31, seen from another time zone. Sorting, bad addresses, formulas and quotes in a download, a sheet of 180 sales scrolled and printed, and the totals of 400 days.
- **Layout,** from 360 to 1,280 px. Besides the bug above, the sheet's totals overlap at 820 px on a day of $1 billion. They fit on one of $1 million, so I don't count that.
- **The claims:** in a throwaway copy I planted six slips, and `stet prove` passed with all of them in. A trader's withdrawal left the order in the market, a change ignored the new limit, the fee was saved as at most $1, an outcome gave the wrong hauling and price per ton, and the sheet gave the wrong email address and the wrong depot. README.md called the first of those proved, and was unclear about the rest. The committed code gets them all right.
