# Reviews

## 2027-01-08, a second review, at eef7568

Three bugs, all in what the page shows. I found no wrong trade or sum on the server, no lost data, no panic, and no way to reach another member's order. The first review's bug, below, is still there.

### Bugs

**1. On a slow or lost connection, the Prices page shows one depot's prices under another's name.**
- Input: hauling is $5 from Biggar and $12.50 from Rosetown, the fee is $2, and a market has closed at $225. Open /prices and choose "Also at Biggar". Delay the browser's requests by 3 s, or take it offline, and choose "Also at Rosetown".
- Right answer: $210.50 under "Rosetown", or no figure, or the old figures under their old name. NOTES.md says that a farmer's price at a depot is after hauling and the fee, and a farmer may choose a depot by this page.
- What it did: the column and the chart's key said "Rosetown" at once, over Biggar's $218.00, until the reply came. Offline, the wrong price stayed until the connection was back. A thin loading bar shows, and after some seconds "This page couldn't be brought up to date", but neither says that the figures are another depot's.
- The period does the same. After 15 days at $300 and then 30 at $200, with 10 t each, pressing "30 days" while offline gave "Average, 30 days $233.33" and "450 t in 45 markets". It should be $200.00, and 300 t in 30 markets.

**2. On a phone, the manager can't read the whole address of someone who is waiting to be let in.**
- Input: two people join as "Prairie Flour Mills". The mill is grain.purchasing@prairieflourmills.example.com, and a stranger is grain.purchasing@prairieflourmills.example.com.evil.example. Open /people on a screen that's 360 px wide.
- Right answer: the manager can tell them apart. Anyone may join under any name, so the confirmed address is all that the manager has to go by, and whoever is let in can make trades that are final.
- What it did: both rows read "grain.purchasing@prairieflourmills.example.c…". At 390, 700 and 820 px the stranger's domain is still cut off. A tap doesn't show the rest, and "Let in as a mill" acts with no question.

**3. On a phone, "Turn away" runs off the screen.** This is only a matter of looks.
- Input: anyone is waiting to be let in. Open /people at 360 or 390 px.
- Right answer: the three buttons fit in their card.
- What it did: "Turn away" crosses the card's edge and ends at 408 px, which makes the page wider than the screen. A depot with a name of 40 characters does the same to /prices, whose list of depots makes it 404 px wide.

### For the owner to decide

The notes allow each of these or don't mention it, but each could hurt someone. I ran them all, with the hauling above and no fee. They're in addition to the first review's eight.

1. **A disabled manager can come back by an invitation that they sent.** Meg invites a second address of her own as a manager, and is then disabled. The link still worked, and made her a manager again. People lists the invitation, but not who sent it.
2. **"Offer again" can sell the same wheat twice.** Ann's 100 t from Biggar lapse. She presses "Offer 100 t again" and chooses Rosetown in that form, as she's told to if Biggar is paused. The button stays, as if she hadn't. With Biggar taking offers, a second press placed another 100 t, and she sold 200 t.
3. **A manager who is told that "nothing can trade" can make final trades.** The question said "It has 1 offer and 0 bids, so nothing can trade". Max then bid, and ten seconds later it still said so. "Close it" traded 100 t.
4. **An order with no last day can stand longer than any order with one.** Ann offered on Mar 1, and nobody closed until Apr 15. Her offer traded then, at its old limit, though a last day can be at most 30 days away.
5. **A standing order's sale leaves the first screen after one more close.** Ann sells 60 t of 100 t on Mar 1, and looks after the close of Mar 2. "How you did" says just "Sold none of 40 t". She's sent no mail, so she learns that she owes 60 t only from "Sold so far" or the Trades page.

### What I tried

- **Older data:** I saved a closed market and open orders with three earlier builds, from before notices, last days and fees, and killed each. Today's build showed them rightly, with the old market's fee still $0 after I set one. Each earlier build then refused to start, and didn't drop the fee.
- **The data folder:** reached by a link, used by two servers, missing, emptied, and with a byte changed. The link worked, and the rest were refused. A log that's cut short after a kill starts without its last changes, even a close, with a warning in the server's log. That's the store's way, so I don't count it.
- **Secrecy outside the exports:** the live updates, the pages that the server draws, another member's idempotency key, a request from another site, refusals in the log, and Back and the browser's storage after a sign-out. None gave anything away or let anyone in.
- **Accounts and mail:** a manager demoted with the sheet open, a newcomer turned away, an invitation disabled and sent again, a changed password, and ADMIN_EMAIL set to a farmer's address. Invitations outlasted a dead relay, a kill and a bad address among good ones.
- **The page, in Chromium:** half-typed dates, oddly typed numbers, one order changed in two places, depots whose names differ by an accent or a zero, "Later" pressed offline, and five screens with long depot names from 360 to 1,280 px. In a scene, one farmer's 6,000 trades over 300 markets added up, and were all in her download.
- **Too small to count:** the chart draws nothing for a depot that has only one price. People's search finds "waiting", but not "Not let in" or "Disabled", which are what it shows. A withdrawn offer doesn't set a new offer's depot, though NOTES.md makes no such exception.
- **Not tried:** README.md's backup. `stet release` passed, but its `--verify` and `stet deploy docker` need tools that weren't installed.

## 2027-01-08, at 873d5c8

One small bug, in how a phone shows a table. I found no wrong price, fill or sum of money, no lost data, no panic, and no way for one member to see or change another's order.

### Bugs

**1. On a phone, a closed market cuts off the depots' names, so two depots' prices can't be told apart.**
- Input: add the depots "North Battleford East", with $11 hauling, and "North Battleford West", with $14. Set the fee to $2. Ann offers 100 t from the first at $200, Max bids for 150 t at $225, and the manager closes. Open /prices/1 on a screen that's 390 px wide, and look at "At each depot".
- Right answer: a farmer can read that the price is $212.00 at North Battleford East and $209.00 at North Battleford West. A name may have 40 characters, and the fee's ticket says that the farmer's price at a depot should read well on a phone.
- What it did: both rows are named "North Battlefo…", and a tap doesn't show the rest. "Saskatoon West", with 14 characters, is already cut to "Saskatoon W…".

### For the owner to decide

README.md or NOTES.md allows each of these, but each could hurt someone. I ran them all, with $5 hauling and no fee unless it says otherwise. I left out the limits that the owner has accepted.

1. **One ton that doesn't trade can move everyone's price.** Ann offers 1,000 t at $200 and Max bids for 1,000 t at $225, so the price is $215. If another mill adds a bid for 1 t at $224, it buys nothing, but the price is $224.50 and Max pays $9,500 more. If another farmer offers 1 t at $201 instead, the price is $205.50 and Ann gets $9,500 less.
2. **A slipped digit can trade at a ruinous price.** Ann offers 100 t at $200, and Max bids for 100 t at $2,200, meaning $220. He owes $120,250, at $1,202.50 a ton, and a close is final. The only defence is a warning that needn't be answered, and there's none until some market has had a price.
3. **Small orders can take more than their share of a tie.** Ann has twenty offers of 1 t and Bo twenty of 2 t, all at $200, and Max bids for 40 t. Each sells 20 t, though Bo offered twice as much. Shared by trader, they'd sell 13 t and 27 t.
4. **A higher fee can stop a standing offer from trading, and its farmer gets no notice.** Ann's 100 t at $200 meet a bid at $206, until the fee goes to $2. Then nothing trades. This follows from the open question in NOTES.md.
5. **A close just after midnight shuts out the day's last-day orders, and uses up the next day.** At a close at 00:05 on Mar 2, Ann's offer until Mar 1 had expired, while Bo's, placed with hers but with no last day, traded. That afternoon's close was refused.
6. **A paused depot still sells.** Ann's 100 t at Biggar traded after Biggar was paused. If a pause means that grain can't be moved, she has sold what she can't deliver.
7. **The price can give the manager a farmer's exact limit.** Ann offers 100 t at $200 and 100 t at $203.17, and Max bids for 150 t. The price is $208.17, and the sheet shows her 50 t at $203.17 a ton, next to her 100 t.
8. **The server's log says who placed each order, and when.** That includes orders that never trade. It gives the account's id, and no tons or limit. The owner accepted that the log can follow an order across markets, but README.md didn't give this part. Now it does.

### What I tried

- **The built server:** a visitor and a farmer on the manager's routes, numbers and dates at and beyond each limit, invisible and odd characters in a depot's name, inviting an address that's taken, 40 bids at once from one mill, eight closes at once, two managers demoting each other at once, and a kill after a close.
- **The auction:** 40 drawn markets, with many ties, against a model of my own that I wrote from NOTES.md. Every price and fill agreed, odd tons included, and each sheet added up.
- **The page:** a lost reply followed by a second press, an edit, a close or a restart. Two managers editing one fee or depot. A second person signing in over an ended session. Numbers typed in English, French and German. A close at 23:50 on Dec 31, seen from another time zone. Sorting, bad addresses, formulas and quotes in a download, a sheet of 180 sales scrolled and printed, and the totals of 400 days.
- **Layout,** from 360 to 1,280 px. Besides the bug above, the sheet's totals overlap at 820 px on a day of $1 billion. They fit on one of $1 million, so I don't count that.
- **The claims:** in a throwaway copy I planted six slips, and `stet prove` passed with all of them in. A trader's withdrawal left the order in the market, a change ignored the new limit, the fee was saved as at most $1, an outcome gave the wrong hauling and price per ton, and the sheet gave the wrong email address and the wrong depot. README.md called the first of those proved, and was unclear about the rest. The committed code gets them all right.
