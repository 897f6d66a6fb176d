# Grain Call

A daily call market for a prairie grain cooperative. Farmers make sealed offers of wheat from their depots, and mills make sealed bids at the rail terminal. Once a day the manager closes the market. The app adds hauling and the cooperative's fee to each offer, and crosses the orders at the one price that trades the most grain. What doesn't trade lapses, unless its order has a later last day, in which case it's carried into the next market.

Every member sees the price and its history, at the terminal or at a depot. Traders are told what became of each order and why, get a notice if a manager's decision withdraws one or keeps it from being carried, and can download their trades. The manager keeps the depots, sets the fee on each ton sold, lets people in, and gets a settlement sheet for each day. NOTES.md has the rules.

## Starting it

    ADMIN_EMAIL=you@example.com ADMIN_PASSWORD=a-long-password stet run --watch

Open http://127.0.0.1:8081, and sign in with those as the manager. Add a depot, and invite a farmer and a mill under People, or let them in there once they've joined. Mail is printed in the terminal until you set up a relay. The server also starts with no settings, but then has no manager.

Any manager can demote or disable another, which withdraws the unaccepted invitations that the other was the last to send. That has two limits, so look through People afterward:
- People who had already accepted stay, even as managers.
- So do older invitations, from before the app recorded who sent each one. Sending one again gives it a sender.

    stet prove              # proves the claims
    stet test --scripts     # needs Node 22.15 or later, Chromium and Python 3
    stet accept             # records the saved types, after they change

## What's proved, and what's tested

The numbers are those of the rules in NOTES.md. The proofs take Stet's store and sign-in on trust. They say what's true when a request goes through, so it's only tested that a valid order or close does go through. They also go by the role that an account has, and it's only tested that nobody but a manager can give a role.

**Proved of the price and trades of every close** (5 to 8 and 14; `is_fair_close` in src/ledger.stet):
- An order whose last day has passed doesn't trade, and the rest of this list leaves it out. Every other order in the market counts, with the hauling and the fee as they stand at the close.
- No other price would trade more grain, so a day has no price only if no bid met an offer.
- Tons bought equal tons sold, and those are the tons that are posted.
- Each trade is for an order, and has its trader, side and depot. Nobody trades more than they asked to, or at worse than their limit after hauling and the fee.
- An order that beats the price is filled in full. One that's tied at the price gets whole tons, less than a ton from its exact share.

Which of several equally good prices is chosen, and who gets an odd ton, are only tested.

**Proved of what every close carries** (11, 15 and 16; `carries_exactly`, `makes_no_tons` and `tells_of_pauses` in src/ledger.stet):
- The next market opens with the unfilled tons of each order whose last day is after the close's date and whose depot isn't paused, and with nothing else.
- A carried order keeps its trader, side, depot, limit, last day, the time that gives it its place in line, and any lapsed tons that it stands for. Its tons traded so far go up by just what it traded.
- The tons that an order trades and carries never come to more than it had in that close.
- If a paused depot keeps a farmer's tons from being carried, the farmer gets one notice, which lists just those tons. A close gives no other notice.

Those are about one close at a time. That an order's trades over all its markets add up to its tons traded so far is only tested.

**Proved of the manager's close** (src/closing.stet): it closes the market that the manager asked for, with the date that they asked for, or else it's refused.

**Proved of the money** in a market that was closed by the rules above (7 and 9; src/settlement.stet, src/trades.stet and `nobody_is_short` in src/ledger.stet):
- The settlement sheet has one line for each trade, with its trader's name, its tons, its hauling, its fee and the amount that's due. Those go by that close's hauling and fee, and not by today's. A mill's line has no hauling or fee.
- On that sheet, what the mills pay equals what the farmers get, plus the hauling, plus the fees.
- What's due to a farmer is at least their limit for each ton sold, and what a mill owes is at most its limit for each ton bought.
- A trader's outcomes for a market have each of their orders once, and nobody else's. The tons, the fee and the amount of each trade are the same as on the sheet. An outcome says that tons were carried when they were, and only then.

Those are about the lists that the server makes for one market. These parts of what people see are only tested:
- The email address and the depot on each line of the sheet.
- An outcome's hauling, its price per ton, its order's terms, and why tons lapsed.
- The farmer's price at each depot, and which markets are shown as the latest or in a year.
- Every total and download that the page works out.

**Proved of every change to the saved data** (3, 4, 10 to 12 and 18; src/state.stet):
- A closed market's orders, price, fee and trades never change.
- Apart from what a close carries, only a farmer places an offer and only a mill a bid, each in their own name. Nobody else can change an order, and only its trader or a manager can remove it. It isn't proved that a manager can do that only by disabling the trader or changing their role.
- When someone else removes an open order, the same change saves a new notice for its trader, which has that order as it was.
- A trader can't place an order for lapsed tons that one of their open orders is already recorded as standing for, and no change to an order alters that record. That the button sends the right tons, that they did lapse, and which buttons are shown, are only tested.
- A notice of withdrawn orders lists only its owner's, and they left the market when it was made. Nobody can edit a notice, and only its owner can remove it.
- Only a manager changes a depot or the fee or closes the market, no depot is deleted, and each close is on a later date than the last. Where the day ends is only tested.

**Proved of orders** (src/orders.stet):
- A new order is saved with the depot, tons, limit and last day that its trader sent, and stands for the lapsed tons that they named, if any.
- After a change, the server's reply gives the order's terms as they're saved, and its tons traded so far are as they were. That the change saves what the trader asked for is only tested.
- When a manager's decision withdraws a trader's orders, all of their open ones go, and no others. The trader gets one notice of just those, if there were any. It's only tested that disabling them or changing their role does this, and that the notice gives the right reason.

**Proved of notices** (12; src/notices.stet): the list that a member is sent has all of their own notices, and nobody else's. The order of that list, and the details that it shows of each notice, are only tested.

**Proved of the chart** (site/src/chart_scale.stet): at most four markets get a date under them, and those are evenly spaced. Drawing them is only tested.

**Checked at run time,** on every change, which saves nothing if a check fails:
- All that's listed above as proved of every change to the saved data.
- That each unaccepted invitation's recorded sender is still a manager, and isn't disabled (17).
- That only a manager sets someone else's name, and that a depot isn't given a name that differs from another's only in spacing or case.
- At a close, that it takes the fee as it stands, the tons are equal, limits are kept, no grain is left that could have traded, each order gets its share, no expired order trades, and just the right tons are carried or put in a notice.
- That only a closed market has trades, and no order is in a market that hasn't opened. A new build checks this of the rows that it finds too, since the proof of a close starts from it. It doesn't check again the markets that an earlier build closed.

**Checked by the compiler:** orders, trades and notices can be opened in only four places. Those are a member's own rows, the manager's list of trades, the close and the rules. The server's other code can still learn an order's side and last day, which the manager's counts need. It can also learn who owns a row, how many there are, and that rows in two markets are one order's.

**Only tested:**
- That no reply gives away someone else's order, trade or notice (1, 2 and 12). src/secrecy.tests compares every route's replies in two worlds, for an open order, one that didn't trade, the limit of one that did, who was on the other side, what's in a notice, whether one was given or dismissed, an order's last day and tons left, whether two trades came from one order, and whether a pause stopped one. It doesn't compare how long they take. The price is the same in both worlds.
- That someone who is waiting to be let in is refused by every export but their own account's, that traders are refused by the manager's, and that someone who is disabled can no longer reach their records (src/access.tests).
- That an invitation records who sent it last, that a withdrawn one's link is dead, and that nobody else's is withdrawn (17; src/invitations.tests).
- That a withdrawn order never trades (13). It's proved that only an order that's in the market can trade. It isn't proved that a trader's own withdrawal takes the order out, or that nothing puts a withdrawn order back.
- Which dates are accepted as a last day, that the manager's counts leave out expired orders, that a change loses an order its place in line, and what a late refusal says still stands.
- Which fees are accepted, that a fee or a hauling cost is saved as the manager entered it, and that one manager's change to the fee doesn't overwrite another's unseen.
- That the sheet's lines are sent with their numbers, in place of their orders' ids.
- How a depot's name is tidied, and that a pair of look-alikes in older data can still be edited.
- That an offer is from a depot that exists and is taking offers, and that a trader has at most 20 orders.
- That figures keep their own depot and period on a slow or lost connection (19; src/prices.tests).
- That addresses and depots' names are whole, at eleven widths from 360 to 1,280 px (20; src/whole_names.tests). That's tried in Chromium alone, and another browser may cut a long name in a drop-down list until it's opened.
- Everything else on the page, and what happens in races, lost replies and crashes.

src/plain_market.tests plays drawn days on the real server, and compares every price, share, fee, amount, count, carried order and notice with a plain version. test/full_book.py closes a market of 2,000 very large orders on the built server, at the highest fee, checks what it carried, and withdraws another.

## Limits of the secrecy

- The manager's count of orders drops when a trader is disabled or given another role, so the manager learns how many orders that trader had, and that they got a notice.
- The manager's counts include carried orders and leave out expired ones. So the manager learns how many offers and bids each close carried, and how many expire each midnight. In a thin market that can show whose order stands, its last day, or that two trades came from it. The owner accepts this.
- Tied orders share by their tons left, and the odd ton goes by age. So the fills on a sheet can hint at how large a tied order is, and which has stood longer. The owner accepts this.
- The server's log has the id of each order that's changed or withdrawn, and an order keeps its id when it's carried. So whoever reads that log can follow an order across markets. The owner accepts this.
- That log also says which account placed, changed or withdrew an order, and when, even if the order never trades. It has no tons or limits.
- A published price can give away a limit, even that of an order that didn't trade. An order that's filled only in part has the price as its limit, after hauling and the fee, and the manager may be able to guess whose that is. With one farmer and one mill, each can work out the other's limit.

## The code

- src/auction/ has the auction, as pure functions. model.stet has the words that its claims use.
- src/state.stet, rows.stet and rules.stet have the saved data and its rules, and src/access.stet says who may see what. src/ledger.stet has the words for the claims about a saved market, and the files that end in _lemmas have steps of the proofs. src/carry_over.stet is the part of the close that carries orders. The other files in src/ export what the page calls, each with its tests beside it.
- site/ is the page, which starts in site/src/app.stet. share/ is for both sides, and anyone can read it.

The page uses Stet's look, data tables, dialogs, menus, toasts, tooltips, avatars and icons. It leaves out the combobox, since a plain select suits a few depots, and tabs, since the period and year buttons filter one view and don't switch panels. Withdrawing an order asks in an `AlertDialog` and not with `dialog.confirm`, whose question would vanish with the order's row at a close. The chart is drawn by hand, because this kit has no part for charts.

## Putting it online
Stet's pages are experimental, and `stet doc KNOWN.pages` lists their known bugs.

For a hosting service, run `stet release --verify --target x86_64-linux-gnu` and then `stet deploy docker`, which adds a Dockerfile and out/backup. Ship everything in out/, and give it these settings. `stet doc DEPLOY BACKUPS` has the rest.
- HOST=0.0.0.0 serves other machines, and PORT is 8080 by default. HOSTS lists the names that people call it by, separated by commas, such as notes.example.com or a router's nas.lan or nas.fritz.box. The server refuses any other, apart from an address or a local name such as localhost.
- STET_BEHIND_PROXY=https says that a proxy in front of it handles TLS. With no proxy, as on a local network, set it to `none`. Passwords and cookies then travel unencrypted.
- DATA is the folder that it saves in, which has to be on a disk that lasts. After the first start, set DATA_THERE=1, so that it won't start empty if that disk is missing. Back it up with `out/backup --from FOLDER --to NEW_FOLDER`, and never with cp.
- ADMIN_EMAIL and ADMIN_PASSWORD add a manager. Use an address that's yours, since its mail can reset the password. If no manager can sign in, a new address adds another.
- SMTP is the mail relay's HOST:PORT, and SMTP_LOGIN is user:password@HOST if it needs a login. MAIL_FROM is the sender's address, and SITE_URL is where a mail's links lead.
