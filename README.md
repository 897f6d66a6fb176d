# Grain Call

Grain Call is a daily wheat market for a prairie cooperative. Farmers make sealed offers from their depots, naming the least that they'd keep for a ton. Mills make sealed bids at the rail terminal. Once a day the manager closes the market. The app adds hauling and the cooperative's fee to each offer, and finds the one price that trades the most grain. If no bid meets an offer, the day has no price. What doesn't trade lapses, unless its order has a later last day, in which case it's carried into the next market.

Members see the price, its history and their own trades, and nobody else's orders. The manager keeps the depots, sets the fee, lets people in, and gets a settlement sheet for each day. NOTES.md has the exact rules.

## Running it

Start the server from this folder:

    ADMIN_EMAIL=you@example.com ADMIN_PASSWORD=a-long-password stet run

It serves http://127.0.0.1:8080, and saves its data in data/. Those two settings add the first manager. Mail is printed in the terminal until you set up a relay. People can be invited, or can create an account and wait for a manager to let them in under People.

## A first day

1. Start the server as above, with no data yet, and sign in as you@example.com.
2. Under Depots, press "Add a depot" to add Biggar, with $5 hauling, and Rosetown, with $12.50. Press "Change the fee", and make it $2.
3. Under People, press "Invite someone" to invite Ann (ann@example.com) and Bo (bo@example.com) as farmers, and Max (max@example.com) as a mill. The terminal prints a link for each.
4. In a private window, open Ann's link, choose a password, and sign in with it. Press "Offer wheat", and offer 100 t from Biggar at $200. With hauling and the fee, that's $207.00 at the terminal.
5. Do the same as Bo, who offers 60 t from Rosetown at $200, which is $214.50 at the terminal. Then, as Max, press "Bid for wheat", and bid for 130 t at $225.
6. Back in the manager's window, Market says "In market 1: 2 offers and 1 bid". Press "Close the market", and then "Close it".

The price is $214.50, since at any less only Ann would sell. Her offer beats it, so she sells all 100 t. Bo's is just at it, so he sells the 30 t that Max still wants, and his other 30 t lapse. The manager is shown this settlement sheet:

| Trader | Trade | Quantity | Hauling | Fee | To pay or bill |
|-|-|-|-|-|-|
| Ann | Sold from Biggar | 100 t | $500.00 | $200.00 | $20,750.00 |
| Bo | Sold from Rosetown | 30 t | $375.00 | $60.00 | $6,000.00 |
| Max | Bought | 130 t | | | $27,885.00 |

Of Max's $27,885.00, the farmers get $26,750.00, hauling takes $875.00 and fees take $260.00. Market 2 is now taking orders, and can close tomorrow. src/first_day.tests plays this day.

## What's proved, and what's only tested

    stet prove              # proves the claims
    stet test --scripts     # needs Node 22.15 or later, Chromium and Python 3

The proofs take Stet's store and sign-in on trust, and go by the role that an account has. They say what's true when a request goes through, and not that it will. The numbers below are those of the rules in NOTES.md.

### Proved
- **Every close is fair** (5 to 8 and 14). No other price would trade more grain among the orders that haven't expired, and tons bought equal tons sold. Nobody trades more than they asked to, after their last day, or at worse than their limit after the hauling and the fee at the close. An order that beats the price is filled, and a tied one gets within a ton of its share.
- **Every close carries just the right tons** (15). The next market opens with the unfilled tons of each order that has a later last day, on the same terms, and with nothing else. If a paused depot stops them, their farmer gets one notice of them instead.
- **The money adds up** in a market that was closed in that way (9). The server's sheet has a line for each trade, with the right trader, tons, hauling, fee and amount. The mills pay what the farmers get, plus hauling and fees. A trader's outcomes for that market have just their own orders, with the same tons, fees and amounts.
- **Orders are their traders' own** (3, 11, 12 and 18). Apart from carrying, only farmers offer and only mills bid, each in their own name, and a new order is saved as it was sent. Nobody else changes an order, and nobody else but a manager can take one away. Its trader then gets a notice, which only they can list or dismiss. A trader can't place an order for lapsed tons that one of their open orders is recorded as standing for.
- **Only a manager runs the market** (4 and 10). Nobody else changes a depot or the fee, or closes a market. Each close is of the market and date that the manager confirmed, on a later date than the last. A closed market's orders, price, fee and trades never change.

The server also checks each change against the rules in src/rules.stet, and saves nothing if one is broken. Two of those are checked and tested, but not proved: an invitation's sender is still a manager (17), and a depot isn't given a name that looks like another's.

### Only tested
Take everything else as only tested. These are the parts that matter most:
- **Secrecy** (1, 2 and 12). The compiler lets just four functions open a saved order, trade or notice, but it's only tested that no reply gives one away. src/secrecy.tests compares the replies in two worlds that differ by one secret, though not how long they take.
- **Who gets in.** It's only tested that nobody but a manager gives a role, that someone who is waiting or disabled is refused, and that a withdrawn invitation's link is dead.
- **The choices in a close.** These are which of several equally good prices is taken, who gets an odd ton, and where the day ends.
- **Changing and withdrawing** (13 and 16). It's only tested that a change to an order, a depot or the fee saves what was typed, and that a withdrawn order leaves for good. The same goes for which decisions withdraw a trader's orders, and for an order's trades adding up over several markets.
- **What's accepted.** That includes last days, the limit of 20 orders, paused depots, and whether tons that are entered again did lapse.
- **The other figures, and the page** (19 and 20). Those include prices at the depots, an outcome's hauling and price per ton, the sheet's addresses and depots, and every total, download and button. The layout is tested in Chromium alone.
- **Races, lost replies and crashes.**

src/plain_market.tests plays drawn days on the real server, and compares them with a plain version of the market. test/full_book.py closes 2,000 very large orders on the built server.

## Known limits

- The close's question keeps the counts that it opened with, so it can say "nothing can trade" after a bid has come in.
- "How you did" shows only a trader's last market, so a standing order's earlier sale is found under Trades.
- The chart draws nothing for a depot that has only one price.
- Any manager can demote or disable another, which withdraws the unaccepted invitations that the other was the last to send. People who had already accepted stay, even as managers. So do invitations from before the app recorded their senders, unless they've been sent again since. So look through People afterward.

The secrecy has limits too:
- The manager's count of orders drops when a trader is disabled or given another role, so the manager learns how many orders that trader had, and that they got a notice.
- The manager's counts include carried orders and leave out expired ones. So the manager learns how many offers and bids each close carried, and how many expire each midnight. In a thin market that can show whose order stands, its last day, or that two trades came from it. The owner accepts this.
- Tied orders share by their tons left, and the odd ton goes by age. So the fills on a sheet can hint at how large a tied order is, and which has stood longer. The owner accepts this.
- The server's log has the id of each order that's changed or withdrawn, and an order keeps its id when it's carried. So whoever reads that log can follow an order across markets. The owner accepts this.
- That log also says which account placed, changed or withdrew an order, and when, even if the order never trades. It has no tons or limits.
- A published price can give away a limit, even that of an order that didn't trade. An order that's filled only in part has the price as its limit, after hauling and the fee, and the manager may be able to guess whose that is. With one farmer and one mill, each can work out the other's limit.

## The code

- src/ is the server. The files that src/routes.stet lists export what the page calls, and the tests are beside them. An export's file and name are its address, so changing either one changes its route.
- src/orders.stet places, changes and withdraws orders, with help from last_days.stet, late_orders.stet, leftovers.stet and usual_depot.stet. src/withdrawals.stet withdraws them for a manager's decision.
- src/closing.stet and carry_over.stet close a market, and src/auction/ has the auction, as pure functions.
- src/state.stet and rows.stet have the saved data. Run `stet accept` after you change their types. Its rules are in src/rules.stet and close_checks.stet, and src/access.stet says who may see what.
- src/ledger.stet and src/auction/model.stet have the words that the claims are written in, and the files that end in _lemmas have steps of the proofs.
- site/ is the page, which starts in site/src/app.stet. `stet run --watch` serves it at http://127.0.0.1:8081, and follows your edits.
- share/ is for both sides, and anyone can read it. share/charges.stet works out what's taken off a farmer's price.

The page uses Stet's look, data tables, dialogs, menus, toasts, tooltips, avatars and icons. It leaves out the combobox, since a plain select suits a few depots, and tabs, since the period and year buttons filter one view and don't switch panels. Withdrawing an order asks in an `AlertDialog` and not with `dialog.confirm`, whose question would vanish with the order's row at a close. The chart is drawn by hand, because this kit has no part for charts.

## Putting it online

Stet's pages are still experimental. For a hosting service, run `stet release --verify --target x86_64-linux-gnu` and then `stet deploy docker`, which adds a Dockerfile and out/backup. Ship everything in out/, and give it these settings. `stet doc DEPLOY BACKUPS` has the rest.
- HOST=0.0.0.0 serves other machines, and PORT is 8080 by default. HOSTS lists the names that people call it by, separated by commas, such as notes.example.com or a router's nas.lan or nas.fritz.box. The server refuses any other, apart from an address or a local name such as localhost.
- STET_BEHIND_PROXY=https says that a proxy in front of it handles TLS. With no proxy, as on a local network, set it to `none`. Passwords and cookies then travel unencrypted.
- DATA is the folder that it saves in, which has to be on a disk that lasts. After the first start, set DATA_THERE=1, so that it won't start empty if that disk is missing. Back it up with `out/backup --from FOLDER --to NEW_FOLDER`, and never with cp.
- ADMIN_EMAIL and ADMIN_PASSWORD add a manager. Use an address that's yours, since its mail can reset the password. If no manager can sign in, a new address adds another.
- SMTP is the mail relay's HOST:PORT, and SMTP_LOGIN is user:password@HOST if it needs a login. MAIL_FROM is the sender's address, and SITE_URL is where a mail's links lead.
