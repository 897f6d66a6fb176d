// From 360 px up, every address and depot's name can be read whole, on a page that fits its screen.
import test_tabs { BrowserTab, css }
import server/scenarios { TestClient }
import ./account { joined, signed_in }
import ./co_op { bid, close_today, march, offer, order_as, table_rows }
import ./depots { add_depot, change_depot }
import ./fees { set_fee }
import ./main { play }
import ./people { invited, send_invitation }
import ./roles { Role }
import ./widths { at_every_width }

with scenarios, test_tabs

const narrowest = 360

// The text is shown, and nothing that it's in cuts it off, lets it spill or has to be scrolled. A
// table's rows reach into the page's margin by design, so the box that scrolls them answers for
// them.
fn shows_whole(tab: BrowserTab, text: Str) -> Bool {
  holders = css("html, :has(> table), body :not(option, tr, :has(tr))", showing: text)
  tab.is_visible(holders) and not tab.overflows_horizontally(holders)
}

fn expect_whole(tab: BrowserTab, texts: [Text]) {
  at_every_width(tab, from: narrowest, _ => {
    for text in texts { expect shows_whole(tab, text) }
  })
}

fn are_on_screen(tab: BrowserTab, target: Str, width: Int) -> Bool {
  tab.bounding_boxes(target).all(box => box.x >= 0.0 and box.x + box.width <= F64(width))
}

// ## Addresses

test "a manager can tell a mill from a stranger by their addresses, before and after letting them in" {
  set_time_limit(2m)
  mill = "grain.purchasing@prairieflourmills.example.com"
  addresses: List<Text> = [mill, "{mill}.evil.example"]
  play(() => {
    for email in addresses { _ = joined(email, full_name: "Prairie Flour Mills") }
    office = signed_in("manager").open_tab("/people")
    for are_waiting in [true, false] {
      at_every_width(office, from: narrowest, width => {
        for email in addresses { expect shows_whole(office, email) }
        expect are_on_screen(office, css("main :is(li, td) button"), width)
      })

      if are_waiting {
        for email in addresses { office.click("Let {email} in as a mill") }
      }
    }

    expect not office.is_visible("Waiting to be let in")
  })
}

// An address may have 254 characters, and a person's name 100.
test "the longest addresses are whole wherever they're shown, beside the longest names" {
  set_time_limit(5m)
  label = "w".repeat(60)
  [farmer, mill, invitee, newcomer] = ["f", "m", "i", "n"].map(
    letter => "{letter.repeat(63)}@{label}.{label}.{label}.example"
  ) else never
  name = each("W".repeat(100), "Ann Lee and Daughters of the North Battleford Grain Growers", "Al")
  play(() => {
    manager = signed_in("manager")
    biggar = add_depot(manager, "Biggar", 5)
    for (email, role) in [(farmer, Role.farmer), (mill, Role.mill)] {
      _ = invited(email, role, full_name: name).0.send(order_as(role, biggar))
    }

    manager.send(close_today(1))
    _ = send_invitation(manager, invitee, :manager, full_name: name)
    _ = joined(newcomer, full_name: name)
    office = manager.open_tab("/prices/1")
    expect_whole(office, [farmer, mill])
    office.visit("/people")
    expect_whole(office, [farmer, mill, invitee, newcomer])
    for step in ["Change {mill}", "Disable account"] { office.click(step) }
    expect_whole(office, ["Disable {name}?"])
  })
}

// ## Depots

test "at any width, a closed market shows each depot's whole name beside its price" {
  set_time_limit(2m)
  names: List<Text> = [
    "North Battleford East",
    "North Battleford West",
    "Saskatoon Northwest Elevator Siding No 2",
  ]
  play(() => {
    (manager, (ann, _), (max, _)) = (signed_in("manager"), invited("ann"), invited("max", :mill))
    set_fee(manager, 2)
    east = add_depot(manager, names[0], 11)
    _ = add_depot(manager, names[1], 14)
    _ = add_depot(manager, names[2], 20)
    _ = ann.send(offer(east, 100, 200))
    _ = max.send(bid(150, 225))
    manager.send(close_today(1))
    tab = ann.open_tab("/prices/1")
    at_every_width(tab, from: narrowest, _ => {
      expect table_rows(tab, "#depot-prices") == [
        "North Battleford East | $11.00 | $212.00",
        "North Battleford West | $14.00 | $209.00",
        "Saskatoon Northwest Elevator Siding No 2 | $20.00 | $203.00",
      ]
      for text in names + ["$212.00", "$209.00", "$203.00"] { expect shows_whole(tab, text) }
    })
  })
}

// A depot's name may have 40 characters, with or without a place to break it.
fn longest_name() -> Text {
  each("W".repeat(40), Text("Saskatoon Northwest Elevator Siding No 2"))
}

// Ann has a trade from this depot, a notice that its pause stopped the rest, and an open offer.
// Returns the manager, Ann and the depot's id.
fn busy_depot(name: Str) -> (TestClient, TestClient, Text) {
  (manager, (max, _)) = (signed_in("manager"), invited("max", :mill))
  (ann, _) =
    invited("ann", full_name: "Ann Lee and Daughters of the North Battleford Grain Growers")
  id = add_depot(manager, name, 20)
  set_fee(manager, 2)
  _ = ann.send(offer(id, 1_500, 200, until: march(5)))
  _ = max.send(bid(1_000, 225))
  change_depot(manager, id, depot => depot.is_taking_offers = false)
  manager.send(close_today(1))
  change_depot(manager, id, depot => depot.is_taking_offers = true)
  _ = ann.send(offer(id, 1_200, 200, market: 2, until: march(25)))
  (manager, ann, id)
}

test "the longest depot's name is whole on every screen that shows it" {
  set_time_limit(5m)
  name = longest_name()
  play(() => {
    (manager, ann, id) = busy_depot(name)
    (tab, office) = (ann.open_tab("/"), manager.open_tab("/"))
    for address in ["/", "/prices?depot={id}", "/prices/1", "/trades", "/depots"] {
      tab.visit(address)
      expect_whole(tab, [name])
    }

    for address in ["/prices/1", "/depots"] {
      office.visit(address)
      expect_whole(office, [name])
    }

    office.click("Edit {name}")
    expect_whole(office, [name])
  })
}

// A select cuts off its choice with no sign that a test can see, so this goes by its height.
test "on a phone, the longest depot's name is whole where it's chosen, and where it's refused" {
  set_time_limit(2m)
  name = longest_name()
  play(() => {
    (manager, ann, id) = busy_depot(name)
    tab = ann.open_tab("/prices")
    tab.resize(360, 2000)
    one_line = tab.bounding_box("Compare with a depot").height
    tab.type("Compare with a depot", "Also at {name}")
    expect tab.bounding_box("Compare with a depot").height > one_line * 1.3

    for step in ["Market", "Offer 500 t again"] { tab.click(step) }
    expect tab.bounding_box(css("dialog select")).height > one_line * 1.3
    change_depot(manager, id, depot => depot.is_taking_offers = false)
    tab.click("Place offer")
    expect shows_whole(tab, "{name} isn't taking offers just now.")
  })
}
