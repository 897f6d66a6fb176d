import test_tabs { BrowserTab, css }
import server/scenarios
import ./account { signed_in }
import ./co_op { bid, close_today, downloaded_rows, offer, table_rows }
import ./depots { add_depot }
import ./main { play }
import ./people { invited }
import ./trades { a_tied_day }
import ./widths { at_every_width }

with scenarios, test_tabs

test "the manager sees whom to pay, whom to bill and what to haul" {
  play(() => {
    office = a_tied_day().manager.open_tab("/prices/1")
    expect office.texts(css("#settlement-stats dd"))
      == ["$30,800.00", "for 140 t", "$29,597.50", "for 140 t", "$1,202.50", "$0.00"]
    expect table_rows(office, "#purchases") == ["max | max@example.com | 140 t | $30,800.00"]
    expect office.texts(css("#sales tbody tr")) == [
      "Biggar 2 73 t $365.00 $0.00 $15,695.00",
      "bo bo@example.com 40 t $200.00 $0.00 $8,600.00",
      "bo bo@example.com 33 t $165.00 $0.00 $7,095.00",
      "Rosetown 1 67 t $837.50 $0.00 $13,902.50",
      "ann ann@example.com 67 t $837.50 $0.00 $13,902.50",
    ]

    office.click("Download")
    expect downloaded_rows(office)[1..] == [
      "max,max@example.com,Bought,,140,0.00,0.00,30800.00",
      "bo,bo@example.com,Sold,Biggar,40,200.00,0.00,8600.00",
      "bo,bo@example.com,Sold,Biggar,33,165.00,0.00,7095.00",
      "ann,ann@example.com,Sold,Rosetown,67,837.50,0.00,13902.50",
    ]
  })
}

test "a name that looks like a formula is shown as it was typed, and can't run in the download" {
  play(() => {
    manager = signed_in("manager")
    _ = invited("ann", full_name: "=1+1").0.send(offer(add_depot(manager, "Biggar", 5), 10, 200))
    _ = invited("max", :mill).0.send(bid(10, 215))
    manager.send(close_today(1))
    office = manager.open_tab("/prices/1")
    expect office.texts(css("#sales tbody tr"))[1]
      == "=1+1 ann@example.com 10 t $50.00 $0.00 $2,050.00"
    office.click("Download")
    expect downloaded_rows(office)[2] == "'=1+1,ann@example.com,Sold,Biggar,10,50.00,0.00,2050.00"
  })
}

test "a trader can't see the settlement" {
  play(() => {
    day = a_tied_day()
    for trader in [day.ann, day.max] {
      expect trader.open_tab("/prices/1").count(css("#settlement-stats")) == 0
      expect trader.send(Server.settlement.lines(1)) fails e and e.kind is :forbidden
    }
  })
}

test "neither a line's id nor its place on the sheet comes from its order's id" {
  play(() => {
    manager = signed_in("manager")
    biggar = add_depot(manager, "Biggar", 5)
    for name in ["e", "d", "c", "b", "a"] {
      _ = invited(name, full_name: "Ann Lee").0.send(offer(biggar, 10, 200))
    }

    _ = invited("max", :mill).0.send(bid(50, 225))
    manager.send(close_today(1))
    expect manager.send(Server.settlement.lines(1)).map(it => "{it.id} {it.email.cut('@').0}")
      == ["1 max", "2 a", "3 b", "4 c", "5 d", "6 e"]
  })
}

// The sheet of a day on which two farmers named Ann Lee sell 10 t and 30 t to one mill. The
// parameters begin their addresses.
fn namesakes_sheet(first: Str, second: Str, mill: Str) -> BrowserTab {
  manager = signed_in("manager")
  biggar = add_depot(manager, "Biggar", 5)
  _ = invited(first, full_name: "Ann Lee").0.send(offer(biggar, 10, 200))
  _ = invited(second, full_name: "Ann Lee").0.send(offer(biggar, 30, 200))
  _ = invited(mill, :mill, full_name: "Max").0.send(bid(40, 225))
  manager.send(close_today(1))
  manager.open_tab("/prices/1")
}

test "on a phone, the sheet tells apart two farmers of one name" {
  play(() => {
    office = namesakes_sheet("ann", "lee", "max")
    office.resize(390, 800)
    expect office.texts(css("#sales tbody tr"))[1..] == [
      "Ann Lee lee@example.com 30 t $150.00 $0.00 $6,300.00",
      "Ann Lee ann@example.com 10 t $50.00 $0.00 $2,100.00",
    ]
    expect office.texts(css("#purchases tbody tr")) == ["Max max@example.com 40 t $8,600.00"]
    expect not office.overflows_horizontally(css("html"))
  })
}

// A long address may differ from another only at its end, so none may be cut short.
test "at any width, each line has its whole address and its amount on the screen" {
  set_time_limit(2m)
  start = each("", "ann.lee.and.daughters.of.the.north.battleford.grain.growers.")
  play(() => {
    office = namesakes_sheet("{start}a", "{start}b", "{start}c")
    at_every_width(office, width => {
      for (name, amount) in [("a", "$2,100.00"), ("b", "$6,300.00"), ("c", "$8,600.00")] {
        for text in ["{start}{name}@example.com", "{amount}"] {
          cell = css("td", text: text)
          expect office.is_visible(cell) and not office.overflows_horizontally(cell)
          box = office.bounding_box(cell)
          expect box.x >= 0.0 and box.x + box.width <= F64(width)
        }
      }

      expect not office.overflows_horizontally(css("html, #sales, #purchases"))
    })
  })
}

// How much further in than the farmers each depot's name is.
fn depot_indents(office: BrowserTab) -> List<F64> {
  farmer = office.bounding_box(css("#sales td", text: "ann"))
  ["Biggar", "Rosetown"].map(depot => {
    office.bounding_box(css("#sales button span", text: depot)).x - farmer.x
  })
}

test "a depot's name lines up with the farmers under it" {
  play(() => {
    expect depot_indents(a_tied_day().manager.open_tab("/prices/1")) == [0.0, 0.0]
  })
}

test "a depot's name stays in line at any width, whether or not it's folded" {
  set_time_limit(2m)
  play(() => {
    office = a_tied_day().manager.open_tab("/prices/1")
    at_every_width(office, _ => {
      for is_open in ["true", "false"] {
        biggar = css("#sales button", showing: "Biggar")
        expect office.attribute(biggar, "aria-expanded") == is_open
        expect depot_indents(office) == [0.0, 0.0]
        office.click(biggar)
      }
    })
  })
}
