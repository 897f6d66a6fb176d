import test_tabs { BrowserTab, css }
import server/scenarios { TestClient, kill, start }
import ./account { signed_in }
import ./co_op { CoOp, offer }
import ./main { play }
import ./people { disable_and_enable }

with scenarios, test_tabs

// The sentence and the orders of each notice on a market page, from the top.
fn notices_on(tab: BrowserTab) -> List<Text> { tab.texts(css(".notice p, .notice li")) }

test "a farmer who was disabled is told of her offers until she dismisses the notice" {
  play(() => {
    co_op = CoOp()
    _ = co_op.ann.send(offer(co_op.biggar, 10, 200))
    scenarios.wait(1s)
    _ = co_op.ann.send(offer(co_op.rosetown, 30, 190))
    disable_and_enable(co_op.manager, "ann")

    told: List<Text> = [
      "Your orders were withdrawn from market 1 on Mar 1, 2027, because your account was disabled.",
      "Offer of 10 t from Biggar at $200.00 a ton",
      "Offer of 30 t from Rosetown at $190.00 a ton",
    ]
    tab = signed_in("ann").open_tab("/")
    expect tab.is_visible("You have no offers in this market yet.")
    expect notices_on(tab) == told

    co_op.close_day()
    kill()
    start([])
    tab.reload()
    expect tab.is_visible("Market 2 is open") and notices_on(tab) == told

    tab.click(css(".notice button"))
    expect notices_on(tab).is_empty()
    later = signed_in("ann").open_tab("/")
    expect later.is_visible("Market 2 is open") and notices_on(later).is_empty()
  })
}
