import server/scenarios { anonymous, kill, start, wait }
import ./co_op { CoOp, bid, offer, open_orders }
import ./main { play }
import ./orders { resize }

with scenarios

test "only a manager can close the market, or learn how many orders are in" {
  play(() => {
    CoOp { manager, ann, max, .. } = CoOp()
    for other in [ann, max] {
      expect other.send(Server.closing.close(1)) fails e and e.kind is :forbidden
      expect other.send(Server.closing.desk()) fails e and e.kind is :forbidden
    }

    expect anonymous().send(Server.closing.close(1)) fails e and e.kind is :signed_out
    expect manager.send(Server.closing.desk()).market == 1
  })
}

test "after the close no order can be placed, changed or withdrawn, even after a restart" {
  play(() => {
    CoOp { manager, ann, max, biggar, .. } = CoOp()
    _ = ann.send(offer(biggar, 10, 200))
    order = open_orders(ann)[0]
    manager.send(Server.closing.close(1))
    kill()
    start([])

    refusal = "Market 1 has closed, so its orders can't be added to or changed."
    expect max.send(bid(10, 220)) fails e and e.message == refusal
    expect ann.send(resize(order, 5)) fails e and e.message == refusal
    expect ann.send(Server.orders.withdraw(calls.Seen.of(order))) fails e and e.message == refusal
    expect ann.send(resize(orders.OwnOrder { ..order, market: 2 }, 5)) fails e
      and e.kind is :not_found
    expect open_orders(ann).is_empty()
    _ = max.send(bid(10, 220, market: 2))
  })
}

// A scene starts at 3 in the morning in Saskatchewan, which is 9 in UTC.
test "the market closes once a day, and the day ends at midnight on the prairie" {
  play(() => {
    manager = CoOp().manager
    manager.send(Server.closing.close(1))
    wait(20h + 50m)
    expect manager.send(Server.closing.close(2)) fails e
      and e.message.contains("already closed today")
    wait(10m)
    expect manager.send(Server.closing.close(1)) fails e
      and e.message == "Market 1 has already been closed."
    expect manager.send(Server.closing.close(3)) fails e
      and e.message == "That market hasn't opened yet."
    manager.send(Server.closing.close(2))
  })
}
