// The step from equal tons to equal money.
part of settlement

spec fn tons_total(listed: [Line], side: Side) -> Int {
  listed.sum(line => if line.side == side { line.tons } else { 0 })
}

// At one price, the money is out of balance by just the worth of the tons that are.
proof fn equal_tons_balance(listed: [Line], price: Int) {
  require every line in listed {
    line.amount.units + line.hauling.units + line.fee.units == price * line.tons
  }

  require every line in listed { line.side is :offer or (line.hauling == 0 and line.fee == 0) }
  claim total(listed, :bid)
      - total(listed, :offer)
      - listed.sum(line => line.hauling.units)
      - listed.sum(line => line.fee.units)
    == price * (tons_total(listed, :bid) - tons_total(listed, :offer))

  if listed.size > 0 { equal_tons_balance(listed[..listed.size - 1], price) }
}
