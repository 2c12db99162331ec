import ./folding

fn main() {
  for order in folding.orders {
    winners = folding.Dispute.all.map(dispute => order.voice_at(:detail(dispute)))
    Console.print("{order.first}, {order.second}, {order.last}: {winners}")
  }
}
