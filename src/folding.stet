// Whose words show where, for each order in which the sisters' flaps can be folded.

pub type Sister = eldest | middle | youngest

// Each dispute is between two sisters, who both patch its detail. The third has a window there.
pub table Dispute | elder: Sister | younger: Sister {
  opening         | :eldest       | :middle
  turning         | :middle       | :youngest
  closing         | :eldest       | :youngest
}

// The kinds of place on the card. `linking` words lie between the details, and are the same on
// every arm. `agreed` is the one thing that all three remember.
pub type Spot = linking | detail(Dispute) | agreed

pub type Voice = story | sister(Sister)

// The sister who is folded last lies on top.
pub data Order { first: Sister, second: Sister, last: Sister }
  where first != second and second != last and first != last

pub const orders: [Order; 6] = [
  Order { first: :eldest, second: :middle, last: :youngest },
  Order { first: :eldest, second: :youngest, last: :middle },
  Order { first: :middle, second: :eldest, last: :youngest },
  Order { first: :middle, second: :youngest, last: :eldest },
  Order { first: :youngest, second: :eldest, last: :middle },
  Order { first: :youngest, second: :middle, last: :eldest },
]

claim every order: Order { orders.has(order) }

pub fn Sister.has_window(self, spot: Spot) -> Bool {
  match spot {
    :linking => false
    :detail(dispute) => self != dispute.elder and self != dispute.younger
    :agreed => true
  }
}

// Looks down through the folded flaps, as far as the first that has no window at this spot.
pub fn Order.voice_at(self, spot: Spot) -> Voice {
  // One window passes through all three flaps, and no other does.
  claim (result is :story) == (spot is :agreed)

  if not @last.has_window(spot) { return :sister(@last) }
  if not @second.has_window(spot) { return :sister(@second) }
  if not @first.has_window(spot) { return :sister(@first) }
  :story
}

pub proof fn each_pair_patches_one_detail_in_common(one: Sister, other: Sister) {
  require one != other

  claim Dispute.all.count(dispute => {
    not one.has_window(:detail(dispute)) and not other.has_window(:detail(dispute))
  }) == 1
}

test "the top flap's window shows the sister under her" {
  order = Order { first: :middle, second: :eldest, last: :youngest }
  expect order.voice_at(:detail(:opening)) == :sister(:eldest)
  expect order.voice_at(:detail(:turning)) == :sister(:youngest)
  expect order.voice_at(:detail(:closing)) == :sister(:youngest)
  expect order.voice_at(:linking) == :sister(:youngest)
  expect order.voice_at(:agreed) == :story
}

test "no two orders have the same winners" {
  winners = orders.map(order => Dispute.all.map(dispute => order.voice_at(:detail(dispute))))
  expect Set.of(winners).size == 6
}
