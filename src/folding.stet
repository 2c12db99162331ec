// Whose words show where, for each order in which the sisters' flaps can be folded.

pub type Sister = eldest | middle | youngest

// The three memories, by their places in the story.
pub type Dispute = opening | turning | closing

// These are in order of rank.
pub table Pair | elder: Sister | younger: Sister {
  older_two    | :eldest       | :middle
  younger_two  | :middle       | :youngest
  outer_two    | :eldest       | :youngest
}

pub fn Pair.has(self, sister: Sister) -> Bool { sister == @elder or sister == @younger }

pub fn Pair.other(self, sister: Sister) -> Sister {
  require @has(sister)

  if sister == @elder { @younger } else { @elder }
}

// Each dispute is between two sisters, who both patch its detail. The third has a window there.
pub data Pairing { opening: Pair, turning: Pair, closing: Pair }
  where opening != turning and turning != closing and opening != closing

pub fn Pairing.pair(self, dispute: Dispute) -> Pair {
  match dispute {
    :opening => @opening
    :turning => @turning
    :closing => @closing
  }
}

// These are ranked by the first memory's pair, and then by the second's.
pub const pairings: [Pairing; 6] = [
  Pairing { opening: :older_two, turning: :younger_two, closing: :outer_two },
  Pairing { opening: :older_two, turning: :outer_two, closing: :younger_two },
  Pairing { opening: :younger_two, turning: :older_two, closing: :outer_two },
  Pairing { opening: :younger_two, turning: :outer_two, closing: :older_two },
  Pairing { opening: :outer_two, turning: :older_two, closing: :younger_two },
  Pairing { opening: :outer_two, turning: :younger_two, closing: :older_two },
]

claim every pairing: Pairing { pairings.has(pairing) }

// The kinds of place on the card. `linking` words lie between the details, and are the same on
// every arm. `agreed` is the one thing that all three remember.
pub type Spot = linking | detail(Dispute) | agreed

pub type Voice = story | sister(Sister)

// The sister who is folded last lies on top.
pub data Order { first: Sister, second: Sister, last: Sister }
  where first != second and second != last and first != last

pub const orders: [Order; 6] = [
  Order { first: :eldest, second: :middle, last: :youngest },
  Order { first: :eldest, second: :youngest, last: :middle },
  Order { first: :middle, second: :eldest, last: :youngest },
  Order { first: :middle, second: :youngest, last: :eldest },
  Order { first: :youngest, second: :eldest, last: :middle },
  Order { first: :youngest, second: :middle, last: :eldest },
]

claim every order: Order { orders.has(order) }

pub fn Sister.has_window(self, spot: Spot, pairing: Pairing) -> Bool {
  match spot {
    :linking => false
    :detail(dispute) => not pairing.pair(dispute).has(self)
    :agreed => true
  }
}

// Looks down through the folded flaps, as far as the first that has no window at this spot.
pub fn Order.voice_at(self, spot: Spot, pairing: Pairing) -> Voice {
  // One window passes through all three flaps, and no other does.
  claim (result is :story) == (spot is :agreed)

  if not @last.has_window(spot, pairing) { return :sister(@last) }
  if not @second.has_window(spot, pairing) { return :sister(@second) }
  if not @first.has_window(spot, pairing) { return :sister(@first) }
  :story
}

pub proof fn each_pair_patches_one_detail_in_common(one: Sister, other: Sister, pairing: Pairing) {
  require one != other

  claim Dispute.all.count(dispute => {
    not one.has_window(:detail(dispute), pairing)
      and not other.has_window(:detail(dispute), pairing)
  }) == 1
}

test "the top flap's window shows the sister under her" {
  order = Order { first: :middle, second: :eldest, last: :youngest }
  pairing = Pairing { opening: :older_two, turning: :younger_two, closing: :outer_two }
  expect order.voice_at(:detail(:opening), pairing) == :sister(:eldest)
  expect order.voice_at(:detail(:turning), pairing) == :sister(:youngest)
  expect order.voice_at(:detail(:closing), pairing) == :sister(:youngest)
  expect order.voice_at(:linking, pairing) == :sister(:youngest)
  expect order.voice_at(:agreed, pairing) == :story
}

test "a sister's window is at the memory that the other two dispute" {
  pairing = Pairing { opening: :outer_two, turning: :older_two, closing: :younger_two }
  windows = Sister.all.map(sister => {
    Dispute.all.filter(dispute => sister.has_window(:detail(dispute), pairing))
  })

  expect windows == [[:closing], [:opening], [:turning]]
}

test "no two orders have the same winners" {
  pairing = each(pairings)
  winners =
    orders.map(order => Dispute.all.map(dispute => order.voice_at(:detail(dispute), pairing)))
  expect Set.of(winners).size == 6
}
