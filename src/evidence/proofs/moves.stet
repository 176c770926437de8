// Why the moves can't give a run of windows more than the other day launched near it.
part of moves

proof fn one_window(account: Account, calm: Calm, resource: Resource, window: Int) {
  claim in_calm(account, calm, resource, window, window + 1)
    == if calm.includes_by_looks(window) {
      requested(account.processes, resource, window)
    } else {
      0
    }
}

// No more left the window than was launched in it, and it has no more than what stayed or arrived.
spec fn is_accounted_for(
  other: OtherDay,
  moves: [Move],
  account: Account,
  calm: Calm,
  resource: Resource,
  window: Int,
) -> Bool {
  launched = in_calm(account, calm, resource, window + other.offset, window + other.offset + 1)
  stayed = launched - left(moves, resource, window, window + 1)
  stayed >= 0
    and amount_in(other.usual, resource, window)
      <= stayed + arrived(moves, resource, window, window + 1)
}

proof fn is_backed(
  other: OtherDay,
  moves: [Move],
  account: Account,
  calm: Calm,
  resource: Resource,
) {
  require every move in moves { -18 <= move.to - move.from <= 18 }
  require every window: Int {
    is_accounted_for(other, moves, account, calm, resource, window)
  }

  claim other.is_backed_by(account, calm, resource)

  prove every first: i32 {
    every end: i32 {
      if first < end {
        given(other.usual, resource, first, end)
          <= in_calm(account, calm, resource, first - 18 + other.offset, end + 18 + other.offset)
      }
    }
  } by {
    add_up(other, moves, account, calm, resource, first, end)
    add_up(other, moves, account, calm, resource, first - 18, first)
    add_up(other, moves, account, calm, resource, end, end + 18)
    came_from_near(moves, resource, first, end)
    join_launches(
      account,
      calm,
      resource,
      first - 18 + other.offset,
      first + other.offset,
      end + other.offset,
    )
    join_launches(
      account,
      calm,
      resource,
      first - 18 + other.offset,
      end + other.offset,
      end + 18 + other.offset,
    )
  }
}

proof fn add_up(
  other: OtherDay,
  moves: [Move],
  account: Account,
  calm: Calm,
  resource: Resource,
  first: Int,
  end: Int,
) {
  require every window: Int {
    is_accounted_for(other, moves, account, calm, resource, window)
  }

  require -(1 << 32) <= first <= end <= 1 << 32
  decreases end - first

  spec launched = in_calm(account, calm, resource, first + other.offset, end + other.offset)
  spec stayed = launched - left(moves, resource, first, end)
  claim stayed >= 0
  claim given(other.usual, resource, first, end) <= stayed + arrived(moves, resource, first, end)

  if first < end {
    add_up(other, moves, account, calm, resource, first, end - 1)
    join_moves(moves, resource, first, end - 1, end)
    join_launches(
      account,
      calm,
      resource,
      first + other.offset,
      end - 1 + other.offset,
      end + other.offset,
    )
  }
}

proof fn came_from_near(moves: [Move], resource: Resource, first: Int, end: Int) {
  require first <= end, every move in moves { -18 <= move.to - move.from <= 18 }
  claim arrived(moves, resource, first, end)
    <= left(moves, resource, first - 18, first)
      + left(moves, resource, first, end)
      + left(moves, resource, end, end + 18)
}

proof fn join_moves(moves: [Move], resource: Resource, first: Int, middle: Int, end: Int) {
  require first <= middle <= end
  claim left(moves, resource, first, end)
    == left(moves, resource, first, middle) + left(moves, resource, middle, end)
  claim arrived(moves, resource, first, end)
    == arrived(moves, resource, first, middle) + arrived(moves, resource, middle, end)
}

proof fn join_launches(
  account: Account,
  calm: Calm,
  resource: Resource,
  first: Int,
  middle: Int,
  end: Int,
) {
  require first <= middle <= end
  claim in_calm(account, calm, resource, first, end)
    == in_calm(account, calm, resource, first, middle)
      + in_calm(account, calm, resource, middle, end)
}
