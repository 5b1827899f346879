// The children's rows of coats, and how a coat passes down the family and back up again.
//
// Mathematicians know a closet as a Young tableau, and handing down as Schensted's row insertion.

// A coat is known by its size, which is also the key that hands it out.
pub type Coat = Int where 1 <= it <= 9

// A place in the family, counted from 0 for the eldest.
pub type Child = Size

// There's a row for each child who has any coats, with the eldest's first.
pub type Closet { pub readonly rows: List<List<Coat>> = [] }

// Returns the closet that results from handing out these coats in order.
pub fn Closet.of(coats: [Coat]) -> Closet {
  var closet = Closet {}
  for coat in coats { _ = closet.hand_down(coat) }
  closet
}

// Gives a new coat to the eldest, and returns the child whose row ends up longer.
pub fn Closet.hand_down(edit self, coat: Coat) -> Child {
  var arriving = coat
  for child in 0..@rows.size {
    column = @rows[child].find_where(hung => hung > arriving) else {
      @rows[child].push(arriving)
      return child
    }

    arriving = replace(edit @rows[child][column], arriving)
  }

  @rows.push([arriving])
  @rows.size - 1
}

// Returns whether this child's row could have been the last to grow. A row never outgrows the one
// above it, so it has to be longer than the one below.
pub fn Closet.can_take_back(self, child: Child) -> Bool {
  child < @rows.size and (child == @rows.size - 1 or @rows[child].size > @rows[child + 1].size)
}

// Takes the last coat from this child's row and passes it back up the family. Returns the coat that
// the eldest gives up.
pub fn Closet.take_back(edit self, child: Child) -> Coat {
  require @can_take_back(child)

  var returning = @rows[child].pop() else panic("a row is never empty")
  if @rows[child].is_empty() { @rows.truncate(child) }

  for elder in reverse 0..child {
    column = @rows[elder].find_last_where(hung => hung < returning)
      else panic("every coat hangs below a smaller one")
    returning = replace(edit @rows[elder][column], returning)
  }

  returning
}
