// The children's rows of coats, and how a coat passes down the family and back up again.
//
// Mathematicians know a closet as a Young tableau, and handing down as Schensted's row insertion.
part proofs/closet

// A coat is known by its size, which is also the key that hands it out.
pub type Coat = Int where 1 <= it <= 9

// A place in the family, counted from 0 for the eldest.
pub type Child = Size

// Each coat hangs below a smaller one and there are nine sizes, so nine children are enough.
pub const max_children = 9

// There's a row for each child who has any coats, with the eldest's first.
pub type Closet { pub readonly rows: List<List<Coat>> = [] }
  claim is_tidy(@rows)
  claim @rows.size <= max_children

// Returns the closet that results from handing out these coats in order.
pub fn Closet.of(coats: [Coat]) -> Closet {
  claim result.rows == after_order([], coats)

  var closet = Closet {}
  for coat in coats { _ = closet.hand_down(coat) }
  closet
}

// Gives a new coat to the eldest, and returns the child whose row ends up longer.
pub fn Closet.hand_down(edit self, coat: Coat) -> Child {
  claim @rows == handed_down(old @rows, coat)
  claim result == grown_row(old @rows, coat)

  // No coat is lost or made up.
  claim every size: Coat {
    stock(@rows, size) == stock(old @rows, size) + Int(size == coat)
  }

  // A backward step from that child restores the earlier closet, and returns this coat.
  claim is_corner(@rows, result)
  claim taken_back(@rows, result) == old @rows and returned_coat(@rows, result) == coat

  spec before = @rows
  proof handing_down_keeps_tidy(before, coat)
  proof the_family_is_large_enough(handed_down(before, coat))
  proof handing_down_is_undone(before, coat)
  prove every size: Coat {
    stock(handed_down(before, coat), size) == stock(before, size) + Int(size == coat)
  } by {
    handing_down_adds_one_coat(before, coat, size)
  }

  var arriving = coat
  for child in 0..@rows.size {
    invariant @rows.size == before.size
    invariant handed_down(before, coat) == @rows[..child] + handed_down(@rows[child..], arriving)
    invariant grown_row(before, coat) == child + grown_row(@rows[child..], arriving)

    column = @rows[child].find_where(hung => hung > arriving) else {
      @rows[child].push(arriving)
      return child
    }

    arriving = replace(edit @rows[child][column], arriving)
  }

  @rows.push([arriving])
  @rows.size - 1
}

// Returns whether this child's row could have been the last to grow. A row never outgrows the one
// above it, so it has to be longer than the one below.
pub fn Closet.can_take_back(self, child: Child) -> Bool {
  claim result == is_corner(@rows, child)

  child < @rows.size and (child == @rows.size - 1 or @rows[child].size > @rows[child + 1].size)
}

// Takes the last coat from this child's row and passes it back up the family. Returns the coat that
// the eldest gives up.
pub fn Closet.take_back(edit self, child: Child) -> Coat {
  require @can_take_back(child)
  claim never panics
  claim @rows == taken_back(old @rows, child)
  claim result == returned_coat(old @rows, child)

  // No coat is lost or made up.
  claim every size: Coat {
    stock(old @rows, size) == stock(@rows, size) + Int(size == result)
  }

  // Handing that coat out again restores the later closet.
  claim handed_down(@rows, result) == old @rows and grown_row(@rows, result) == child

  spec before = @rows
  proof taking_back_keeps_tidy(before, child)
  proof the_family_is_large_enough(taken_back(before, child))
  proof taking_back_is_undone(before, child)
  spec earlier = taken_back(before, child)
  spec coat = returned_coat(before, child)
  prove every size: Coat {
    stock(before, size) == stock(earlier, size) + Int(size == coat)
  } by {
    handing_down_adds_one_coat(earlier, coat, size)
  }

  var returning = @rows[child].pop() else panic("a row is never empty")
  if @rows[child].is_empty() { @rows.truncate(child) }

  for elder in reverse 0..child {
    invariant elder <= @rows.size and @rows[..elder] == before[..elder]
    invariant @rows[elder..] == taken_back(before[elder..], child - elder)
    invariant returning == returned_coat(before[elder..], child - elder)

    column = @rows[elder].find_last_where(hung => hung < returning)
      else panic("every coat hangs below a smaller one")
    returning = replace(edit @rows[elder][column], returning)
  }

  returning
}

// The hook that `handed_down` uses holds the smallest larger coat, and it's past the end of the row
// only if there's no larger coat.
pub proof fn displaces_the_smallest_larger_coat(closet: Closet, child: Child, coat: Coat) {
  require child < closet.rows.size

  spec row = closet.rows[child]
  spec hook = hook_for(row, coat)
  claim (hook == row.size) == every hung in row { hung <= coat }
  claim if hook < row.size {
    row[hook] > coat and every hung in row { hung <= coat or row[hook] <= hung }
  }
}

// The rest of this file defines the words that claims use.

pub spec fn in_size_order(row: [Coat]) -> Bool {
  every i in 0..row.size {
    every j in i..row.size { row[i] <= row[j] }
  }
}

// Each coat of the lower row hangs below a smaller one.
pub spec fn hangs_below(upper: [Coat], lower: [Coat]) -> Bool {
  lower.size <= upper.size and every i in 0..lower.size { upper[i] < lower[i] }
}

pub spec fn is_tidy(rows: [[Coat]]) -> Bool {
  (every i in 0..rows.size { rows[i].size > 0 and in_size_order(rows[i]) })
    and every i in 1..rows.size { hangs_below(rows[i - 1], rows[i]) }
}

pub spec fn is_corner(rows: [[Coat]], child: Int) -> Bool {
  0 <= child < rows.size and (child == rows.size - 1 or rows[child].size > rows[child + 1].size)
}

// How many coats of this size the family has.
pub spec fn stock(rows: [[Coat]], size: Coat) -> Int {
  if rows.size == 0 { 0 } else { rows[0].count_of(size) + stock(rows[1..], size) }
}

// Where an arriving coat hangs. It's the row's size if the coat joins the end.
pub spec fn hook_for(row: [Coat], coat: Coat) -> Int {
  claim 0 <= result <= row.size
  claim every i in 0..result { row[i] <= coat }
  claim result == row.size or row[result] > coat

  row.find_where(hung => hung > coat) else row.size
}

// Where a returning coat hangs. In a tidy closet there's always a smaller coat for it to displace.
pub spec fn hook_for_return(row: [Coat], coat: Coat) -> Int {
  claim -1 <= result < row.size
  claim every i in result + 1..row.size { row[i] >= coat }
  claim result == -1 or row[result] < coat

  row.find_last_where(hung => hung < coat) else -1
}

pub spec fn handed_down(rows: [[Coat]], coat: Coat) -> [[Coat]] {
  if rows.size == 0 { return [[coat]] }
  hook = hook_for(rows[0], coat)
  if hook == rows[0].size { return [rows[0] + [coat]] + rows[1..] }
  [rows[0].with_item_at(hook, coat)] + handed_down(rows[1..], rows[0][hook])
}

// The rows after each of these coats has been handed down in turn.
pub spec fn after_order(rows: [[Coat]], order: [Coat]) -> [[Coat]] {
  last = order.last() else return rows
  handed_down(after_order(rows, order[..order.size - 1]), last)
}

pub spec fn grown_row(rows: [[Coat]], coat: Coat) -> Int {
  claim 0 <= result <= rows.size

  if rows.size == 0 { return 0 }
  hook = hook_for(rows[0], coat)
  if hook == rows[0].size { 0 } else { 1 + grown_row(rows[1..], rows[0][hook]) }
}

// This and `taken_back` only mean something for a corner of a tidy closet.
pub spec fn returned_coat(rows: [[Coat]], child: Int) -> Coat {
  if rows.size == 0 or rows[0].size == 0 { return 1 }
  if child <= 0 { return rows[0][rows[0].size - 1] }
  hook = hook_for_return(rows[0], returned_coat(rows[1..], child - 1))
  if hook < 0 { 1 } else { rows[0][hook] }
}

pub spec fn taken_back(rows: [[Coat]], child: Int) -> [[Coat]] {
  if rows.size == 0 or rows[0].size == 0 { return rows }
  if child <= 0 {
    return if rows[0].size == 1 { [] } else { [rows[0][..rows[0].size - 1]] + rows[1..] }
  }

  coat = returned_coat(rows[1..], child - 1)
  hook = hook_for_return(rows[0], coat)
  if hook < 0 { return rows }
  [rows[0].with_item_at(hook, coat)] + taken_back(rows[1..], child - 1)
}
