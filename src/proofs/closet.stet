// Each proof about a whole closet goes by induction: the rows below the eldest's are a closet too.
part of closet

// One row, after a coat has arrived in it.
spec fn with_coat(row: [Coat], coat: Coat) -> [Coat] {
  hook = hook_for(row, coat)
  if hook == row.size { row + [coat] } else { row.with_item_at(hook, coat) }
}

pub proof fn handing_down_keeps_tidy(rows: [[Coat]], coat: Coat) {
  require is_tidy(rows)
  claim is_tidy(handed_down(rows, coat))
  claim handed_down(rows, coat).size > 0
  claim handed_down(rows, coat)[0] == if rows.size == 0 { [coat] } else { with_coat(rows[0], coat) }

  if rows.size > 0 {
    hook = hook_for(rows[0], coat)
    if hook < rows[0].size {
      // A displaced coat never moves to the right, so it still hangs below a smaller one.
      prove if rows.size > 1 { hook_for(rows[1], rows[0][hook]) <= hook }
      handing_down_keeps_tidy(rows[1..], rows[0][hook])
    }
  }
}

proof fn the_family_is_large_enough(rows: [[Coat]]) {
  require is_tidy(rows)
  claim rows.size <= max_children
  claim if rows.size > 0 { rows[rows.size - 1][0] >= rows.size }

  if rows.size > 0 { the_family_is_large_enough(rows[..rows.size - 1]) }
}

// The hook in the eldest's row that a backward step takes a coat from.
spec fn returned_hook(rows: [[Coat]], child: Int) -> Int {
  if rows.size == 0 { return -1 }
  if child <= 0 { return rows[0].size - 1 }
  hook_for_return(rows[0], returned_coat(rows[1..], child - 1))
}

// The row has had a larger coat put on this hook, or has lost the hook from its end.
spec fn gave_up(before: [Coat], after: [Coat], hook: Int) -> Bool {
  0 <= hook < before.size
    and (after.size == before.size or after.size == hook == before.size - 1)
    and every i in 0..after.size {
      if i == hook { after[i] > before[i] } else { after[i] == before[i] }
    }
}

spec fn eldest_row(rows: [[Coat]]) -> [Coat] {
  if rows.size == 0 { [] } else { rows[0] }
}

proof fn taking_back_keeps_tidy(rows: [[Coat]], child: Int) {
  require is_tidy(rows), is_corner(rows, child)
  claim is_tidy(taken_back(rows, child))
  claim gave_up(rows[0], eldest_row(taken_back(rows, child)), returned_hook(rows, child))
  claim returned_coat(rows, child) == rows[0][returned_hook(rows, child)]

  if child > 0 { taking_back_keeps_tidy(rows[1..], child - 1) }
}

proof fn handing_down_adds_one_coat(rows: [[Coat]], coat: Coat, size: Coat) {
  claim stock(handed_down(rows, coat), size) == stock(rows, size) + Int(size == coat)

  if rows.size > 0 and hook_for(rows[0], coat) < rows[0].size {
    handing_down_adds_one_coat(rows[1..], rows[0][hook_for(rows[0], coat)], size)
  }
}

pub proof fn handing_down_is_undone(rows: [[Coat]], coat: Coat) {
  require is_tidy(rows)
  claim is_corner(handed_down(rows, coat), grown_row(rows, coat))
  claim returned_coat(handed_down(rows, coat), grown_row(rows, coat)) == coat
  claim taken_back(handed_down(rows, coat), grown_row(rows, coat)) == rows

  if rows.size > 0 and hook_for(rows[0], coat) < rows[0].size {
    hook = hook_for(rows[0], coat)
    handing_down_is_undone(rows[1..], rows[0][hook])

    // The coat that displaced it is the last smaller one, so it goes back to its own hook.
    prove hook_for_return(rows[0].with_item_at(hook, coat), rows[0][hook]) == hook
  }
}

pub proof fn each_elder_exchanges_a_coat(rows: [[Coat]], coat: Coat) {
  spec later = handed_down(rows, coat)
  claim later.size >= rows.size
  claim every elder in 0..grown_row(rows, coat) {
    later[elder].size == rows[elder].size and later[elder] != rows[elder]
  }

  if rows.size > 0 and hook_for(rows[0], coat) < rows[0].size {
    each_elder_exchanges_a_coat(rows[1..], rows[0][hook_for(rows[0], coat)])
  }
}

pub proof fn taking_back_is_undone(rows: [[Coat]], child: Int) {
  require is_tidy(rows), is_corner(rows, child)
  claim handed_down(taken_back(rows, child), returned_coat(rows, child)) == rows
  claim grown_row(taken_back(rows, child), returned_coat(rows, child)) == child

  if child > 0 { taking_back_is_undone(rows[1..], child - 1) }
}

pub proof fn orders_join(rows: [[Coat]], first: [Coat], second: [Coat]) {
  claim after_order(rows, first + second) == after_order(after_order(rows, first), second)

  if second.size > 0 { orders_join(rows, first, second[..second.size - 1]) }
}

pub proof fn an_order_adds_its_coats(rows: [[Coat]], order: [Coat]) {
  claim every size: Coat {
    stock(after_order(rows, order), size) == stock(rows, size) + order.count_of(size)
  } by {
    if order.last() is some(last) {
      handing_down_adds_one_coat(after_order(rows, order[..order.size - 1]), last, size)
    }
  }

  if order.size > 0 { an_order_adds_its_coats(rows, order[..order.size - 1]) }
}
