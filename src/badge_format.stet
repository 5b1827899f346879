// The text of the badge file, and the proofs that reading and adding to it lose nothing.
import json { Json }
import ./catalog { Challenge }
import ./deals
import ./puzzles
import ./round { Direction }

// Puzzles and deals are numbered as on the screen.
data Win { puzzle: Int, direction: Direction }
data DealWin { deal: Int, direction: Direction }
data Contents { wins: List<Win>, deal_wins: List<DealWin> = [] }

// Until a deal is won, a game from before there were deals can still read the file.
Contents is Json {
  is_saved = true
  omits_defaults = true
}

// The file lists a puzzle or a deal that this game doesn't have.
pub data NotInCatalog {}

fn parse(bytes: [u8]) -> Contents {
  contents = json.decode_saved<Contents>(bytes)
  if not contents.wins.all(win => 1 <= win.puzzle <= puzzles.twelve.size) { fail NotInCatalog {} }
  if not contents.deal_wins.all(win => 1 <= win.deal <= deals.count) { fail NotInCatalog {} }
  contents
}

pub fn badges_in(bytes: [u8]) -> Set<Challenge> {
  claim succeeds == any contents: Contents { reads_as(bytes, contents) }
  claim every contents: Contents {
    if reads_as(bytes, contents) {
      succeeds and every badge: Challenge { result.has(badge) == lists(contents, badge) }
    }
  }

  var badges = Set<Challenge>()
  Contents { wins, deal_wins } = parse(bytes)
  for at, win in wins {
    invariant every badge: Challenge { badges.has(badge) == lists_puzzle(wins[..at], badge) }

    badges.add(Challenge { index: win.puzzle - 1, direction: win.direction })
  }

  for at, win in deal_wins {
    invariant every badge: Challenge {
      badges.has(badge) == (lists_puzzle(wins, badge) or lists_deal(deal_wins[..at], badge))
    }

    badges.add(Challenge { index: catalog.index_of_deal(win.deal), direction: win.direction })
  }

  badges
}

pub fn with_badges(bytes: [u8]?, badges: [Challenge]) -> List<u8> {
  // What can't be understood is never replaced. Otherwise, what's written can be read back, and has
  // these badges, the earlier ones and no others.
  claim succeeds == any before: Contents { held(bytes, before) }
  claim every before: Contents {
    if held(bytes, before) {
      succeeds and any after: Contents {
        reads_as(result, after) and every other: Challenge {
          lists(after, other) == (badges.has(other) or lists(before, other))
        }
      }
    }
  }

  var contents = if bytes is some(saved) { parse(saved) } else { Contents { wins: [] } }
  spec earlier = contents
  for at, Challenge { index, direction } in badges {
    invariant is_known(contents)
    invariant every other: Challenge {
      lists(contents, other) == (badges[..at].has(other) or lists(earlier, other))
    }

    match catalog.deal_at(index) {
      some(deal) => contents.deal_wins.push_unique(DealWin { deal, direction })
      none => contents.wins.push_unique(Win { puzzle: index + 1, direction })
    }
  }

  json.encode(contents).into_bytes()
}

// The rest of this file defines the words that claims use.

spec fn reads_as(bytes: [u8], contents: Contents) -> Bool {
  is_utf8(json.unmarked(bytes))
    and json.means_as_saved(json.unmarked(bytes), contents)
    and is_known(contents)
}

spec fn is_known(contents: Contents) -> Bool {
  (every win in contents.wins { 1 <= win.puzzle <= puzzles.twelve.size })
    and every win in contents.deal_wins { 1 <= win.deal <= deals.count }
}

// A missing file has no wins.
spec fn held(bytes: [u8]?, contents: Contents) -> Bool {
  if bytes is some(saved) { return reads_as(saved, contents) }
  contents.wins.is_empty() and contents.deal_wins.is_empty()
}

spec fn lists(contents: Contents, badge: Challenge) -> Bool {
  lists_puzzle(contents.wins, badge) or lists_deal(contents.deal_wins, badge)
}

spec fn lists_puzzle(wins: [Win], badge: Challenge) -> Bool {
  any win in wins {
    win.puzzle == badge.index + 1 and win.direction == badge.direction
  }
}

spec fn lists_deal(wins: [DealWin], badge: Challenge) -> Bool {
  any win in wins {
    puzzles.twelve.size + win.deal == badge.index + 1 and win.direction == badge.direction
  }
}
