// The state of the page on which the player chooses what to play.
import ./catalog { Group }
import ./deals

pub type Digit = Int where 0 <= it <= 9

const max_digits = 4

pub type Chooser {
  // The marked line, as an index of catalog.groups.
  pub readonly mark: Size,
  pub readonly typed: Text = "",
  // The last number wasn't a deal's, and nothing has been typed since.
  pub readonly was_refused: Bool = false,
}
  claim @mark < catalog.groups.size

pub type Choice = group(Group) | deal(deals.Number)

pub fn Chooser.new(playing: Group) -> Chooser {
  claim catalog.groups[result.mark] == playing and result.typed == ""

  Chooser { mark: catalog.groups.find(playing) else panic("every group has a line") }
}

pub fn Chooser.move_up(edit self) {
  if @mark > 0 { @mark -= 1 }
}

pub fn Chooser.move_down(edit self) {
  if @mark + 1 < catalog.groups.size { @mark += 1 }
}

pub fn Chooser.type_digit(edit self, digit: Digit) {
  if @typed.size < max_digits { @typed.add_int(digit) }
  @was_refused = false
}

pub fn Chooser.erase_digit(edit self) { _ = @typed.pop() }

// Returns none, and clears the number, if it isn't a deal's.
pub fn Chooser.submit(edit self) -> Choice? {
  if @typed.is_empty() { return :group(catalog.groups[@mark]) }
  number = @typed.to_int() else panic("only a few digits can be typed")
  if deals.Number.of(number) is some(deal) { return :deal(deal) }
  @typed = ""
  @was_refused = true
  none
}
