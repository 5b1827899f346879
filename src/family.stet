// The children's names.
import ./closet { Child, max_children }

const names: List<Text> = ["Ada", "Ben", "Cleo", "Dev", "Eli", "Fay", "Gus", "Hal", "Ivy"]

// No picture has more children than this. The others appear only if a coat reaches them.
pub const usual_size = 4

pub fn name(child: Child) -> Str {
  require child < max_children

  names[child]
}

// The key that chooses this child.
pub fn initial(child: Child) -> Char {
  require child < max_children

  Char(names[child][0].lower_ascii())
}
