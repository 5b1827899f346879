// The children's names.
import ./closet { Child }

// Each coat hangs below a smaller one and there are nine sizes, so nine children are enough.
const names: List<Text> = ["Ada", "Ben", "Cleo", "Dev", "Eli", "Fay", "Gus", "Hal", "Ivy"]

// No picture has more children than this. The others appear only if a coat reaches them.
pub const usual_size = 4

pub fn name(child: Child) -> Str { names[child] }

// The key that chooses this child.
pub fn initial(child: Child) -> Char { Char(names[child][0].lower_ascii()) }
