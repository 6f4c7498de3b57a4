// Something that keeps a letter a draft, and where in the form it is.
import ./form { Field, Section }

// `at` is the line's position in its section.
pub type Spot = field(Field) | line(section: Section, at: Size) | note(section: Section, at: Size)

pub data Problem { spot: Spot, message: Text, fixes: List<Text> = [] }
