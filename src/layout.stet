// The shape of a record. Items follow each other without gaps, so their sizes give their offsets.
import ./picture { Picture }
import ./records { Length }

pub data Item { name: Text, size: Length, shape: Shape }

pub type Shape = field(Field) | filler | group(List<Item>) | repeat(Repeat)

// `notation` is the picture as a COBOL programmer would write it.
pub data Field { picture: Picture, notation: Text }

pub data Repeat { element: Box<Item>, max: Length }

// A value of a type field. Text has no trailing spaces.
pub type Code = text(Text) | number(Int)
