// The shape of a record. Items follow each other without gaps, so their sizes give their offsets.
import ./picture { Picture }

// `notation` is the picture as a COBOL programmer would write it.
pub data Field { picture: Picture, notation: Text }
