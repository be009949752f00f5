// The words that have a meaning of their own in an entry. There are three kinds:
// - A reserved word can't be a name. It begins a clause, or is one of a few that go inside one.
// - The other words inside a clause, such as TIMES, ON and KEY, are known by their place there, so
//   they can be names. entries.stet spells them out as it reads each clause.
// - Levels 66 and 88 aren't read as clauses. Their words only serve to tell where such an entry
//   ends, and being listed for that doesn't make a word reserved.
import ./pictures { Usage }

pub type Clause =
  | picture
  | before_usage
  | usage(Usage)
  | before_sign
  | sign
  | blank
  | occurs
  | depending
  | redefines
  | values
  | names
  | justified
  | unsupported

// The clause that a word begins. Those that don't affect a record's bytes are skipped.
pub table clause_of(word: Str) -> Clause? {
  "PIC" or "PICTURE"                         => :picture
  "USAGE"                                    => :before_usage
  "DISPLAY"                                  => :usage(:display)
  "COMP-3" or "COMPUTATIONAL-3" or "PACKED-DECIMAL" => :usage(:packed)
  "COMP" or "COMP-4" or "COMP-5" or "BINARY" => :usage(:binary)
  "COMPUTATIONAL" or "COMPUTATIONAL-4" or "COMPUTATIONAL-5" => :usage(:binary)
  "SIGN"                                     => :before_sign
  "LEADING" or "TRAILING"                    => :sign
  "BLANK"                                    => :blank
  "OCCURS"                                   => :occurs
  "DEPENDING"                                => :depending
  "REDEFINES"                                => :redefines
  "VALUE" or "VALUES"                        => :values
  "INDEXED" or "ASCENDING" or "DESCENDING"   => :names
  "JUST" or "JUSTIFIED"                      => :justified
  "COMP-1" or "COMP-2" or "COMPUTATIONAL-1" or "COMPUTATIONAL-2" => :unsupported
  "COMP-6" or "COMP-N" or "COMP-X" or "DISPLAY-1" => :unsupported
  "COMPUTATIONAL-6" or "COMPUTATIONAL-N" or "COMPUTATIONAL-X" => :unsupported
  "SYNC" or "SYNCHRONIZED" or "INDEX" or "POINTER" or "NATIONAL" => :unsupported
  else                                       => none
}

pub fn is_reserved(word: Str) -> Bool {
  clause_of(word) is not none or is_zero(word) or word is "IS" | "RIGHT" | "WHEN"
}

pub fn is_zero(word: Str) -> Bool { word is "ZERO" | "ZEROS" | "ZEROES" }
pub fn can_be_name(word: Str) -> Bool { has_letter(word) and not is_reserved(word) }
pub fn can_be_value(word: Str) -> Bool { is_zero(word) or not is_reserved(word) }

// In a level 66 or 88, whether the word shows that the number before it is the next entry's level.
// It doesn't if it's another value, or joins two.
pub fn follows_level(word: Str) -> Bool {
  has_letter(word)
    and not is_constant(word)
    and word is not "THRU" | "THROUGH" | "WHEN" | "FALSE" | "ALL"
}

fn is_constant(word: Str) -> Bool {
  is_zero(word)
    or word is "SPACE" | "SPACES" | "QUOTE" | "QUOTES"
    or word is "LOW-VALUE" | "LOW-VALUES" | "HIGH-VALUE" | "HIGH-VALUES"
}

// Whether a level 66 or 88 that ends in this word is unfinished.
pub fn needs_more(word: Str) -> Bool {
  word is "VALUE" | "VALUES" | "IS" | "ARE" | "THRU" | "THROUGH" | "RENAMES"
}

fn has_letter(word: Str) -> Bool { word.bytes.any(byte => byte.is_letter()) }
