// What codes and remarks are made of.

pub const max_code_size = 8
pub const max_remark_size = 60

const alphabet = ascii_set("ABCDEFGHIJKLMNOPQRSTUVWXYZ0123456789+-/")

pub fn is_shorthand(text: Str) -> Bool { text.bytes.all(byte => alphabet.has(byte)) }

pub type Letters = Text where 1 <= it.size <= max_code_size and is_shorthand(it)
pub type RemarkText = Text where 1 <= it.size <= max_remark_size and is_shorthand(it)

pub const code_hint = "A code has 1 to 8 characters, which are letters, digits, +, - or /."
pub const remark_hint = "A remark has 1 to 60 characters, which are letters, digits, +, - or /."

// Turns what someone typed into what the log has, which is capitals with no spaces.
pub fn tidy(typed: Str) -> Text { typed.words().list().join("").upper_ascii() }

expect tidy(" bln ok\t2 ") == "BLNOK2"
expect RemarkText.of("RA+/SN-2") is not none
expect RemarkText.of(each("", "bln", "BLN OK", "BLN.", "É", "A".repeat(61))) is none
expect Letters.of("ABCDEFGH") is not none and Letters.of("ABCDEFGHI") is none
