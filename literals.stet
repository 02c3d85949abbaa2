// Writes a default as SQL, since neither database takes a parameter in a `create table`.

part of subtypes

// The value has passed check_default. Postgres's E strings mean the same whatever its setting of
// standard_conforming_strings.
fn literal_sql(value: Value, dialect: Dialect) -> Text {
  match (value, dialect) {
    (:bool(flag), :postgres) => "{flag}"
    (:bool(flag), :sqlite) => if flag { "1" } else { "0" }
    (:int(number), _) => "{number}"
    (:float(number), :postgres) => postgres_float_sql(number)
    (:float(number), :sqlite) => sqlite_float_sql(number)
    (:text(text), :postgres) => postgres_text_sql(text)
    (:text(text), :sqlite) => "'{text.replace("'", "''")}'"
    (:bytes(bytes), :postgres) => "E'\\\\x{codec.hex(bytes)}'"
    (:bytes(bytes), :sqlite) => "x'{codec.hex(bytes)}'"
  }
}

// It escapes all that a name can't have, so that no driver finds a placeholder in it.
fn postgres_text_sql(text: Str) -> Text {
  var escaped = ""
  for char in text.chars {
    if Int(char) < 128 and not is_plain(u8(Int(char))) {
      escaped.add("\\x{Int(char).hex(2)}")
    } else {
      escaped.push_char(char)
    }
  }

  "E'{escaped}'"
}

// Stet prints -0.0 without its sign. The quotes keep that sign, and let it be Infinity.
fn postgres_float_sql(number: F64) -> Text {
  sign = if F64(1).copysign(number) < 0.0 { "-" } else { "" }
  "'{sign}{number.abs()}'"
}

const float_precision = 53

// 2^62 is the largest power of two that SQLite reads as an integer.
const max_shift = 62

// SQLite reads some decimals, such as 574.485163, as the float next to the right one. So this is a
// whole number that's scaled by powers of two, in which no step has to round.
fn sqlite_float_sql(number: F64) -> Text {
  if not number.is_finite() {
    return if number > 0.0 { "9e999" } else { "-9e999" }
  }

  if number == number.trunc() and number.to_int() is some(whole) { return "{whole}" }

  (fraction, exponent) = number.frexp()
  mantissa = fraction.ldexp(float_precision).to_int() else panic("a float has only 53 bits")
  zeros = mantissa.trailing_zeros()
  shift = exponent - float_precision + zeros

  var text = "cast({mantissa >> zeros} as real)"
  operator = if shift < 0 { "/" } else { "*" }
  for done in 0..shift.abs() by max_shift {
    text.add(" {operator} {1 << min(shift.abs() - done, max_shift)}")
  }

  "({text})"
}
