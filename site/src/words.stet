// How the page puts things into words.

// A number with a proper minus sign.
pub fn number(value: Int) -> Text {
  if value < 0 { "−{-value}" } else { "{value}" }
}

expect number(-20) == "−20" and number(0) == "0"
