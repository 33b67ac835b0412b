// Amounts of money, in words.
import ../rules/kinds { Kind }

pub fn worth(kind: Kind) -> Text {
  if kind.is_coin() { pips(kind.pips) } else { "worthless" }
}

// Thousands have no comma, since an answer can't be typed with one.
pub fn pips(amount: Int) -> Text {
  if amount == 1 { "1 pip" } else { "{amount} pips" }
}

pub fn over_or_short(excess: Int) -> Text {
  "{pips(excess.abs())} {if excess > 0 { "over" } else { "short" }}"
}
