import locale
import ../../share/units { Money }

// Two decimals are always shown, since a currency that usually has none would round the price.
pub fn price_text(price: Money, currency: Str) -> Text {
  locale.money(price, currency, decimals: 2)
}

// The price of 1,000 liters, for comparing loads of different sizes.
pub fn rate(price: Money, liters: Int) -> Money {
  require liters > 0

  price.mul_div(1_000, liters, :half_up) else panic("no price is that large")
}

expect rate(200, 30_000) == 6.67
