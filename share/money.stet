// Amounts of money, which are exact to the cent.

pub type Usd = Decimal(2)
pub type Price = Usd where 0 <= it <= 1_000_000, "Enter an amount from 0 to 1,000,000."
pub type Amount = Usd where 0.01 <= it <= 1_000_000, "Enter an amount from 0.01 to 1,000,000."

pub type Measure = Decimal(2)
pub type Quantity = Measure where 0 < it <= 100_000, "Enter a quantity above 0, up to 100,000."

// What a quantity comes to at a price for each unit.
pub fn extend(price: Price, quantity: Quantity) -> Usd {
  // It's the nearest cent, and half a cent goes up.
  claim -50 < result.units * 100 - price.units * quantity.units <= 50

  price.mul(quantity, :half_up) else never
}

expect extend(412.50, 24.5) == 10106.25
expect extend(0.05, 0.5) == 0.03 and extend(0.01, 0.49) == 0
expect extend(1_000_000, 100_000) == 100_000_000_000
