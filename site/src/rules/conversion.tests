import ./amounts { Tariff }

fn amount_in(amount: Energy, from: Unit, to: Unit) -> Int? {
  (try between(from, to)).amount(amount)
}

test amount_in {
  9000, :therm, :kwh        => 263_764
  263_764, :kwh, :therm     => 9000
  1500, :gallon, :liter     => 5678
  5678, :liter, :gallon     => 1500
  14, :kwh, :therm          => 0
  15, :kwh, :therm          => 1
  100_000_000, :therm, :kwh => 2_930_710_000
  // These are 439,606.5 and 189,270.5.
  15_000, :therm, :kwh      => 439_607
  50_000, :gallon, :liter   => 189_271
  1, :cubic_meter, :liter   => none
}

fn price_in(price: Tariff, from: Unit, to: Unit) -> Text? {
  (try between(from, to)).per_unit(price).text()
}

test price_in {
  1.5, :therm, :kwh    => "0.05118"
  3.4, :gallon, :liter => "0.89819"
  0.5, :liter, :gallon => "1.89271"
  10_000, :kwh, :therm => "293071.00000"
}
