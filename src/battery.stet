// The units that charge is counted in. Each range is well beyond any real car or charger.

pub type Watts = Int where 1 <= it <= 1_000_000
