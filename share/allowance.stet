// How many votes a customer has to spend.

pub type Allowance = Int where 0 <= it <= 100, "Choose an allowance from 0 to 100."
