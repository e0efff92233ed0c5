// What a row was listed with, which later runs may not weaken.
import ./limit { Percent }

pub data Safeguards { max_change: Percent?, grace: Duration }
