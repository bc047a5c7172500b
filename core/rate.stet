// A share of the processor, stated as a budget of time in each period.
pub data Rate { budget: Duration, period: Duration } where 0s < budget <= period
